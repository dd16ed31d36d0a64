// The list of jobs, where people tap their names.
import ../clock
import ../finishing
import ../rules/jobs { Job }
import ../rules/offers { Offer }
import ../rules/people { Person }
import ./done_dialog { DoneDialog }
import ./filter { Filter }
import ./hold
import ./job_card { JobCard }
import ./touches

fn why_nothing_to_do() -> Text {
  if hold.list.chores.all(chore => chore.is_retired) {
    return "There are no chores yet. Add some under Setup."
  }

  "Nothing needs doing. Put the kettle on."
}

// The list is taken as it's shown first, since logging the chore changes it.
fn tap(card: HtmlName, offer: Offer, person: Person, chosen: Filter) {
  var shown = hold.as_shown(chosen)
  if finishing.finish(offer.job.chore, [person.id], clock.today) { shown.thanked[card] = person }
  hold.keep_still(shown)
  touches.ignore_a_double_tap()
}

pub view Board(edit chosen: Filter) {
  var in_dialog: Job? = none

  live shown = hold.shown_filter(@chosen)

  <div class="board">
    <section class="now">
      <header>
        <h2>{@shown.heading()}</h2>
        <p>"Tap your name when it's done."</p>
        if @shown != :everything {
          <button class="link" on.click={@chosen = :everything}>"Show everything"</button>
        }
      </header>
      <Cards
        chosen={@shown}
        are_ready={true}
        if_empty={why_nothing_to_do()}
        on.more={@in_dialog = value}
      />
    </section>
    <section class="later">
      <header><h2>"Coming up"</h2></header>
      <Cards
        chosen={@shown}
        are_ready={false}
        if_empty="Nothing else is on its way."
        on.more={@in_dialog = value}
      />
    </section>
    if @in_dialog is some(job) { <DoneDialog job={job} on.close={@in_dialog = none}/> }
  </div>
}

view Cards(chosen: Filter, are_ready: Bool, if_empty: Str, on.more: Job) {
  fn belongs(offer: Offer) -> Bool {
    offer.job.is_ready(hold.top.today) == are_ready and chosen.shows(offer)
  }

  <ul tabindex="-1">
    for i, offer in hold.list.suggestions if belongs(offer) key hold.card_ids[i] {
      card = hold.card_ids[i]
      <JobCard
        card={card}
        offer={offer}
        thanked={hold.thanked_on(card)}
        on.tap={tap(card, offer, value, chosen)}
        on.more={on.more(offer.job)}
      />
    }
  </ul>
  if not hold.list.suggestions.any(offer => belongs(offer)) { <p class="nothing">{if_empty}</p> }
}
