// The list of jobs, where people tap their names.
import ../finishing
import ../rules/jobs { Job }
import ../rules/offers { Offer }
import ../rules/people { Person }
import ../state
import ./done_dialog { DoneDialog }
import ./filter { Filter }
import ./job_card { JobCard }
import ./touches

// After a tap the list holds still for a moment. Otherwise the next job would slide under the
// finger, and a double tap would log that too.
data Held { offers: List<Offer>, thanked: Map<HtmlName, Person> = Map() }

var held: Held? = none

// The second half of a double tap could still land on Undo, which may appear under the finger.
pub var ignores_taps = false

live shown = @held?.offers else state.suggestions
live card_ids = List.filled_by(@shown.size, at => card_id(@shown, at))

action tap(card: HtmlName, offer: Offer, person: Person) {
  restart if running

  var still = @held else Held { offers: state.suggestions }
  is_logged = finishing.finish(offer.job.chore, [person.id], state.today)
  if is_logged { still.thanked[card] = person }
  @held = still
  @ignores_taps = true
  await sleep(350ms)
  @ignores_taps = false
  await sleep(850ms)
  await until not touches.is_finger_down

  // The next card of a chore that was tapped takes over its id, though that card has moved.
  touches.note_places(@card_ids.filter(id => not still.thanked.has(id)))
  @held = none
}

task drop_a_replaced_list {
  restart on state.edition

  @held = none
}

fn why_nothing_to_do() -> Text {
  if state.house.active_chores().is_empty() {
    return "There are no chores yet. Add some under Setup."
  }

  "Nothing needs doing. Put the kettle on."
}

pub view Board(edit chosen: Filter) {
  var in_dialog: Job? = none

  <div class="board">
    <section class="now">
      <header>
        <h2>{@chosen.heading()}</h2>
        <p>"Tap your name when it's done."</p>
        if @chosen != :everything {
          <button class="link" on.click={@chosen = :everything}>"Show everything"</button>
        }
      </header>
      <Cards
        chosen={@chosen}
        are_ready={true}
        if_empty={why_nothing_to_do()}
        on.more={@in_dialog = value}
      />
    </section>
    <section class="later">
      <header><h2>"Coming up"</h2></header>
      <Cards
        chosen={@chosen}
        are_ready={false}
        if_empty="Nothing else is on its way."
        on.more={@in_dialog = value}
      />
    </section>
    if @in_dialog is some(job) { <DoneDialog job={job} on.close={@in_dialog = none}/> }
  </div>
}

// A card keeps the focus as the list moves. A follow-on can have several, so those are numbered.
fn card_id(listed: [Offer], at: Size) -> HtmlName {
  id = listed[at].job.chore.id
  "job-{Int(id)}-{listed[..at].count(offer => offer.job.chore.id == id)}"
}

view Cards(chosen: Filter, are_ready: Bool, if_empty: Str, on.more: Job) {
  fn belongs(offer: Offer) -> Bool {
    offer.job.is_ready(state.today) == are_ready and chosen.shows(offer)
  }

  <ul tabindex="-1">
    for i, offer in @shown if belongs(offer) key @card_ids[i] {
      card = @card_ids[i]
      <JobCard
        card={card}
        offer={offer}
        thanked={@held?.thanked.get(card)}
        on.tap={tap(card, offer, value)}
        on.more={on.more(offer.job)}
      />
    }
  </ul>
  if not @shown.any(offer => belongs(offer)) { <p class="nothing">{if_empty}</p> }
}
