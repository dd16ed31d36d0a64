import icons { Icon }
import ../rules/jobs { Job, due_pressure }
import ../rules/offers { Offer }
import ../rules/people { Person, PersonId }
import ../state
import ../words
import ./hold
import ./marks { RoomIcon, tint }
import ./touches { Aim }

// An offer goes by points alone, so it can give someone the very room that they always get.
fn swap_hint(offer: Offer) -> Text? {
  noticed = try hold.list.noticed_ruts.first_where(
    it => it.rut.duty == :room(offer.job.chore.room) and offer.to == it.rut.person
  )
  relief = try noticed.relief_name
  "{noticed.person_name} again? {relief} could swap."
}

// `thanked` is whoever has just tapped their name here.
pub view JobCard(card: HtmlName, offer: Offer, thanked: Person?, on.tap: Person, on.more) {
  live chore = offer.job.chore

  fn aim(person: PersonId?) -> Aim {
    Aim { numbering: state.numbering(:people_and_chores), chore: @chore.id, person }
  }

  <li id={card} class="job panel is-{offer.job.condition(hold.top.today).name}">
    <Dial job={offer.job}/>
    <div class="about">
      <h3>{@chore.name}</h3>
      <p>
        <strong>{words.when_due(offer.job, hold.top.today)}</strong>
        " · {@chore.effort.with_noun("point", "points")}"
      </p>
      if offer.job.set_days() is some(days) {
        <p class="pattern"><Icon name={icons.calendar_days}/>{words.pattern(days)}</p>
      }
      if offer.job.trigger is some(id) and hold.list.chores.get(Int(id)) is some(trigger) {
        <p class="trigger"><Icon name={icons.corner_down_right}/>"after “{trigger.name}”"</p>
      }
      if swap_hint(offer) is some(hint) and offer.job.is_ready(hold.top.today) {
        <p class="swap"><Icon name={icons.repeat}/>{hint}</p>
      }
    </div>
    <div class="answer">
      <div class="names" class.covered={thanked is not none}>
        for person in hold.list.residents {
          <NameButton
            offer={offer}
            person={person}
            on.pointerdown={touches.land(card, aim(person.id))}
            on.click={if touches.was_aimed_at(event, aim(person.id)) { on.tap(person) }}
          />
        }
        <button
          class="ghost more"
          aria-label="More ways to log {@chore.name}"
          on.pointerdown={touches.land(card, aim(none))}
          on.click={if touches.was_aimed_at(event, aim(none)) { on.more() }}
        >
          <Icon name={icons.users}/>
          <small>"more"</small>
        </button>
      </div>
      if thanked is some(person) {
        <p class="thanks tint-{tint(person.id)}">
          <Icon name={icons.sparkles}/>"Thanks, {person.name}!"
        </p>
      }
    </div>
  </li>
}

// The ring fills as the job grows more pressing, and closes on the day that it's due.
view Dial(job: Job) {
  live percent = min(job.pressure(hold.top.today), due_pressure) * 100 / due_pressure

  <div class="dial" role="img" aria-label={job.chore.room.label}>
    <svg viewBox="0 0 48 48">
      <circle cx="24" cy="24" r="21"/>
      <circle
        class="filled"
        cx="24"
        cy="24"
        r="21"
        pathLength="100"
        stroke-dasharray="{@percent} 100"
      />
    </svg>
    <RoomIcon room={job.chore.room}/>
  </div>
}

view NameButton(offer: Offer, person: Person, ...button) {
  live is_offered = offer.to == person.id and offer.job.is_ready(hold.top.today)

  <button
    class="name tint-{tint(person.id)}"
    class.offered={@is_offered}
    class.away={not person.is_home(hold.top.today)}
    aria-label="{person.name} did {offer.job.chore.name}"
    aria-description={if @is_offered { "Your turn" }}
    ...
  >
    <span>{person.name}</span>
    if @is_offered { <small>"your turn"</small> }
  </button>
}
