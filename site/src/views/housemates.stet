// A tile for each housemate, with how they stand and what they should take next.
import ../rules/people { Person }
import ../state
import ../words
import ./filter { Filter }
import ./marks { Face, tint }

fn next_for(person: Person) -> Text {
  if person.trips.first_where(trip => trip.covers(state.today)) is some(trip) {
    return "Away through {words.date(trip.last)}"
  }

  next = state.suggestions.first_where(
    offer => offer.to == person.id and offer.job.is_ready(state.today)
  )
  if next is some(offer) { "Next: {offer.job.chore.name}" } else { "Feet up for now" }
}

pub view Housemates(edit chosen: Filter) {
  <ul aria-label="Housemates">
    for person in state.house.residents() {
      own = Filter.person(person.id, person.name)
      <li class="tile panel tint-{tint(person.id)}" class.away={not person.is_home(state.today)}>
        <button
          class="plain who"
          aria-pressed={@chosen == own}
          on.click={@chosen = @chosen.toggled(own)}
        >
          <Face person={person}/>
          <span class="title">
            <b>{person.name}</b>
            <span class="balance">{words.balance(state.standing(person).balance())}</span>
          </span>
          <span class="next">{next_for(person)}</span>
        </button>
      </li>
    }
  </ul>
}
