// A tile for each housemate, with how they stand and what they should take next.
import icons { Icon }
import ../lists
import ../rules/people { Person, PersonId }
import ../state
import ../words
import ./filter { Filter }
import ./hold
import ./marks { Face, tint }
import ./trips_dialog { TripsDialog }

fn next_for(person: Person) -> Text {
  if person.away_through(hold.top.today) is some(last) {
    return "Away through {words.date(last, hold.top.today)}"
  }

  for offer in hold.list.suggestions {
    if offer.to == person.id and offer.job.is_ready(hold.top.today) {
      return "Next: {offer.job.chore.name}"
    }
  }

  "Feet up for now"
}

pub view Housemates(edit chosen: Filter) {
  var traveler: PersonId? = none

  <ul aria-label="Housemates">
    for person in hold.list.residents {
      own = Filter.person(person.id, person.name)
      <li class="tile panel tint-{tint(person.id)}" class.away={not person.is_home(hold.top.today)}>
        <button
          class="plain who"
          aria-pressed={@chosen == own}
          on.click={@chosen = @chosen.toggled(own)}
        >
          <Face person={person}/>
          <span class="title">
            <b>{person.name}</b>
            <span class="balance">{words.balance(lists.standing(person).balance())}</span>
          </span>
          <span class="next">{next_for(person)}</span>
        </button>
        <button
          class="ghost icon travel"
          aria-label="Trips for {person.name}"
          on.click={@traveler = person.id}
        >
          <Icon name={icons.luggage}/>
          <small>"trips"</small>
        </button>
      </li>
    }
  </ul>
  for person in state.house.residents() if @traveler == person.id {
    <TripsDialog person={person} on.close={@traveler = none}/>
  }
}
