// Where someone says when they're away.
import icons { Icon }
import time { Date }
import widgets/dialog
import widgets/toasts
import ../asking { is_sure, show_refusal }
import ../clock
import ../rules/household { PersonChange }
import ../rules/people { Person, Trip }
import ../state
import ../words

fn dates(trip: Trip) -> Text {
  (first, last) = (words.date(trip.first, clock.today), words.date(trip.last, clock.today))
  if trip.first == trip.last { first } else { "{first} to {last}" }
}

pub view TripsDialog(person: Person, on.close) {
  var first: Date? = Date.from_day_number(clock.today)
  var last: Date? = none
  var problem: Text? = none

  fn add_trip() {
    if @first is some(from) and @last is some(to) {
      if to < from {
        @problem = "The last day can't come before the first."
        return
      }

      trip = Trip { first: from.day_number(), last: to.day_number() }
      state.change_person(person.id, :add_trip(trip)) catch refusal { return show_refusal(refusal) }
      toasts.show("{person.name} owes nothing for {dates(trip)}.")
      on.close()
    } else {
      @problem = "Choose both the first day and the last."
    }
  }

  <dialog.Dialog aria-label="Days away" on.close={on.close()}>
    <form on.submit={add_trip()}>
      <hgroup>
        <h2>"When is {person.name} away?"</h2>
        <p>"Nothing is owed or offered on these days. You can add a trip that's already over."</p>
      </hgroup>
      <Trips person={person}/>
      <div class="pair">
        <label>"First day away" <input type="date" value={edit @first}/></label>
        <label>"Last day away" <input type="date" autofocus value={edit @last}/></label>
      </div>
      if @problem is some(message) { <p class="alert danger" role="alert">{message}</p> }
      <footer>
        <button type="button" on.click={on.close()}>"Close"</button>
        <button class="primary">"Add trip"</button>
      </footer>
    </form>
  </dialog.Dialog>
}

fn change_trips(person: Person, change: PersonChange) {
  state.change_person(person.id, change) catch refusal { show_refusal(refusal) }
}

// A trip from before this person's recent days is tucked away, but may still count in someone's
// share.
view Trips(person: Person) {
  var shows_earlier = false

  // Coming home can cut two trips down to the same days.
  live all = Set.of(person.trips).keys().sorted_by(trip => (trip.first, trip.last))
  live recent = @all.filter(trip => trip.last >= person.recent_from(clock.today))
  live trips = if @shows_earlier { @all } else { @recent }
  live current = @trips.first_where(trip => trip.covers(clock.today))

  action ask_to_remove(trip: Trip) {
    skip if running

    detail = "Everyone's share will be worked out as if it hadn't been added."
    if await is_sure("Remove {person.name}'s trip, {dates(trip)}?", detail, "Remove") {
      change_trips(person, :cancel_trip(trip))
    }
  }

  if @recent.size < @all.size {
    <button type="button" class="link" on.click={@shows_earlier = not @shows_earlier}>
      if @shows_earlier { "Hide earlier trips" } else { "Show earlier trips" }
    </button>
  }
  if not @trips.is_empty() {
    <ul class="list">
      for trip in @trips key (trip.first, trip.last) {
        <li>
          <div class="trip">{dates(trip)}</div>
          if @current == trip {
            <button type="button" on.click={change_trips(person, :come_home(clock.today))}>
              "I'm back"
            </button>
          }
          <button
            type="button"
            class="ghost icon"
            aria-label="Remove {dates(trip)}"
            on.click={ask_to_remove(trip)}
          >
            <Icon name={icons.trash_2}/>
          </button>
        </li>
      }
    </ul>
  }
}
