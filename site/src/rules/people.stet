// Housemates, and the days on which they were home.
import ./calendar { Day, earliest_day }
import ./names { Name }

// Effort is recent for this many days at home. Days away don't count toward it.
pub const recent_days = 28

pub type PersonId = distinct Int

// Both the first day and the last are spent away.
pub data Trip { first: Day, last: Day } where first <= last

pub fn Trip.covers(self, day: Int) -> Bool { @first <= day <= @last }

pub data Person {
  key id: PersonId,
  name: Name,
  moved_in: Day,
  moved_out: Day? = none,  // This is the first day on which they no longer live here.
  trips: List<Trip> = [],
}

pub fn Person.lives_here(self, day: Int) -> Bool {
  if @moved_out is some(gone) and gone <= day { return false }
  @moved_in <= day
}

pub fn Person.is_home(self, day: Int) -> Bool {
  claim every trip in @trips {
    if trip.first <= day <= trip.last { not result }
  }

  claim if day < @moved_in { not result }

  @lives_here(day) and not @trips.any(trip => trip.covers(day))
}

// Trips that overlap or touch become one, so that each says when the person is really back.
pub fn Person.add_trip(edit self, trip: Trip) {
  var joined = trip, others = List<Trip>()
  for other in @trips {
    if other.first <= joined.last + 1 and joined.first <= other.last + 1 {
      joined = Trip { first: min(joined.first, other.first), last: max(joined.last, other.last) }
    } else {
      others.push(other)
    }
  }

  others.push(joined)
  @trips = others.sorted_by(other => other.first)
}

// Ends a trip early. The days that were already spent away still count as away.
pub fn Person.come_home(edit self, today: Day) {
  @trips.retain(trip => trip.first != today)
  for edit trip in @trips {
    if trip.covers(today) { trip.last = today - 1 }
  }
}

// The day that's reached by going back over `count` days at home, beginning with `day`.
pub spec fn back_over(person: Person, day: Int, count: Int) -> Int {
  decreases max(0, day - person.moved_in + 1)

  if day < person.moved_in { return earliest_day }
  if not person.is_home(day) { return back_over(person, day - 1, count) }
  if count <= 1 { day } else { back_over(person, day - 1, count - 1) }
}

// The first day that's still recent for this person. Their clock stops while they're away.
// Otherwise their work would age during a trip, and they could leave level and come back behind.
pub fn Person.recent_from(self, today: Day) -> Int {
  claim result == back_over(self, today, recent_days)

  var day: Int = today, left = recent_days
  while day >= @moved_in {
    invariant back_over(self, day, left) == back_over(self, today, recent_days)

    if @is_home(day) {
      if left <= 1 { return day }
      left -= 1
    }

    day -= 1
  }

  earliest_day
}

pub proof fn clock_stops(person: Person, eve: Int, last_day: Int) {
  require eve <= last_day
  require every day in eve + 1..=last_day { not person.is_home(day) }
  claim back_over(person, last_day, recent_days) == back_over(person, eve, recent_days)
  decreases last_day - eve

  if eve < last_day { clock_stops(person, eve, last_day - 1) }
}
