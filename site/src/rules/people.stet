// Housemates, and the days on which they were home.
import ./calendar { Day, earliest_day }
import ./names { Name }

// Effort is recent for this many days at home. Days away don't count toward it.
pub const recent_days = 28

pub type PersonId = distinct Int

// Both the first day and the last are spent away.
pub data Trip { first: Day, last: Day } where first <= last

pub fn Trip.covers(self, day: Int) -> Bool { @first <= day <= @last }

pub data Person {
  key id: PersonId,
  name: Name,
  moved_in: Day,
  moved_out: Day? = none,  // This is the first day on which they no longer live here.
  trips: List<Trip> = [],
}

pub fn Person.lives_here(self, day: Int) -> Bool {
  if @moved_out is some(gone) and gone <= day { return false }
  @moved_in <= day
}

pub spec fn is_on_a_trip(trips: [Trip], day: Int) -> Bool {
  any trip in trips { trip.first <= day <= trip.last }
}

pub fn Person.is_home(self, day: Int) -> Bool {
  spec has_moved_out = @moved_out is some(gone) and day >= gone
  claim result == not (day < @moved_in or has_moved_out or is_on_a_trip(@trips, day))

  @lives_here(day) and not @trips.any(trip => trip.covers(day))
}

// Trips that overlap or touch are kept apart, so that a mistaken one can be removed by itself.
pub fn Person.add_trip(edit self, trip: Trip) {
  claim identical(self, Person { ..old self, trips: @trips })
  claim every day: Int {
    is_on_a_trip(@trips, day) == (is_on_a_trip(old @trips, day) or trip.first <= day <= trip.last)
  }

  if not @trips.has(trip) { @trips.push(trip) }
}

// The last day before they're back, since one trip may run on into another.
pub fn Person.away_through(self, today: Day) -> Day? {
  claim (result is none) == not is_on_a_trip(@trips, today)
  claim if result is some(last) {
    today <= last
      and not is_on_a_trip(@trips, last + 1)
      and every day in today..=last { is_on_a_trip(@trips, day) }
  }

  var last = (try @trips.first_where(trip => trip.covers(today))).last
  while @trips.first_where(trip => trip.covers(last + 1)) is some(next) { last = next.last }
  last
}

// Ends a trip early. The days that were already spent away still count as away.
pub fn Person.come_home(edit self, today: Day) {
  claim identical(self, Person { ..old self, trips: @trips })
  claim every day: Int {
    is_on_a_trip(@trips, day) == is_still_away(old @trips, today, day)
  }

  @trips.retain(trip => trip.first != today)
  for edit trip in @trips {
    if trip.covers(today) { trip.last = today - 1 }
  }
}

// Coming home changes no earlier day. From then on, only the trips that haven't begun are left.
pub spec fn is_still_away(trips: [Trip], came_home: Day, day: Int) -> Bool {
  if day < came_home { return is_on_a_trip(trips, day) }
  any trip in trips { came_home < trip.first <= day <= trip.last }
}

// The day that's reached by going back over `count` days at home, beginning with `day`. If
// there aren't enough, the days just before they moved in make up the rest.
pub spec fn back_over(person: Person, day: Int, count: Int) -> Int {
  decreases max(0, day - person.moved_in + 1)

  if day < person.moved_in { return person.moved_in - count }
  if not person.is_home(day) { return back_over(person, day - 1, count) }
  if count <= 1 { day } else { back_over(person, day - 1, count - 1) }
}

// The first day that's still recent for this person. Their clock stops while they're away.
// Otherwise their work would age during a trip, and they could leave level and come back behind.
pub fn Person.recent_from(self, today: Day) -> Int {
  claim result == back_over(self, today, recent_days)

  var day: Int = today, left = recent_days
  while day >= @moved_in {
    invariant back_over(self, day, left) == back_over(self, today, recent_days)

    if @is_home(day) {
      if left <= 1 { return day }
      left -= 1
    }

    day -= 1
  }

  @moved_in - left
}

// This is the rule for recent days. Nobody's go back further than their 28, or less far. Each of
// those is a day at home, or one from just before they moved in.
pub proof fn nothing_older_is_recent(person: Person, today: Day) {
  spec first = person.recent_from(today)
  claim days_at_home(person, first, today) + max(0, person.moved_in - first) == 28
  claim first < person.moved_in or person.is_home(first)

  counts_back(person, today, recent_days)
}

spec fn days_at_home(person: Person, first: Int, last: Int) -> Int {
  decreases max(0, last - earliest_day + 1)
  claim result >= 0
  claim if last < person.moved_in { result == 0 }

  if last < max(first, earliest_day) { return 0 }
  days_at_home(person, first, last - 1) + Int(person.is_home(last))
}

// The same for any count of days, which is what the induction needs.
proof fn counts_back(person: Person, day: Int, count: Int) {
  decreases max(0, day - person.moved_in + 1)
  require count >= 1

  spec first = back_over(person, day, count)
  claim first < person.moved_in or (first <= day and person.is_home(first))
  claim days_at_home(person, first, day) + max(0, person.moved_in - first) == count

  if day >= person.moved_in {
    counts_back(person, day - 1, count)
    if count > 1 { counts_back(person, day - 1, count - 1) }
  }
}

pub proof fn clock_stops(person: Person, eve: Int, last_day: Int) {
  require eve <= last_day
  require every day in eve + 1..=last_day { not person.is_home(day) }
  claim back_over(person, last_day, recent_days) == back_over(person, eve, recent_days)
  decreases last_day - eve

  if eve < last_day { clock_stops(person, eve, last_day - 1) }
}
