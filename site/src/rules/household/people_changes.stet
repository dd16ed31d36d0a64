// Moves people in and out, renames them, and changes their trips.
part of household

pub fn Household.move_in(edit self, name: Name, today: Day) -> ignorable PersonId {
  spec newcomer = Person { id: PersonId(old @people.size), name, moved_in: today }
  claim succeeds == is_name_free(old @people, newcomer.id, name)
  claim if fails { identical(self, old self) }
  claim if succeeds {
    result == newcomer.id and @people == old @people + [newcomer]
  }

  claim identical(self, Household { ..old self, people: @people })

  id = PersonId(@people.size)
  @check_name(id, name)
  @people.push(Person { id, name, moved_in: today })
  id
}

pub type PersonChange =
  | rename(Name)
  | add_trip(Trip)
  | cancel_trip(Trip)
  | come_home(Day)
  | move_out(Day)

pub fn Household.change_person(edit self, id: PersonId, change: PersonChange) {
  spec is_allowed = change is not :rename(name) or is_name_free(old @people, id, name)
  claim succeeds
    == (0 <= Int(id) < @people.size and old @person(id).moved_out is none and is_allowed)
  claim if fails { identical(self, old self) }
  claim if succeeds { is_changed_as_asked(old @person(id), @person(id), change) }

  // A trip stays as it was given, until it's the one that's removed or come home from.
  claim if succeeds and change is :add_trip(trip) { @person(id).trips.has(trip) }
  claim if succeeds {
    every trip in old @person(id).trips { @person(id).trips.has(trip) or ends_trip(change, trip) }
  }

  // Everyone and everything else is left alone.
  claim identical(self, Household { ..old self, people: @people })
  claim @people.size == old @people.size
  claim every other in old @people { other.id == id or @person(other.id) == other }

  at = position(Int(id), @people.size)
  if @people[at].moved_out is not none { fail Refusal.out_of_date }
  if change is :rename(name) { @check_name(id, name) }

  edit person = @people[at]
  match change {
    :rename(name) => person.name = name
    :add_trip(trip) => person.add_trip(trip)
    :cancel_trip(trip) => person.trips.retain(other => other != trip)
    :come_home(today) => person.come_home(today)
    :move_out(today) => person.moved_out = today
  }
}

spec fn ends_trip(change: PersonChange, trip: Trip) -> Bool {
  match change {
    :cancel_trip(canceled) => canceled == trip
    :come_home(today) => trip.first <= today <= trip.last
    else => false
  }
}

spec fn is_changed_as_asked(was: Person, now: Person, change: PersonChange) -> Bool {
  is_rest_kept = now == Person { ..was, trips: now.trips }
  match change {
    :rename(name) => now == Person { ..was, name }
    :move_out(today) => now == Person { ..was, moved_out: today }
    :cancel_trip(trip) => is_rest_kept and now.trips == was.trips.filter(other => other != trip)
    :add_trip(trip) => is_rest_kept and every day: Int {
      is_on_a_trip(now.trips, day)
        == (is_on_a_trip(was.trips, day) or trip.first <= day <= trip.last)
    }
    :come_home(today) => is_rest_kept and every day: Int {
      is_on_a_trip(now.trips, day) == is_still_away(was.trips, today, day)
    }
  }
}

spec fn is_name_free(housemates: [Person], id: PersonId, name: Name) -> Bool {
  every other in housemates {
    other.id == id or other.moved_out is not none or not is_same_name(other.name, name)
  }
}

fn Household.check_name(self, id: PersonId, name: Name) {
  if @residents().any(other => other.id != id and is_same_name(other.name, name)) {
    fail Refusal.name_taken
  }
}
