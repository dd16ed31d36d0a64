fn ada() -> Person { Person { id: PersonId(0), name: "Ada", moved_in: 0 } }

fn days_away(person: Person) -> List<Int> {
  List.filled_by(30, day => Int(day)).filter(day => not person.is_home(day))
}

test "both ends of a trip are spent away" {
  var person = ada()
  person.add_trip(Trip { first: 3, last: 5 })
  expect days_away(person) == [3, 4, 5]
}

test "nobody is home before moving in or after moving out" {
  expect days_away(Person { ..ada(), moved_in: 2, moved_out: 28 }) == [0, 1, 28, 29]
}

type Small = Int where 0 <= it <= 12

test "adding trips adds just the days that they cover" (spans: List<(Small, Small)>) {
  trips = spans.map(((start, length)) => Trip { first: start * 2, last: start * 2 + length / 3 })
  var person = ada()
  for trip in trips { person.add_trip(trip) }

  expect days_away(person) == days_away(Person { ..ada(), trips })
}

test "coming home early keeps the days already spent away, and later trips" {
  var person = Person { ..ada(), trips: [Trip { first: 3, last: 9 }, Trip { first: 20, last: 21 }] }
  person.come_home(5)
  expect days_away(person) == [3, 4, 20, 21]
  person.come_home(20)
  expect days_away(person) == [3, 4]
}

test "the recent days stretch back over a trip" {
  var person = ada()
  expect person.recent_from(100) == 73
  person.add_trip(Trip { first: 80, last: 89 })
  expect person.recent_from(100) == 63
}

test "the days just before a newcomer moved in make up their 28" {
  expect ada().recent_from(0) == -27
  expect ada().recent_from(26) == -1
  expect ada().recent_from(27) == 0
}
