import ./fixtures { ada, ben, cleo, dev, small_house, toilet }
import ./people { Trip }

// Each word is one day's cleaning of the toilet, and each letter is someone who did it.
fn after_turns(turns: Str) -> Household {
  var house = small_house(20)
  for day, word in turns.words().list() {
    _ = house.record(toilet, word.bytes.map(letter => PersonId(Int(letter - 'a'))), day)
  }

  house
}

fn ruts_after(turns: Str) -> List<Rut> { all_ruts(after_turns(turns), 20) }

test "four turns running are a rut, and three aren't" {
  expect ruts_after("c c c").is_empty()
  expect ruts_after("c c c c") == [Rut { room: :bathroom, person: cleo, taken: 4, out_of: 4 }]
}

test "one turn off doesn't end a rut, but two do" {
  expect ruts_after("b b c c c c c a")
    == [Rut { room: :bathroom, person: cleo, taken: 5, out_of: 6 }]
  expect ruts_after("c c c c c c a b").is_empty()
}

test "a helper now and then doesn't hide a rut, but a regular partner means there isn't one" {
  expect ruts_after("ca cb c c").size == 1
  expect ruts_after("ca ca c c").is_empty()
}

test "one big clean is one turn, and a skip is nobody's" {
  var house = small_house(20)
  for _ in 0..5 { _ = house.record(toilet, [cleo], 3) }
  _ = house.record(toilet, [], 4)
  expect recent_turns(house, :bathroom, 20) == [Turn { day: 3, takers: Set.of([cleo]) }]
}

test "being home alone isn't a rut" {
  var house = after_turns("c c c c")
  for person in [ada, ben, dev] {
    house.change_person(person, :add_trip(Trip { first: 0, last: 1 }))
  }

  expect all_ruts(house, 20).is_empty()
}

test "a rut ends when its person moves out" {
  var house = after_turns("c c c c")
  house.change_person(cleo, :move_out(10))
  expect all_ruts(house, 20).is_empty()
}

test "a rut ends when its room has no chore in use, and its turns stay" {
  var house = after_turns("c c c c")
  house.retire_chore(toilet)
  expect all_ruts(house, 20).is_empty()
  expect recent_turns(house, :bathroom, 20).size == 4
}
