import ./fixtures { ada, ben, cleo, dev, dishes, fold, small_house, toilet, wash }
import ./people { Trip }

// Each word is one day's cleaning of the toilet, and each letter is someone who did it.
fn after_turns(turns: Str) -> Household {
  var house = small_house(20)
  for day, word in turns.words().list() {
    _ = house.record(toilet, word.bytes.map(letter => PersonId(Int(letter - 'a'))), day)
  }

  house
}

fn ruts_after(turns: Str) -> List<Rut> { all_ruts(after_turns(turns), 20) }

test "four turns running are a rut, and three aren't" {
  expect ruts_after("c c c").is_empty()
  expect ruts_after("c c c c")
    == [Rut { duty: :room(:bathroom), room: :bathroom, person: cleo, taken: 4, out_of: 4 }]
}

test "one turn off doesn't end a rut, but two do" {
  expect ruts_after("b b c c c c c a")
    == [Rut { duty: :room(:bathroom), room: :bathroom, person: cleo, taken: 5, out_of: 6 }]
  expect ruts_after("c c c c c c a b").is_empty()
}

test "a helper now and then doesn't hide a rut, but a regular partner means there isn't one" {
  expect ruts_after("ca cb c c").size == 1
  expect ruts_after("ca ca c c").is_empty()
}

test "one big clean is one turn, and a skip is nobody's" {
  var house = small_house(20)
  for _ in 0..5 { _ = house.record(toilet, [cleo], 3) }
  _ = house.record(toilet, [], 4)
  expect recent_turns(house, :room(:bathroom), 20) == [Turn { day: 3, takers: Set.of([cleo]) }]
}

test "being home alone isn't a rut" {
  var house = after_turns("c c c c")
  for person in [ada, ben, dev] {
    house.change_person(person, :add_trip(Trip { first: 0, last: 1 }))
  }

  expect all_ruts(house, 20).is_empty()
}

test "a rut ends when its person moves out" {
  var house = after_turns("c c c c")
  house.change_person(cleo, :move_out(10))
  expect all_ruts(house, 20).is_empty()
}

test "a rut ends when its room has no chore in use, and its turns stay" {
  var house = after_turns("c c c c")
  house.retire_chore(toilet)
  expect all_ruts(house, 20).is_empty()
  expect recent_turns(house, :room(:bathroom), 20).size == 4
}

// Each word is one day in the laundry. Letters before its slash washed, and those after it folded.
fn laundry(turns: Str) -> Household {
  var house = small_house(20)
  for day, word in turns.words().list() {
    (washers, folders) = word.cut('/')
    for (chore, who) in [(wash, washers), (fold, folders else "")] {
      _ = house.record(chore, who.bytes.map(letter => PersonId(Int(letter - 'a'))), day)
    }
  }

  house
}

fn noticed(house: Household) -> List<(Duty, PersonId)> {
  all_ruts(house, 20).map(rut => (rut.duty, rut.person))
}

test "a chore's rut takes all of its last six turns, and over twice as many as anyone else" {
  expect noticed(laundry("a c c c c c c /a /b")) == [(:chore(wash), cleo)]
  expect noticed(laundry("ca ca cb cb c c /a /b")) == [(:chore(wash), cleo)]
  expect noticed(laundry("ca ca ca c c c /a /b")).is_empty()
  expect noticed(laundry("c c c c c /a /b")).is_empty()
  expect noticed(laundry("c c c a c c c /a /b")).is_empty()
}

test "a chore's turns count as a room's do, and its rut ends with it or its person" {
  var house = laundry("c c c c c c /a /b")
  _ = house.record(wash, [ada], 21)
  _ = house.record(wash, [ada], -1)
  expect noticed(house) == [(:chore(wash), cleo)]
  match each("alone", "retired", "moved out") {
    "alone" => for person in [ada, ben, dev] {
      house.change_person(person, :add_trip(Trip { first: 2, last: 2 }))
    }
    "retired" => house.retire_chore(wash)
    else => house.change_person(cleo, :move_out(10))
  }

  expect noticed(house).is_empty()
}

test "a room's rut stands for its chores' ruts, but only for the same person" {
  expect noticed(laundry("c/c c/c c/c c/c c/c c/c")) == [(:room(:laundry), cleo)]
  expect noticed(laundry("/a /a /a /a /a /a c c c c c c"))
    == [(:room(:laundry), cleo), (:chore(fold), ada)]
}

test "ruts go by room, and then in the order that their chores were added" {
  var house = laundry("c/a c/a c/a c/a c/a c/a")
  house.change_chore(Chore { ..house.chore(dishes), room: :hall })
  for day in 0..6 {
    for chore in [dishes, toilet] { _ = house.record(chore, [ben], day) }
  }

  expect noticed(house)
    == [(:room(:bathroom), ben), (:chore(fold), ada), (:chore(wash), cleo), (:room(:hall), ben)]
}
