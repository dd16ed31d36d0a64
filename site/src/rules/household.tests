import ./fixtures { ada, ben, cleo, dishes, fold, small_house, toilet, wash }

test "changing a chore's points leaves what was already earned" {
  var house = small_house(0)
  _ = house.record(dishes, [ada], 0)
  house.change_chore(Chore { ..house.chore(dishes), effort: 9 })
  _ = house.record(dishes, [ada], 0)
  expect house.log.map(entry => entry.effort) == [2, 9]
}

test "removing an entry leaves its twin, however often it's asked for" {
  var house = small_house(0)
  first = house.record(dishes, [ada], 0)
  second = house.record(dishes, [ada], 0)
  for _ in 0..2 { house.remove_entry(first) }
  expect house.log == [second]
}

test "a line is removed though its doers have been changed" {
  var house = small_house(0)
  line = house.record(wash, [ada], 0)
  house.change_doers(line, if each(true, false) { List<PersonId>() } else { [ben] })
  house.remove_entry(line)
  expect house.log.is_empty()
}

test "removing a line whose save was lost leaves another that has taken its id" {
  var here = small_house(0), there = small_house(0)
  lost = here.record(wash, [ada], 0)
  kept = there.record(dishes, [ada], 0)
  there.remove_entry(lost)
  expect lost.id == kept.id and there.log == [kept]
}

test "follow-ons can't go round in a circle" {
  var house = small_house(0)
  circle = Chore { ..house.chore(fold), leads_to: Set.of([each(wash, fold)]) }
  expect house.change_chore(circle) fails Refusal.circular
}

test "a name is taken until its chore is retired or its owner moves out" {
  var house = small_house(0)
  twin = Chore { ..house.chore(dishes), name: "dishes" }
  expect house.add_chore(twin) fails Refusal.name_taken
  house.retire_chore(dishes)
  expect house.add_chore(twin) == ChoreId(4)

  expect house.change_person(ben, :rename("ADA")) fails Refusal.name_taken
  expect house.move_in("ada", 0) fails Refusal.name_taken
  house.change_person(ada, :move_out(0))
  expect house.move_in("ada", 0) == PersonId(4)
}

test "ids from another household are refused" {
  var house = small_house(0)
  expect house.record(ChoreId(4), [ada], 0) fails Refusal.out_of_date
  expect house.record(dishes, [PersonId(4)], 0) fails Refusal.out_of_date
}

test "a household reads back, unless its log names someone who doesn't exist" {
  var house = small_house(0)
  _ = house.record(wash, [ben], 0)
  saved = json.encode(house)
  expect json.try_decode<Household>(saved) == house
  expect json.try_decode<Household>(saved.replace(`"doers":[1]`, `"doers":[7]`)) is none
}

test "a chore can't lead to one that doesn't exist" {
  var house = small_house(0)
  stray = Chore { ..house.chore(dishes), name: "Sweep", leads_to: Set.of([ChoreId(each(-1, 5))]) }
  expect house.add_chore(stray) fails Refusal.out_of_date
  expect house.change_chore(stray) fails Refusal.out_of_date
}

test "a retired chore is no part of a circle, and keeps its links when it's read back" {
  var house = small_house(0)
  house.retire_chore(wash)
  house.change_chore(Chore { ..house.chore(fold), leads_to: Set.of([wash]) })
  expect json.try_decode<Household>(json.encode(house)) == house
}

test "nobody can take two parts of one chore" {
  var house = small_house(0)
  expect house.record(dishes, [ada, ben, ada], 0) fails Refusal.named_twice
}

test "a changed line keeps its place, its day and the points that it was logged with" {
  var house = small_house(9)
  lines = [3, 2, 1].map(day => house.record(dishes, [ada], day))
  house.change_chore(Chore { ..house.chore(dishes), effort: 9 })
  house.retire_chore(dishes)
  house.change_doers(lines[1], [ben, cleo])
  expect house.log == [lines[0], Entry { ..lines[1], doers: [ben, cleo] }, lines[2]]
}

test "the same names in another order don't move the odd hundredths" {
  var house = small_house(0)
  line = house.record(toilet, [cleo, ada, ben], 0)
  house.change_doers(line, [ada, ben, cleo])
  expect house.log[0].earned() == line.earned()
}

test "a line keeps its follow-ons until it's skipped, and takes its chore's once it's done again" {
  var house = small_house(0)
  line = house.record(wash, [ada], 0)
  house.change_chore(Chore { ..house.chore(wash), leads_to: Set.of([dishes]) })
  house.change_doers(line, [ben])
  expect house.log[0].leads_to == Set.of([fold])
  house.change_doers(copy house.log[0], [])
  expect house.log[0].leads_to.is_empty()
  house.change_doers(copy house.log[0], [ben])
  expect house.log[0].leads_to == Set.of([dishes])
}

test "a line can't go to a stranger or to anyone twice, or be changed once it has moved on" {
  var house = small_house(0)
  line = house.record(dishes, [ada], 0)
  expect house.change_doers(line, [PersonId(4)]) fails Refusal.out_of_date
  expect house.change_doers(line, [ben, ben]) fails Refusal.named_twice
  house.change_doers(line, [ben])
  expect house.change_doers(line, [each(ada, ben, cleo)]) fails Refusal.out_of_date
}

type Few = Int where 0 <= it <= 4

type Step =
  | add_chore(leads_to: Few)
  | link(from: Few, to: Few)
  | retire(Few)
  | record(chore: Few, doers: List<Few>)
  | remove(Few)
  | change_doers(line: Few, doers: List<Few>)
  | change_person(Few, PersonChange)

fn take_step(edit house: Household, step: Step) {
  match step {
    :add_chore(next) => {
      leads_to = Set.of([ChoreId(next)])
      house.add_chore(Chore { ..house.chore(dishes), name: "Chore {house.chores.size}", leads_to })
    }
    :link(from, to) => {
      var chore = copy house.chores.get(from) else return
      chore.leads_to.add(ChoreId(to))
      house.change_chore(chore)
    }
    :retire(id) => house.retire_chore(ChoreId(id))
    :record(id, doers) => _ = house.record(ChoreId(id), doers.map(doer => PersonId(doer)), 0)
    :remove(at) => if house.log.get(at) is some(entry) { house.remove_entry(copy entry) }
    :change_doers(at, doers) => if house.log.get(at) is some(entry) {
      house.change_doers(copy entry, doers.map(doer => PersonId(doer)))
    }
    :change_person(id, change) => house.change_person(PersonId(id), change)
  }
}

test "a household reads back as it was, after any changes and refusals" (steps: List<Step>) {
  var house = small_house(0)
  for step in steps {
    take_step(edit house, step) catch Refusal(_) { continue }
  }

  expect json.try_decode<Household>(json.encode(house)) == house
}
