import ../fixtures { ada, ben, cleo, dishes, fold, small_house, toilet, wash }

test "changing a chore's points leaves what was already earned" {
  var house = small_house(0)
  _ = house.record(dishes, [ada], 0)
  house.change_chore(Chore { ..house.chore(dishes), effort: 9 })
  _ = house.record(dishes, [ada], 0)
  expect house.log.map(entry => entry.effort) == [2, 9]
}

test "removing an entry leaves its twin, however often it's asked for" {
  var house = small_house(0)
  first = house.record(dishes, [ada], 0)
  second = house.record(dishes, [ada], 0)
  for _ in 0..2 { house.remove_entry(first) }
  expect house.log == [second]
}

test "a line is removed though its doers have been changed" {
  var house = small_house(0)
  line = house.record(wash, [ada], 0)
  house.change_doers(line, if each(true, false) { List<PersonId>() } else { [ben] })
  house.remove_entry(line)
  expect house.log.is_empty()
}

test "removing a line whose save was lost leaves another that has taken its id" {
  var here = small_house(0), there = small_house(0)
  lost = here.record(wash, [ada], 0)
  kept = there.record(dishes, [ada], 0)
  there.remove_entry(lost)
  expect lost.id == kept.id and there.log == [kept]
}

test "nobody can take two parts of one chore" {
  var house = small_house(0)
  expect house.record(dishes, [ada, ben, ada], 0) fails Refusal.named_twice
}

test "a changed line keeps its place, its day and the points that it was logged with" {
  var house = small_house(9)
  lines = [3, 2, 1].map(day => house.record(dishes, [ada], day))
  house.change_chore(Chore { ..house.chore(dishes), effort: 9 })
  house.retire_chore(dishes)
  house.change_doers(lines[1], [ben, cleo])
  expect house.log == [lines[0], Entry { ..lines[1], doers: [ben, cleo] }, lines[2]]
}

test "the same names in another order don't move the odd hundredths" {
  var house = small_house(0)
  line = house.record(toilet, [cleo, ada, ben], 0)
  house.change_doers(line, [ada, ben, cleo])
  expect house.log[0].earned() == line.earned()
}

test "a line keeps its follow-ons until it's skipped, and takes its chore's once it's done again" {
  var house = small_house(0)
  line = house.record(wash, [ada], 0)
  house.change_chore(Chore { ..house.chore(wash), leads_to: Set.of([dishes]) })
  house.change_doers(line, [ben])
  expect house.log[0].leads_to == Set.of([fold])
  house.change_doers(copy house.log[0], [])
  expect house.log[0].leads_to.is_empty()
  house.change_doers(copy house.log[0], [ben])
  expect house.log[0].leads_to == Set.of([dishes])
}

test "a line can't go to a stranger or to anyone twice, or be changed once it has moved on" {
  var house = small_house(0)
  line = house.record(dishes, [ada], 0)
  expect house.change_doers(line, [PersonId(4)]) fails Refusal.out_of_date
  expect house.change_doers(line, [ben, ben]) fails Refusal.named_twice
  house.change_doers(line, [ben])
  expect house.change_doers(line, [each(ada, ben, cleo)]) fails Refusal.out_of_date
}
