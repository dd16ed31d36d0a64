import ./fixtures { ada, ben, dishes, small_house, wash }

test "a name is taken until its chore is retired or its owner moves out" {
  var house = small_house(0)
  twin = Chore { ..house.chore(dishes), name: "dishes" }
  expect house.add_chore(twin) fails Refusal.name_taken
  house.retire_chore(dishes)
  expect house.add_chore(twin) == ChoreId(4)

  expect house.change_person(ben, :rename("ADA")) fails Refusal.name_taken
  expect house.move_in("ada", 0) fails Refusal.name_taken
  house.change_person(ada, :move_out(0))
  expect house.move_in("ada", 0) == PersonId(4)
}

test "ids from another household are refused" {
  var house = small_house(0)
  expect house.record(ChoreId(4), [ada], 0) fails Refusal.out_of_date
  expect house.record(dishes, [PersonId(4)], 0) fails Refusal.out_of_date
}

test "a household reads back, unless its log names someone who doesn't exist" {
  var house = small_house(0)
  _ = house.record(wash, [ben], 0)
  saved = json.encode(house)
  expect json.try_decode<Household>(saved) == house
  expect json.try_decode<Household>(saved.replace(`"doers":[1]`, `"doers":[7]`)) is none
}

type Few = Int where 0 <= it <= 4

type Step =
  | add_chore(leads_to: Few)
  | link(from: Few, to: Few)
  | retire(Few)
  | record(chore: Few, doers: List<Few>)
  | remove(Few)
  | change_doers(line: Few, doers: List<Few>)
  | change_person(Few, PersonChange)

fn take_step(edit house: Household, step: Step) {
  match step {
    :add_chore(next) => {
      leads_to = Set.of([ChoreId(next)])
      house.add_chore(Chore { ..house.chore(dishes), name: "Chore {house.chores.size}", leads_to })
    }
    :link(from, to) => {
      var chore = copy house.chores.get(from) else return
      chore.leads_to.add(ChoreId(to))
      house.change_chore(chore)
    }
    :retire(id) => house.retire_chore(ChoreId(id))
    :record(id, doers) => _ = house.record(ChoreId(id), doers.map(doer => PersonId(doer)), 0)
    :remove(at) => if house.log.get(at) is some(entry) { house.remove_entry(copy entry) }
    :change_doers(at, doers) => if house.log.get(at) is some(entry) {
      house.change_doers(copy entry, doers.map(doer => PersonId(doer)))
    }
    :change_person(id, change) => house.change_person(PersonId(id), change)
  }
}

test "a household reads back as it was, after any changes and refusals" (steps: List<Step>) {
  var house = small_house(0)
  for step in steps {
    take_step(edit house, step) catch Refusal(_) { continue }
  }

  expect json.try_decode<Household>(json.encode(house)) == house
}
