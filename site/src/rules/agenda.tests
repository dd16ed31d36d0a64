import ./fixtures { ada, dishes, fold, small_house, toilet, wash }

fn listed(house: Household, today: Day) -> List<Text> {
  all_jobs(house, today).map(job => "{job.chore.name} {job.due}")
}

test "a chore is due one interval after it was last done or skipped" {
  var house = small_house(10)
  expect listed(house, 10) == ["Toilet 8", "Dishes 10", "Wash 11"]
  _ = house.record(toilet, [ada], 9)
  _ = house.record(dishes, [], 10)
  expect listed(house, 10) == ["Wash 11", "Toilet 13", "Dishes 11"]
}

test "a follow-on is ready at once, and falls due one interval after its trigger" {
  var house = small_house(10)
  _ = house.record(toilet, [ada], 7)
  _ = house.record(wash, [ada], 10)
  expect listed(house, 10) == ["Dishes 10", "Fold 12", "Toilet 11", "Wash 15"]
  expect all_jobs(house, 10).map(job => job.condition(10)) == [:due, :due, :fresh, :fresh]
}

test "linking two chores brings no follow-ons for what was done before" {
  var house = small_house(10)
  _ = house.record(dishes, [ada], 9)
  house.change_chore(Chore { ..house.chore(dishes), leads_to: Set.of([fold]) })
  expect listed(house, 10) == ["Toilet 8", "Dishes 10", "Wash 11"]
}

test "retiring a trigger keeps what's waiting, and then the follow-on goes by the calendar" {
  var house = small_house(10)
  for day in [7, 10] { _ = house.record(wash, [ada], day) }
  for chore in [wash, dishes, toilet] { house.retire_chore(chore) }
  expect listed(house, 10) == ["Fold 9", "Fold 12"]
  for _ in 0..2 { _ = house.record(fold, [ada], 10) }
  expect listed(house, 10) == ["Fold 12"]
}

type Step = do_wash | do_fold | do_dishes | remove(u8)

test "the foldings on the list match a pile of washing" (steps: List<Step>) {
  var house = small_house(10)
  for step in steps {
    match step {
      :do_wash => _ = house.record(wash, [ada], 10)
      :do_fold => _ = house.record(fold, [ada], 10)
      :do_dishes => _ = house.record(dishes, [ada], 10)
      :remove(at) => if house.log.get(at % 8) is some(entry) { house.remove_entry(copy entry) }
    }

    var pile = 0
    for entry in house.log {
      if entry.chore == wash { pile += 1 }
      if entry.chore == fold and pile > 0 { pile -= 1 }
    }

    expect all_jobs(house, 10).count(job => job.chore.id == fold) == pile
  }
}
