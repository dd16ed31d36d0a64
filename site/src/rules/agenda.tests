import ./fixtures { ada, dishes, fold, small_house, toilet, wash }
import ./people { PersonId }

fn listed(house: Household, today: Day) -> List<Text> {
  all_jobs(house, today).map(job => "{job.chore.name} {job.due}")
}

test "a chore is due one interval after it was last done or skipped" {
  var house = small_house(10)
  expect listed(house, 10) == ["Toilet 8", "Dishes 10", "Wash 11"]
  _ = house.record(toilet, [ada], 9)
  _ = house.record(dishes, [], 10)
  expect listed(house, 10) == ["Wash 11", "Toilet 13", "Dishes 11"]
}

test "a follow-on is ready at once, and falls due one interval after its trigger" {
  var house = small_house(10)
  _ = house.record(toilet, [ada], 7)
  _ = house.record(wash, [ada], 10)
  expect listed(house, 10) == ["Dishes 10", "Fold 12", "Toilet 11", "Wash 15"]
  expect all_jobs(house, 10).map(job => job.condition(10)) == [:due, :due, :fresh, :fresh]
}

test "linking two chores brings no follow-ons for what was done before" {
  var house = small_house(10)
  _ = house.record(dishes, [ada], 9)
  house.change_chore(Chore { ..house.chore(dishes), leads_to: Set.of([fold]) })
  expect listed(house, 10) == ["Toilet 8", "Dishes 10", "Wash 11"]
}

test "retiring a trigger keeps what's waiting, and then the follow-on goes by the calendar" {
  var house = small_house(10)
  for day in [7, 10] { _ = house.record(wash, [ada], day) }
  for chore in [wash, dishes, toilet] { house.retire_chore(chore) }
  expect listed(house, 10) == ["Fold 9", "Fold 12"]
  for _ in 0..2 { _ = house.record(fold, [ada], 10) }
  expect listed(house, 10) == ["Fold 12"]
}

type Step = do_wash | do_fold | do_dishes | remove(u8)

test "the foldings on the list match a pile of washing" (steps: List<Step>) {
  var house = small_house(10)
  for step in steps {
    match step {
      :do_wash => _ = house.record(wash, [ada], 10)
      :do_fold => _ = house.record(fold, [ada], 10)
      :do_dishes => _ = house.record(dishes, [ada], 10)
      :remove(at) => if house.log.get(at % 8) is some(entry) { house.remove_entry(copy entry) }
    }

    var pile = 0
    for entry in house.log {
      if entry.chore == wash { pile += 1 }
      if entry.chore == fold and pile > 0 { pile -= 1 }
    }

    expect all_jobs(house, 10).count(job => job.chore.id == fold) == pile
  }
}

// There are few chores and days, so that lines often meet.
type ChoreNumber = Int where 0 <= it <= 3
type NearDay = Int where 8 <= it <= 12
type Line { chore: ChoreNumber, day: NearDay, is_skipped: Bool }

// Here Fold has two triggers, Wash and Dishes, and leads on to Toilet.
fn house_with(lines: [Line]) -> Household {
  var house = small_house(10)
  house.change_chore(Chore { ..house.chore(dishes), leads_to: Set.of([fold]) })
  house.change_chore(Chore { ..house.chore(fold), leads_to: Set.of([toilet]) })
  for line in lines {
    doers = if line.is_skipped { List<PersonId>() } else { [ada] }
    _ = house.record(ChoreId(line.chore), doers, line.day)
  }

  house
}

test "lines that are dated after today change no job" (lines: List<Line>, today: NearDay) {
  so_far = lines.filter(line => line.day <= today)
  expect all_jobs(house_with(lines), today) == all_jobs(house_with(so_far), today)
}
