import ./fixtures { ada, ben, cleo, dishes, fold, small_house, toilet, wash }
import ./people { PersonId }
import ./set_days { SetDays, Weekdays, Weeks }

fn listed(house: Household, today: Day) -> List<Text> {
  all_jobs(house, today).map(job => "{job.chore.name} {job.due}")
}

test "a chore is due one interval after it was last done or skipped" {
  var house = small_house(10)
  expect listed(house, 10) == ["Toilet 8", "Dishes 10", "Wash 11"]
  _ = house.record(toilet, [ada], 9)
  _ = house.record(dishes, [], 10)
  expect listed(house, 10) == ["Wash 11", "Toilet 13", "Dishes 11"]
}

test "a follow-on is ready at once, and falls due one interval after its trigger" {
  var house = small_house(10)
  _ = house.record(toilet, [ada], 7)
  _ = house.record(wash, [ada], 10)
  expect listed(house, 10) == ["Dishes 10", "Fold 12", "Toilet 11", "Wash 15"]
  expect all_jobs(house, 10).map(job => job.condition(10)) == [:due, :due, :fresh, :fresh]
}

test "linking two chores brings no follow-ons for what was done before" {
  var house = small_house(10)
  _ = house.record(dishes, [ada], 9)
  house.change_chore(Chore { ..house.chore(dishes), leads_to: Set.of([fold]) })
  expect listed(house, 10) == ["Toilet 8", "Dishes 10", "Wash 11"]
}

test "retiring a trigger keeps what's waiting, and then the follow-on goes by the calendar" {
  var house = small_house(10)
  for day in [7, 10] { _ = house.record(wash, [ada], day) }
  for chore in [wash, dishes, toilet] { house.retire_chore(chore) }
  expect listed(house, 10) == ["Fold 9", "Fold 12"]
  for _ in 0..2 { _ = house.record(fold, [ada], 10) }
  expect listed(house, 10) == ["Fold 12"]
}

type Step = do_wash | do_fold | do_dishes | remove(u8)

test "the foldings on the list match a pile of washing" (steps: List<Step>) {
  var house = small_house(10)
  for step in steps {
    match step {
      :do_wash => _ = house.record(wash, [ada], 10)
      :do_fold => _ = house.record(fold, [ada], 10)
      :do_dishes => _ = house.record(dishes, [ada], 10)
      :remove(at) => if house.log.get(at % 8) is some(entry) { house.remove_entry(copy entry) }
    }

    // It's all on one day, so the washes count as coming first.
    washed = house.log.count(entry => entry.chore == wash)
    pile = max(0, washed - house.log.count(entry => entry.chore == fold))
    expect all_jobs(house, 10).count(job => job.chore.id == fold) == pile
  }
}

// There are few chores and days, so that lines often meet.
type ChoreNumber = Int where 0 <= it <= 3
type NearDay = Int where 8 <= it <= 12
type Line { chore: ChoreNumber, day: NearDay, is_skipped: Bool }

// Here Fold has two triggers, Wash and Dishes, and leads on to Toilet.
fn house_with(lines: [Line]) -> Household {
  var house = small_house(10)
  house.change_chore(Chore { ..house.chore(dishes), leads_to: Set.of([fold]) })
  house.change_chore(Chore { ..house.chore(fold), leads_to: Set.of([toilet]) })
  for line in lines {
    doers = if line.is_skipped { List<PersonId>() } else { [ada] }
    _ = house.record(ChoreId(line.chore), doers, line.day)
  }

  house
}

test "lines that are dated after today change no job" (lines: List<Line>, today: NearDay) {
  so_far = lines.filter(line => line.day <= today)
  expect all_jobs(house_with(lines), today) == all_jobs(house_with(so_far), today)
}

fn jobs_of(house: Household, chore: ChoreId, today: Day) -> List<Job> {
  all_jobs(house, today).filter(job => job.chore.id == chore)
}

test "the foldings match a basket that's filled and emptied a day at a time" (lines: List<Line>) {
  house = house_with(lines)
  var basket = List<Int>()
  for day in 8..=12 {
    that_day = lines.filter(line => line.day == day)
    for line in that_day {
      if [wash, dishes].has(ChoreId(line.chore)) and not line.is_skipped { basket.push(day) }
    }

    for line in that_day {
      if ChoreId(line.chore) == fold and not basket.is_empty() { _ = basket.remove(0) }
    }

    expect jobs_of(house, fold, day).map(job => job.due - 2) == basket
  }
}

test "logging a line again under other names changes no job" (lines: List<Line>, today: NearDay) {
  original = house_with(lines)
  var house = copy original
  for entry in original.log {
    house.remove_entry(entry)
    doers = if entry.is_skipped() { List<PersonId>() } else { [ben, cleo] }
    _ = house.record(entry.chore, doers, entry.day)
    expect all_jobs(house, today) == all_jobs(original, today)
  }
}

test "a changed line leaves the jobs that it would have if it had been logged that way" (
  lines: List<Line>,
  today: NearDay,
) {
  for at, line in lines {
    for is_skipped in [true, false] {
      var house = house_with(lines)
      house.change_doers(
        copy house.log[at],
        if is_skipped { List<PersonId>() } else { [ben, cleo] },
      )
      var as_meant = copy lines
      as_meant[at] = Line { ..line, is_skipped }
      expect all_jobs(house, today) == all_jobs(house_with(as_meant), today)
    }
  }
}

test "doing or skipping a listed follow-on takes just the earliest off the list" (
  lines: List<Line>,
  day: NearDay,
  is_skipped: Bool,
) {
  for chore in [fold, toilet] {
    before = jobs_of(house_with(lines), chore, 12)
    if not before.any(job => job.due - job.chore.interval <= day) { continue }
    done = Line { chore: Int(chore), day, is_skipped }
    expect jobs_of(house_with(lines + [done]), chore, 12) == before[1..]
  }
}

test "each card can be logged for just the days that take one off the list" (lines: List<Line>) {
  house = house_with(lines)
  cards = jobs_of(house, fold, 12)
  var settling = List<Day>()
  for day in reverse 6..=12 {
    var after = copy house
    _ = after.record(fold, [ben], day)
    if jobs_of(after, fold, 12).size == cards.size - 1 { settling.push(day) }
  }

  for card in cards { expect possible_days(house, card, 12) == settling }
}

// Day 4 was a Monday.
type DayOfSeason = Int where 32 <= it <= 90
type SetLine { day: DayOfSeason, is_dishes: Bool, is_skipped: Bool }

// Goes through a wall calendar a week at a time, and rings the pattern's days.
fn ringed_days(weekdays: Weekdays, weeks: Weeks, first: Int) -> List<Int> {
  var ringed = List<Int>(), monday = first - (first - 4) % 7 - 7 * weeks * 12
  while monday < 200 {
    for weekday in 1..=7 {
      if weekdays.has(weekday) { ringed.push(monday + weekday - 1) }
    }

    monday += 7 * weeks
  }

  ringed
}

test "a chore with set days matches a wall calendar whose days are crossed off" (
  weekdays: Weekdays,
  weeks: Weeks,
  start: DayOfSeason,
  lines: List<SetLine>,
  today: DayOfSeason,
) {
  var first: Int = start
  while not weekdays.has((first - 4) % 7 + 1) { first += 1 }
  ringed = ringed_days(weekdays, weeks, first)
  var open = ringed.filter(day => day >= first)

  var house = small_house(today)
  house.change_chore(Chore { ..house.chore(toilet), set_days: SetDays { weekdays, weeks, start } })
  for line in lines {
    doers = if line.is_skipped { List<PersonId>() } else { [ada] }
    _ = house.record(if line.is_dishes { dishes } else { toilet }, doers, line.day)
    if line.is_dishes or line.day > today { continue }

    at = ringed.count(day => day <= line.day)
    (behind, ahead) = (line.day - ringed[at - 1], ringed[at] - line.day)
    counted = if ahead <= 2 and ahead < behind { ringed[at] } else { ringed[at - 1] }
    open.retain(day => day > counted)
  }

  due = open[0]
  began = ringed[ringed.count(day => day < due) - 1]
  [job] = jobs_of(house, toilet, today) else panic("it isn't listed once")
  expect job.due == due
  expect job.pressure(today) == max(0, today - began) * 1000 / (due - began)
  expect (job.condition(today) == :neglected) == (today - due > due - began)
  expect job.comes_first(today) == (due <= today and ringed.has(today))
  if job.comes_first(today) { expect all_jobs(house, today)[0] == job }
}

fn set_to_mondays(edit house: Household, id: ChoreId, start: Day) {
  mondays = SetDays { weekdays: Set.of([1]), weeks: 1, start }
  house.change_chore(Chore { ..house.chore(id), set_days: mondays })
}

test "the jobs whose set day it is come first, in the usual order, unless they're settled" {
  var house = small_house(4)
  set_to_mondays(edit house, toilet, 18)
  set_to_mondays(edit house, wash, 11)
  expect listed(house, 18) == ["Wash 11", "Toilet 18", "Dishes 4"]
  expect listed(house, 19) == ["Dishes 4", "Wash 11", "Toilet 18"]
  _ = house.record(wash, [], 18)
  expect listed(house, 18) == ["Toilet 18", "Dishes 4", "Wash 25"]
}

test "a follow-on's set days change none of its jobs" (lines: List<Line>, today: NearDay) {
  plain = house_with(lines)
  var house = copy plain
  set_to_mondays(edit house, fold, 4)
  expect listed(house, today) == listed(plain, today)
  expect jobs_of(house, fold, today).map(job => (job.pressure(today), job.condition(today)))
    == jobs_of(plain, fold, today).map(job => (job.pressure(today), job.condition(today)))
}
