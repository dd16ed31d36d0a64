fn march(day: Int) -> Int { 20_877 + day }

fn every_week_on(weekdays: [Weekday]) -> SetDays {
  SetDays { weekdays: Set.of(weekdays), weeks: 1, start: march(1) }
}

test "weekdays and weeks are the calendar's" (day: Day) {
  weekday = Date.from_day_number(day).weekday()
  expect weekday_of(day) == weekday
  expect week_of(day) - week_of(day - 1) == if weekday == 1 { 1 } else { 0 }
}

test "weeks are counted from the first set day's, and not from the start's" {
  (start, wanted) = each((6, [8, 12, 22, 26]), (3, [5, 15, 19, 29]), (1, [1, 5, 15, 19]))
  days = SetDays { weekdays: Set.of([5, 1]), weeks: 2, start: march(start) }
  expect List.filled_by(31, i => i).filter(day => days.has(march(day)))[..4] == wanted
}

test "Sunday ends a week" {
  days = SetDays { weekdays: Set.of([7, 1]), weeks: 3, start: march(2) }
  expect List.filled_by(31, i => i).filter(day => days.has(march(day))) == [7, 22, 28]
}

test "the pattern runs backward, though it has no set day there" {
  days = SetDays { weekdays: Set.of([1, 5]), weeks: 2, start: march(3) }
  expect days.up_to(march(4)) == march(1) and days.up_to(march(0)) == march(-9)
  expect days.from(march(-20)) == march(5)
}

test "a line counts for the next set day from two days before it" {
  tuesdays = every_week_on([2])
  expect [2, 6, 7, 8, 9].map(day => tuesdays.counts_for(march(day))) == [2, 2, 9, 9, 9].map(march)
}

test "a line that's as near to the latest set day as to the next counts for the latest" {
  twice = every_week_on([1, 4])
  expect [2, 3, 5, 6, 7].map(day => twice.counts_for(march(day))) == [1, 4, 4, 4, 8].map(march)
  expect every_week_on([1, 3]).counts_for(march(2)) == march(1)
  expect every_week_on([1, 2]).counts_for(march(1)) == march(1)
}

test "every pattern has a day on each side of any day" (days: SetDays, day: Day) {
  expect days.up_to(day) <= days.counts_for(day) <= days.after(day)
  expect days.has(days.from(day))
}
