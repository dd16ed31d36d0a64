// Days of the week on which a chore falls due, however early or late it was last done.
import time { Date }
import ./calendar { Day, earliest_day, latest_day }
import ./chores { ChoreId }
import ./entries { Entry, last_done }

// From 1 for Monday to 7 for Sunday.
pub type Weekday = Int where 1 <= it <= 7
pub type Weekdays = Set<Weekday> where not it.is_empty()
pub type Weeks = Int where 1 <= it <= 4

pub data SetDays { weekdays: Weekdays, weeks: Weeks, start: Day }

pub table Mistake | message: Str {
  no_weekday      | "Choose at least one weekday."
  weeks           | "Set days repeat every 1 to 4 weeks."
  start           | "New or changed set days must start from today to 365 days ahead."
}

// What a form holds, which may be blank or out of range.
pub data Draft { weekdays: Set<Weekday>, weeks: Int?, start: Date? }

pub fn Draft.read(self) -> SetDays {
  claim succeeds
    == (not @weekdays.is_empty()
      and @weeks is some(weeks)
      and 1 <= weeks <= 4
      and @start is not none)
  claim if succeeds {
    result.weekdays == @weekdays and @weeks == result.weeks and @start?.day_number() == result.start
  }

  SetDays {
    weekdays: Weekdays.of(@weekdays) else fail Mistake.no_weekday,
    weeks: Weeks.of(@weeks else fail Mistake.weeks) else fail Mistake.weeks,
    start: @start?.day_number() else fail Mistake.start,
  }
}

const most_days_ahead = 365

// Set days that are left as they were keep their start, however long ago that is.
pub fn SetDays.check_start(self, original: SetDays?, today: Day) {
  claim succeeds == (original == self or 0 <= @start - today <= 365)

  if original != self and not (today <= @start <= today + most_days_ahead) { fail Mistake.start }
}

// The pattern runs a little past each end of the calendar.
type NearbyDay = Int where earliest_day - 365 <= it <= latest_day + 365

// Day 0 was a Thursday, so its week began three days before.
fn weekday_of(day: Int) -> Weekday { (day + 3).floor_mod(7) + 1 }
fn week_of(day: Int) -> Int { (day + 3).floor_div(7) }

// The first chosen weekday on or after the start.
pub fn SetDays.first(self) -> Int {
  claim @start <= result < @start + 7 and @weekdays.has(weekday_of(result))
  claim every day in @start..result { not @weekdays.has(weekday_of(day)) }
  claim never panics

  for day in @start..@start + 7 {
    if @weekdays.has(weekday_of(day)) { return day }
  }

  panic("a week has every weekday")
}

// The pattern runs backward too, so this holds for some days before the first set day.
pub fn SetDays.falls_on(self, day: Int) -> Bool {
  @weekdays.has(weekday_of(day)) and (week_of(day) - week_of(@first())).floor_mod(@weeks) == 0
}

pub fn SetDays.has(self, day: Int) -> Bool { day >= @first() and @falls_on(day) }

// The first set day comes round again in any span of the pattern's weeks.
proof fn repeats(days: SetDays, last: Int) {
  require earliest_day - 1000 <= last <= latest_day + 1000
  claim any day in last - 7 * days.weeks + 1..=last { days.falls_on(day) }

  prove days.falls_on(last - (last - days.first()).floor_mod(7 * days.weeks))
}

// The pattern's next day.
pub fn SetDays.after(self, day: NearbyDay) -> Int {
  claim day < result <= day + 7 * @weeks and @falls_on(result)
  claim every between in day + 1..result { not @falls_on(between) }
  claim never panics

  proof repeats(self, day + 7 * @weeks)
  for next in day + 1..=day + 7 * @weeks {
    if @falls_on(next) { return next }
  }

  panic("the pattern repeats within its weeks")
}

// The pattern's latest day, which may be this one.
pub fn SetDays.up_to(self, day: NearbyDay) -> Int {
  claim day - 7 * @weeks < result <= day and @falls_on(result)
  claim every between in result + 1..=day { not @falls_on(between) }
  claim never panics

  proof repeats(self, day)
  for ago in 0..7 * @weeks {
    if @falls_on(day - ago) { return day - ago }
  }

  panic("the pattern repeats within its weeks")
}

// The earliest set day from this day on.
pub fn SetDays.from(self, day: NearbyDay) -> Int {
  claim result >= day and @has(result)
  claim every earlier in day..result { not @has(earlier) }

  @after(max(day, @first()) - 1)
}

pub fn SetDays.next_three(self, today: Day) -> List<Int> {
  claim result.size == 3 and today <= result[0] < result[1] < result[2]
  claim every day in today..=result[2] { @has(day) == result.has(day) }

  first = @from(today)
  second = @after(first)
  [first, second, @after(second)]
}

const most_days_early = 2

// The day of the pattern that a line counts for. It settles that one, and all before it.
pub fn SetDays.counts_for(self, day: Day) -> Int {
  claim @falls_on(result) and result <= day + 2

  // It's the latest up to the line's day, unless one is nearer and at most two days off.
  spec since = day - @up_to(day)
  spec is_next_nearer = any ahead in 1..=2 { @falls_on(day + ahead) and ahead < since }
  claim result == if is_next_nearer { @after(day) } else { day - since }
  claim never panics

  (latest, next) = (@up_to(day), @after(day))
  if next - day <= most_days_early and next - day < day - latest { next } else { latest }
}

// A line that's dated after today waits for its day.
pub spec fn SetDays.is_settled(self, day: Int, log: [Entry], chore: ChoreId, today: Day) -> Bool {
  any line in log {
    line.chore == chore and line.day <= today and @counts_for(line.day) >= day
  }
}

// The earliest set day that isn't settled.
pub fn SetDays.due(self, log: [Entry], chore: ChoreId, today: Day) -> Int {
  claim @has(result) and not @is_settled(result, log, chore, today)
  claim every day in @start..result { not @has(day) or @is_settled(day, log, chore, today) }
  claim never panics

  // A later line never counts for an earlier day, so only the last one matters.
  last = last_done(log, chore, today) else return @first()
  @from(@counts_for(last) + 1)
}

// Whether one more line, on this day, would move the due day on.
pub fn SetDays.would_settle(self, due: Int, day: Day, today: Day) -> Bool {
  day <= today and @counts_for(day) >= due
}

pub proof fn settling_moves_the_due_day(
  days: SetDays,
  log: [Entry],
  line: Entry,
  after: [Entry],
  today: Day,
) {
  require identical(after, log + [line])

  spec was = days.due(log, line.chore, today)
  spec now = days.due(after, line.chore, today)
  claim if days.would_settle(was, line.day, today) { now > was } else { now == was }
}
