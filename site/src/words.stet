// Puts the rules' numbers into words.
import locale
import time
import ./rules/calendar { Day }
import ./rules/jobs { Job }
import ./rules/points { Hundredths, one_point }
import ./rules/set_days { SetDays }

// The exact amount, with no more decimals than it needs.
pub fn amount(hundredths: Hundredths) -> Text {
  require hundredths >= 0

  (whole, rest) = (hundredths / one_point, hundredths % one_point)
  if rest == 0 { return "{whole}" }
  if rest % 10 == 0 { "{whole}.{rest / 10}" } else { "{whole}.{rest.zero_pad(2)}" }
}

pub fn in_points(hundredths: Hundredths) -> Text {
  if hundredths == one_point { "1 point" } else { "{amount(hundredths)} points" }
}

// This is to the nearest point, since nobody should be told that they're a hundredth behind.
pub fn balance(hundredths: Hundredths) -> Text {
  size = (hundredths.abs() + one_point / 2) / one_point
  if size == 0 { return "Level" }
  if hundredths > 0 { "{size} ahead" } else { "{size} behind" }
}

// The year is only given if it isn't this one.
pub fn date(number: Day, today: Day) -> Text {
  named = time.Date.from_day_number(number)
  is_this_year = named.year == time.Date.from_day_number(today).year
  locale.date(named, if is_this_year { :month_and_day } else { :medium })
}

pub fn day(number: Day, today: Day) -> Text {
  if number == today { return "Today" }
  if number == today - 1 { return "Yesterday" }
  weekday_and_date(number, today)
}

pub fn weekday_and_date(number: Day, today: Day) -> Text {
  "{locale.date(time.Date.from_day_number(number), :short_weekday)}, {date(number, today)}"
}

pub fn pattern(days: SetDays) -> Text {
  weekdays = locale.list(days.weekdays.keys().sorted().map(weekday => locale.weekday_name(weekday)))
  if days.weeks == 1 { "Every {weekdays}" } else { "Every {days.weeks} weeks on {weekdays}" }
}

pub fn when_due(job: Job, today: Day) -> Text { due_in(job.due - today) }

fn due_in(days: Int) -> Text {
  if days < 0 { return "{(-days).with_noun("day", "days")} late" }
  match days {
    0 => "Due today"
    1 => "Due tomorrow"
    else => "Due in {days} days"
  }
}

expect [0, 5, 150, 167, 1200].map(amount) == ["0", "0.05", "1.5", "1.67", "12"]
expect [100, 101].map(in_points) == ["1 point", "1.01 points"]
expect [-150, -49, 49, 50].map(balance) == ["2 behind", "Level", "Level", "1 ahead"]
expect [-2, -1, 0].map(due_in) == ["2 days late", "1 day late", "Due today"]
expect [1, 2].map(due_in) == ["Due tomorrow", "Due in 2 days"]
