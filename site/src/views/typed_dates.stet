// Picks out the dates in a search of the Log.
import locale
import text_search
import time

// It stands for that date in any year. `words` are the two as they were typed.
pub data TypedDate { month: Int, day: Int, words: Text }

pub fn TypedDate.is_on(self, date: time.Date) -> Bool { date.month == @month and date.day == @day }

// Each month and day that are side by side, in the order that the reader's dates are written.
pub fn dates_in(search: Str) -> List<TypedDate> {
  is_day_first = writes_day_first()
  typed = search.words().list()
  var dates = List<TypedDate>()
  for at in 1..typed.size {
    (first, second) = (typed[at - 1], typed[at])
    month = read_month(if is_day_first { second } else { first }) else continue
    day = read_day(if is_day_first { first } else { second }) else continue
    dates.push(TypedDate { month, day, words: "{first} {second}" })
  }

  dates
}

// The Log writes "Jan 1" for some readers and "1 Jan" for others. To find out which, this has a
// date written that way, and sees whether it begins with its number. Any date would do.
fn writes_day_first() -> Bool {
  any_date = time.Date.from_day_number(0)
  locale.date(any_date, :month_and_day)[0].is_digit()
}

// Readers shorten a month differently, as in "Sep", "Sep." and "Sept".
fn read_month(word: Str) -> Int? {
  start = text_search.fold(bare(word))
  if start.size < 3 { return none }
  for month in 1..=12 {
    if text_search.fold(locale.month_name(month)).starts_with(start) { return month }
  }

  none
}

// A longer number may be a year.
fn read_day(word: Str) -> Int? {
  digits = bare(word)
  if digits.size <= 2 { digits.parse_digits(10) } else { none }
}

fn bare(word: Str) -> Text { word.replace(",", "").replace(".", "") }
