import test_tabs { BrowserTab, css, open_blank_tab, open_tab, wait }
import time
import ../kitchen {
  as_saved, column, go_to, monday, open_small_house, open_with, reload_with, store, to_do,
}
import ../rules/fixtures {
  ada, bath, bath_house, ben, cleo, dev, dishes, fold, small_house, toilet, wash,
}
import ../rules/people { PersonId }
import ../rules/starter { new_household }

with test_tabs

fn open_log() -> BrowserTab {
  var house = small_house(monday)
  _ = house.record(wash, [ada], monday - 1)
  _ = house.record(wash, [ben], monday - 1)
  _ = house.record(fold, [dev], monday)
  _ = house.record(toilet, [ada, ben, cleo], monday - 2)
  _ = house.record(dishes, [], monday)
  tab = open_with(house)
  go_to(tab, "Log")
  tab
}

test "the log has the newest first, and shows how points were divided" {
  tab = open_log()
  expect column(tab, 1) == ["Dishes", "Fold", "Wash", "Wash", "Toilet"]
  expect column(tab, 2) == ["Today", "Today", "Yesterday", "Yesterday", "Sat, Feb 27"]
  expect column(tab, 3)[0] == "Skipped"
  expect tab.texts(css(".doer")) == ["Dev", "Ben", "Ada", "Ada 2.66", "Ben 2.67", "Cleo 2.67"]
  expect column(tab, 4) == ["Kitchen", "Laundry", "Laundry", "Laundry", "Bathroom"]
  expect column(tab, 5) == ["0", "4", "1", "1", "8"]
}

test "a search for a name finds shared chores too" {
  tab = open_log()
  tab.type("Search", "ben")
  wait(1s)
  expect column(tab, 1) == ["Wash", "Toilet"]
}

// Ada did Bath on each day from January 20 to March 1.
fn open_daily_baths() -> BrowserTab {
  var house = bath_house(monday)
  for day in monday - 40..=monday { _ = house.record(bath, [ada], day) }
  tab = open_with(house)
  go_to(tab, "Log")
  tab
}

// The When of each line that's found, from every page.
fn search(tab: BrowserTab, typed: Str) -> List<Text> {
  tab.type("Search", typed)
  wait(1s)
  var found = tab.texts(css("td.log-date"))
  while tab.is_visible("Next page") and tab.is_enabled("Next page") {
    tab.click("Next page")
    found += tab.texts(css("td.log-date"))
  }

  found
}

test "a search finds a line by the words of its When, and by its date alone" {
  set_time_limit(120s)
  tab = open_daily_baths()
  for typed in ["Today", "Mar 1"] { expect search(tab, typed) == ["Today"] }
  for typed in ["yesterday", "Feb 28"] { expect search(tab, typed) == ["Yesterday"] }
  expect search(tab, "Wed")
    == ["Feb 24", "Feb 17", "Feb 10", "Feb 3", "Jan 27", "Jan 20"].map(date => "Wed, {date}")
  for typed in ["Feb 2", "Ada Feb 2"] { expect search(tab, typed) == ["Tue, Feb 2"] }
  expect search(tab, "feb 5") == ["Fri, Feb 5"]
  expect search(tab, "Ben Feb 2").is_empty()
  expect search(tab, "Feb").size == 28 and search(tab, "Bath").size == 41
}

test "a search follows the date past midnight" {
  tab = open_daily_baths()
  expect search(tab, "Today") == ["Today"]
  wait(24h)
  expect tab.count(css("td.log-date")) == 0
  expect search(tab, "Yesterday") == ["Yesterday"] and search(tab, "Mar 1") == ["Yesterday"]
}

// Ada did Bath this many days ago. The test's browser is in the language that's given.
fn open_baths(language: Str, days_ago: [Int]) -> BrowserTab {
  var house = bath_house(monday)
  for ago in days_ago { _ = house.record(bath, [ada], monday - ago) }
  tab = open_blank_tab()
  tab.set_language(language)
  tab.visit("/")
  store(tab, as_saved(house))
  go_to(tab, "Log")
  tab
}

test "any word that a When shows finds its line, and so does the whole of it" {
  set_time_limit(120s)
  tab = open_baths(each("en-US", "en-GB"), [-1, 0, 1, 2, 3, 4, 5, 6, 26, 60, 170, 365])
  for when in search(tab, "") {
    expect search(tab, when) == [when]
    for word in when.words() { expect search(tab, word.upper_ascii()).has(when) }
  }
}

const months =
  "January February March April May June July August September October November December"

test "a month and a day find just that date's lines, in every year, and other words narrow that" {
  set_time_limit(120s)
  (language, is_month_first) = each(("en-US", true), ("en-GB", false))
  days_ago = List.filled_by(400, ago => Int(ago))
  tab = open_baths(language, days_ago)
  whens = search(tab, "")
  dates = days_ago.map(ago => time.Date.from_day_number(monday - ago))

  // Each month comes up, and so do the numbers that are also in a year or in the points.
  for at in [0, 1, 2, 9, 24, 27, 31, 58, 60, 95, 130, 160, 200, 230, 250, 290, 320, 345] {
    date = dates[at]
    name = months.words().list()[date.month - 1]
    month = if at % 3 == 0 { name } else { name[..3] }
    typed = if is_month_first { "{month} {date.day}" } else { "{date.day} {month}" }
    same = days_ago.filter(ago => dates[ago].month == date.month and dates[ago].day == date.day)
    for more in [typed, "bath {typed} ADA"] {
      expect search(tab, more) == same.map(ago => whens[ago])
    }

    expect search(tab, "{typed}, {date.year}") == [whens[at]]
    expect search(tab, "{typed} Ben").is_empty()
  }
}

test "a date with no line finds none, and doesn't say that the log is empty" {
  tab = open_daily_baths()
  expect search(tab, each("Jan 2", "Feb 30", "Feb 2 Feb 5")).is_empty()
  expect tab.is_visible("Clear filters") and not tab.is_visible("Nothing has been logged yet.")
  tab.click("Clear filters")
  expect tab.value("Search") == "" and column(tab, 2)[..2] == ["Today", "Yesterday"]
}

test "removing either copy of a wash that was logged twice leaves nothing to fold" {
  tab = open_log()
  tab.click("Remove Wash, {each("Ada", "Ben")}")
  tab.click("Remove")
  expect column(tab, 1) == ["Dishes", "Fold", "Wash", "Toilet"]
  go_to(tab, "Today")
  expect to_do(tab).is_empty()
}

test "a removal can be called off" {
  tab = open_log()
  tab.click("Remove Fold, Dev")
  tab.click("Cancel")
  expect column(tab, 1).size == 5
}

test "an empty log says so" {
  tab = open_small_house()
  go_to(tab, "Log")
  expect tab.is_visible("Nothing has been logged yet.")
}

test "an upright tablet shows at least ten lines, with their buttons, without scrolling" {
  set_time_limit(120s)
  var house = new_household(["Ada", "Ben", "Cleo", "Dev"], true, monday - 200)
  doers: List<PersonId> = match each(1, 2, 4) {
    1 => [cleo]
    2 => [ben, cleo]
    else => [ada, ben, cleo, dev]
  }

  // Last year's dates are the longest, and the example has a notice above the table.
  for chore in house.active_chores() { _ = house.record(chore.id, doers, monday - 68) }
  long = house.move_in("Wolfeschlegelsteinhausenbergerdorff", monday)
  _ = house.record(house.chores[0].id, [long], monday - 69)
  tab = open_tab("/")
  tab.resize(768, 1024)
  reload_with(tab, as_saved(house, is_example: true))
  go_to(tab, "Log")
  tenth = tab.bounding_boxes(css("tbody tr"))[9]
  expect tenth.y + tenth.height - tab.bounding_box(css("html")).y <= 1024.0

  panel = tab.bounding_box(css(".panel"))
  buttons = tab.bounding_boxes(css(".corrections button"))
  expect buttons.size == 30 and buttons.all(it => it.x + it.width <= panel.x + panel.width)
}
