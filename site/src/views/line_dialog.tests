import test_tabs { BrowserTab, css, in_row, open_tab }
import ../kitchen {
  as_saved, choose_file, click_all, column, download_backup, february, go_to, monday, open_with,
  saved_text, store, tap_name, to_do,
}
import ../rules/fixtures { ada, bath, bath_house, ben, cleo, dev, small_house, wash }
import ../rules/household { Household }
import ../rules/people { PersonId, Trip }

with test_tabs

// Bath first fell due on this day, so only a line in the log can make it due today.
const long_ago = monday - 200

fn after_adas_bath() -> Household {
  var house = bath_house(long_ago)
  _ = house.record(bath, [ada], february(19))
  house
}

fn read_on(tab: BrowserTab, screen: Str, selector: Str) -> List<Text> {
  go_to(tab, screen)
  tab.texts(css(selector))
}

fn figures(tab: BrowserTab) -> List<Text> { read_on(tab, "Fair share", ".figures") }

// When the bath is due, and who is offered it.
fn bath_card(tab: BrowserTab) -> List<Text> {
  read_on(tab, "Today", ".about strong, .offered span")
}

// The day, the doers and the points of each line.
fn log_lines(tab: BrowserTab) -> List<Text> {
  go_to(tab, "Log")
  (days, doers, points) = (column(tab, 2), column(tab, 3), column(tab, 5))
  List.filled_by(days.size, i => "{days[i]}: {doers[i]}, {points[i]}")
}

fn ticked_names(tab: BrowserTab) -> List<Text> {
  ["Ada", "Ben", "Cleo", "Dev"].filter(name => tab.is_checked(name)).map(name => Text(name))
}

fn make_bath_8_points(tab: BrowserTab) {
  click_all(tab, ["Setup", "Change Bath"])
  tab.type("Effort in points", "8")
  tab.click("Save")
}

fn expect_bens_bath(tab: BrowserTab) {
  expect log_lines(tab) == ["Fri, Feb 19: Ben, 5"]
  expect figures(tab)[..2] == ["0 points of a fair 1.25", "5 points of a fair 1.25"]
  expect bath_card(tab) == ["Due today", "Ada"]
}

test "a line goes to someone else, and stays theirs after a reload and in a backup" {
  tab = open_with(after_adas_bath())
  expect bath_card(tab) == ["Due today", "Ben"]
  click_all(tab, ["Log", "Change Bath, Ada"])
  expect tab.texts(css("dialog hgroup > *")) == ["Bath", "Fri, Feb 19"]
  expect ticked_names(tab) == ["Ada"]
  click_all(tab, ["Ada", "Ben", "Save"])
  expect_bens_bath(tab)
  tab.reload()
  expect_bens_bath(tab)

  backup = download_backup(tab)
  phone = open_tab("/", browser: "phone")
  choose_file(phone, backup.body)
  expect_bens_bath(phone)
}

test "helpers are added by Save and not by Cancel, and saving again moves no points" {
  tab = open_with(after_adas_bath())
  before = saved_text(tab)
  click_all(tab, ["Log", "Change Bath, Ada", "Ben", "Cleo", "Cancel"])
  expect saved_text(tab) == before and log_lines(tab) == ["Fri, Feb 19: Ada, 5"]

  click_all(tab, ["Change Bath, Ada", "Ben", "Cleo", "Save"])
  shared = figures(tab)
  expect shared[..3].sorted() == ["1.66", "1.67", "1.67"].map(it => "{it} points of a fair 1.25")
  expect bath_card(tab) == ["Due today", "Dev"]
  click_all(tab, ["Log", "Change Bath, Ada, Ben, Cleo", "Save"])
  expect figures(tab) == shared
}

test "a retired chore's line is worth what it was when it was logged" {
  tab = open_with(after_adas_bath())
  make_bath_8_points(tab)
  click_all(tab, ["Change Bath", "Retire it", "Retire"])
  click_all(tab, ["Log", "Change Bath, Ada", "Ada", "Dev", "Save"])
  expect figures(tab)[3] == "5 points of a fair 1.25"
}

test "a line is skipped with nobody ticked, and has its first points when it's done again" {
  tab = open_with(after_adas_bath())
  click_all(tab, ["Log", "Change Bath, Ada", "Ada", "Save as skipped"])
  expect log_lines(tab) == ["Fri, Feb 19: Skipped, 0"]
  expect figures(tab) == List.filled(4, Text("0 points of a fair 0"))
  expect bath_card(tab)[0] == "Due today"

  make_bath_8_points(tab)
  click_all(tab, ["Log", "Change Bath, Skipped"])
  expect ticked_names(tab) == []
  click_all(tab, ["Cleo", "Save"])
  expect figures(tab)[2] == "5 points of a fair 1.25"
}

test "the form lists those who live here now, and those who did on the line's day" {
  var house = after_adas_bath()
  house.change_person(ben, :add_trip(Trip { first: february(19), last: february(19) }))
  house.change_person(dev, :move_out(february(25)))
  house.move_in("Eve", february(26))
  tab = open_with(house)
  click_all(tab, ["Log", "Change Bath, Ada"])
  expect tab.texts(css(".called")) == ["Ada", "Ben", "Cleo", "Dev moved out", "Eve"]
  click_all(tab, ["Ada", "Ben", "Save"])
  expect figures(tab)[1] == "5 points of a fair 0"

  go_to(tab, "Today")
  tap_name(tab, "Ada did Bath")
  click_all(tab, ["Log", "Change Bath, Ada"])
  expect tab.texts(css(".called")) == ["Ada", "Ben", "Cleo", "Eve"]
}

test "someone who did a chore and moved out that day is on its form, apart from a namesake" {
  var house = bath_house(long_ago)
  _ = house.record(bath, [dev], monday)
  for person in [cleo, dev] { house.change_person(person, :move_out(monday)) }
  house.move_in("Dev", monday)
  tab = open_with(house)
  click_all(tab, ["Log", "Change Bath, Dev"])
  expect tab.texts(css(".called")) == ["Ada", "Ben", "Dev moved out", "Dev"]
  expect tab.is_checked("Dev, moved out") and not tab.is_checked("Dev")
}

test "a notice follows the changed lines, which keep their order" {
  var house = bath_house(long_ago)
  for day in 23..=28 { _ = house.record(bath, [cleo], february(day)) }
  tab = open_with(house)
  expect tab.has_text(css(".rut"), "Cleo keeps getting the bathroom: 6 of the last 6 turns.")
  go_to(tab, "Log")
  days = column(tab, 2)
  click_all(tab, [in_row("Tue, Feb 23", "Change Bath, Cleo"), "Cleo", "Ada", "Save", "Today"])
  expect tab.has_text(css(".rut"), "Cleo keeps getting the bathroom: 5 of the last 6 turns.")
  click_all(tab, ["Log", in_row("Wed, Feb 24", "Change Bath, Cleo"), "Cleo", "Ada", "Save"])
  expect column(tab, 2) == days
  expect column(tab, 3) == ["Cleo", "Cleo", "Cleo", "Cleo", "Ada", "Ada"]
  expect read_on(tab, "Today", ".rut") == []
}

test "Save is refused once another tab has changed or removed the line" {
  tab = open_with(after_adas_bath())
  other = open_tab("/")
  click_all(tab, ["Log", "Change Bath, Ada"])
  is_removed = each(false, true)
  if is_removed {
    click_all(other, ["Log", "Remove Bath, Ada", "Remove"])
  } else {
    click_all(other, ["Log", "Change Bath, Ada", "Ada", "Ben", "Save"])
  }

  theirs = saved_text(other)
  click_all(tab, ["Cleo", "Save"])
  expect tab.is_visible("The household was changed in another tab. Please try again.")
  expect saved_text(tab) == theirs
  expect tab.texts(css(".doer")) == if is_removed { List<Text>() } else { ["Ben"] }
}

test "Save isn't refused if another tab has changed the line and changed it back" {
  tab = open_with(after_adas_bath())
  other = open_tab("/")
  for one in [tab, other] { click_all(one, ["Log", "Change Bath, Ada"]) }
  click_all(other, ["Ada", "Ben", "Save", "Change Bath, Ben", "Ben", "Ada", "Save"])
  click_all(tab, ["Cleo", "Save"])
  expect not tab.is_visible("The household was changed in another tab. Please try again.")
  for one in [tab, other] { expect one.texts(css(".doer")) == ["Ada 2.5", "Cleo 2.5"] }
}

test "an Undo that's still showing removes the line as it now is" {
  tab = open_with(after_adas_bath())
  tap_name(tab, "Ada did Bath")
  click_all(tab, ["Log", in_row("Today", "Change Bath, Ada"), "Ada", "Ben", "Save"])
  expect log_lines(tab) == ["Today: Ben, 5", "Fri, Feb 19: Ada, 5"]
  tab.click("Undo")
  expect log_lines(tab) == ["Fri, Feb 19: Ada, 5"]
}

test "a form that's saved as it was opened changes nothing" {
  var house = bath_house(long_ago)
  is_skipped = each(true, false)
  doers: List<PersonId> = if is_skipped { [] } else { [dev, ada, cleo] }
  form = if is_skipped { "Change Bath, Skipped" } else { "Change Bath, Dev, Ada, Cleo" }
  button = if is_skipped { "Save as skipped" } else { "Save" }
  _ = house.record(bath, doers, monday - 900)
  house.change_person(dev, :move_out(monday))
  tab = open_with(house)
  before = saved_text(tab)
  click_all(tab, ["Log", form, button])
  expect saved_text(tab) == before and tab.count(css("dialog")) == 0
  click_all(tab, [form, "Ada", "Ada", button])
  expect saved_text(tab) == before
}

test "the untouched example isn't kept for a form that's saved as it was opened" {
  tab = open_tab("/")
  change_first = css("tbody tr:first-child .corrections > :first-child")
  click_all(tab, ["Log", change_first, "Save"])
  expect saved_text(tab) == ""
  click_all(tab, [change_first, "Ada", "Save"])
  expect saved_text(tab) != ""
}

test "a wash that's changed to skipped loses its folding, and has it back once it's done" {
  var house = small_house(monday)
  _ = house.record(wash, [ada], monday - 3)
  tab = open_with(house)
  folding = css(".job:has(.trigger) strong")
  click_all(tab, ["Log", "Change Wash, Ada", "Ben", "Save", "Today"])
  expect tab.texts(folding) == ["1 day late"]
  click_all(tab, ["Log", "Change Wash, Ada, Ben", "Ada", "Ben", "Save as skipped", "Today"])
  expect to_do(tab) == ["Toilet", "Dishes"]
  click_all(tab, ["Log", "Change Wash, Skipped", "Cleo", "Save", "Today"])
  expect tab.texts(folding) == ["1 day late"]
}

test "an old line is changed where it is, among others of its day" {
  var house = bath_house(long_ago)
  for _ in 0..25 { _ = house.record(bath, [dev], monday) }
  for person in [ada, ben, cleo] { _ = house.record(bath, [person], monday - 100) }
  tab = open_with(house)
  click_all(tab, ["Log", "Next page", "Change Bath, Ben", "Ben", "Dev", "Save"])
  expect column(tab, 3) == ["Cleo", "Dev", "Ada"]
  expect tab.is_focused("Change Bath, Dev")
}

test "two tabs can each change a line of their own" {
  var house = after_adas_bath()
  _ = house.record(bath, [ben], monday)
  tab = open_with(house)
  other = open_tab("/")
  click_all(tab, ["Log", "Change Bath, Ada", "Ada", "Cleo"])
  click_all(other, ["Log", "Change Bath, Ben", "Ben", "Dev", "Save"])
  tab.click("Save")
  expect log_lines(other) == ["Today: Dev, 5", "Fri, Feb 19: Cleo, 5"]
}

test "a tab that slept through a line's change can't save over it" {
  var house = after_adas_bath()
  tab = open_with(house)
  click_all(tab, ["Log", "Change Bath, Ada"])
  if each(true, false) { tab.click("Cleo") }
  house.change_doers(copy house.log[0], [ben])
  theirs = as_saved(house)
  store(tab, theirs, is_heard: false)
  tab.click("Save")
  expect tab.is_visible("The household was changed in another tab. Please try again.")
  expect saved_text(tab) == theirs
}

test "a yes removes a line that another tab changed while the question was open" {
  tab = open_with(after_adas_bath())
  click_all(tab, ["Log", "Remove Bath, Ada"])
  click_all(open_tab("/"), ["Log", "Change Bath, Ada", "Ben", "Save"])
  tab.click("Remove")
  expect tab.is_visible("Nothing has been logged yet.")
}

test "a form closes when another tab brings in a household without its chore" {
  var house = small_house(monday)
  _ = house.record(wash, [dev], monday)
  tab = open_with(house)
  click_all(tab, ["Log", "Change Wash, Dev"])
  store(tab, as_saved(after_adas_bath(), edition: "new"))
  expect tab.count(css("dialog")) == 0 and column(tab, 1) == ["Bath"]
}

test "a phone has room for each name in the form" {
  set_time_limit(120s)
  var house = after_adas_bath()
  house.change_person(dev, :move_out(monday))
  tab = open_with(house)
  tab.resize(360, 740)
  click_all(tab, ["Log", "Change Bath, Ada"])
  for number in 0..4 {
    expect not tab.overflows_horizontally(css(".tint-{number} .called"))
  }
}
