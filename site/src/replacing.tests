// What's left open in one tab when another changes or replaces the household.
import test_tabs { BrowserTab, css, open_tab, wait }
import ./kitchen {
  as_saved, choose_file, click_all, download_backup, go_to, monday, move_in, open_with, reload_with,
  saved_text, start_household, start_over, store, tap_name, to_do,
}
import ./rules/fixtures { ada, dishes, small_house }
import ./rules/people { Trip }

with test_tabs

fn open_tablet() -> BrowserTab {
  var house = small_house(monday)
  _ = house.record(dishes, [ada], monday - 1)
  house.change_person(ada, :add_trip(Trip { first: monday + 2, last: monday + 2 }))
  open_with(house)
}

test "a form or a question closes when another tab replaces the household" {
  set_time_limit(120s)
  steps = each(
    "More ways to log Toilet",
    "Trips for Ada",
    "Trips for Ada/Remove Mar 3",
    "Setup/Add a chore",
    "Setup/Change Toilet",
    "Setup/Change Toilet/Retire it",
    "Setup/Add a housemate",
    "Setup/Change Ada",
    "Setup/Change Ada/Move out",
    "Log/Remove Dishes, Ada",
    "Log/Change Dishes, Ada",
  )
  tablet = open_tablet()
  click_all(tablet, steps.split('/').list())
  expect tablet.count(css("dialog")) > 0
  start_over(open_tab("/"), ["Mo", "Noor"])
  wait(1s)
  expect tablet.count(css("dialog")) == 0
}

test "a form doesn't carry over to the example if the browser's storage is cleared" {
  tablet = open_tablet()
  tablet.click("Trips for Ada")
  expect tablet.count(css("dialog")) == 1
  store(tablet, none)
  expect tablet.count(css("dialog")) == 0 and tablet.is_visible("Set up your own")
}

test "a form stays open while another tab only logs a chore" {
  tablet = open_tablet()
  click_all(tablet, ["More ways to log Toilet", "Ada"])
  tap_name(open_tab("/"), "Ben did Dishes")
  tablet.click("Log it")
  expect to_do(tablet) == []
}

test "a list that's held still, a filter and an Undo all go with their household" {
  tablet = open_tablet()
  click_all(tablet, ["Bathroom: Slipping", "Ada did Toilet"])
  expect tablet.is_visible("Undo")
  other = open_tab("/")
  start_over(other, ["Mo", "Noor"])
  go_to(other, "Today")
  expect to_do(tablet) == to_do(other) and not tablet.is_visible("Undo")
  wait(500ms)  // Any sooner, and this would be the second half of a double tap.
  tap_name(tablet, "Noor did Wash up")
  expect other.texts(css(".balance")) == ["2 behind", "2 ahead"]
}

test "a tab that slept through the change can't alter the new household" {
  set_time_limit(120s)
  (opening, last) = each(
    ("Today", "Ada did Toilet"),
    ("More ways to log Toilet/Ada", "Log it"),
    ("Trips for Ada", "Add trip"),
    ("Trips for Ada/Remove Mar 3", "Remove"),
    ("Setup/Add a chore", "Save"),
    ("Setup/Change Toilet", "Save"),
    ("Setup/Change Toilet/Retire it", "Retire"),
    ("Setup/Add a housemate", "Save"),
    ("Setup/Change Ada", "Save"),
    ("Setup/Change Ada/Move out", "Yes, moved out"),
    ("Log/Remove Dishes, Ada", "Remove"),
    ("Log/Change Dishes, Ada/Ada", "Save as skipped"),
  )
  tablet = open_tablet()
  before = saved_text(tablet)
  start_over(tablet, ["Mo", "Noor"])
  replacement = saved_text(tablet)
  reload_with(tablet, before)

  click_all(tablet, opening.split('/').list())
  if last == "Save" { tablet.type("Name", "Kit") }
  if last == "Add trip" { tablet.type("Last day away", "2027-03-09") }
  store(tablet, replacement, is_heard: false)
  tablet.click(last)
  expect saved_text(tablet) == replacement
  expect tablet.is_visible("The household was changed in another tab. Please try again.")
  wait(1s)
  go_to(tablet, "Today")
  expect tablet.texts(css(".tile b")) == ["Mo", "Noor"]
}

test "a tab that still shows the example doesn't erase the household that was set up since" {
  tablet = open_tab("/")
  theirs = as_saved(small_house(monday), edition: "theirs")
  store(tablet, theirs, is_heard: false)
  tablet.click("Set up your own")
  move_in(tablet, ["Mo"])
  expect saved_text(tablet) == theirs
}

test "a backup has the lines that its tab slept through" {
  tablet = open_tablet()
  before = saved_text(tablet)
  tap_name(tablet, "Ada did Toilet")
  latest = saved_text(tablet)
  store(tablet, before)
  store(tablet, latest, is_heard: false)
  expect download_backup(tablet).text() == latest
}

test "no way of replacing a household erases anything that its tab hasn't shown" {
  set_time_limit(120s)
  is_example = each(true, false)
  tablet = if is_example { open_tab("/") } else { open_tablet() }

  // The other tab has either changed this household or replaced it.
  edition = each(if is_example { "example" } else { "" }, "another")
  missed = as_saved(small_house(monday), edition: edition)
  store(tablet, missed, is_heard: false)

  if each(true, false) {
    choose_file(tablet, as_saved(small_house(monday - 1)))
  } else {
    start_household(tablet, ["Mo"])
  }

  if not is_example { tablet.click("Replace") }
  expect saved_text(tablet) == missed
  expect tablet.is_visible("The household was changed in another tab. Please try again.")
}

test "no form saves over a field that another tab has changed since it was opened" {
  set_time_limit(120s)
  (form, field, typed) = each(
    ("Change Toilet", "Name", "Loo"),
    ("Change Toilet", "Where", "Hall"),
    ("Change Toilet", "Effort in points", "9"),
    ("Change Toilet", "Days between", "9"),
    ("Change Ada", "Name", "Adaeze"),
  )
  tablet = open_tablet()
  other = open_tab("/")
  for tab in [tablet, other] { click_all(tab, ["Setup", form]) }

  other.type(field, typed)
  other.click("Save")
  theirs = saved_text(other)
  tablet.click("Save")
  expect saved_text(tablet) == theirs
  expect tablet.is_visible("The household was changed in another tab. Please try again.")
}
