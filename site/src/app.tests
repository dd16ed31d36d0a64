import test_tabs { css, open_blank_tab, open_tab, wait }
import ./kitchen {
  as_saved, go_to, monday, move_in, open_small_house, open_with, reload_with, tap_name, to_do,
}
import ./rules/example { example_household }
import ./rules/fixtures { ada }
import ./rules/starter { new_household }

with test_tabs

test "README.md's example runs as shown" {
  tab = open_tab("/")
  tab.click("Set up your own")
  expect tab.is_checked("Start with the usual chores")
  move_in(tab, ["Ada", "Ben", "Cleo", "Dev"])
  expect to_do(tab) == ["Clean the toilet", "Wash up"]
  expect tab.texts(css(".offered")) == ["Ada your turn", "Ben your turn"]

  tap_name(tab, "Ada did Wash up")
  expect tab.is_visible("Wash up: 3 points to Ada")
  expect tab.texts(css(".balance")) == ["2 ahead", "1 behind", "1 behind", "1 behind"]
  expect to_do(tab) == ["Clean the toilet"] and tab.texts(css(".offered")) == ["Ben your turn"]
}

test "the day is the kitchen's own, and not Greenwich's" {
  tab = open_blank_tab()
  tab.set_time_zone("Pacific/Honolulu")
  tab.visit("/")
  expect tab.is_visible("Sunday, February 28, 2027")
}

// A test can't stop the page's timers, so this wakes it between midnight and the next of them.
test "a tablet that wakes after midnight logs the new day at once" {
  tab = open_small_house()
  wait(30s)
  tab.reload()
  tab.hide()
  wait(15h - 20s)
  expect tab.is_visible("Monday, March 1, 2027")
  tab.show()
  expect tab.is_visible("Tuesday, March 2, 2027")
  tap_name(tab, "Ada did Toilet")
  expect tab.texts(css(".later strong")) == ["Due in 4 days"]
}

test "every screen fits a phone and a tablet, even with a long name" {
  set_time_limit(120s)
  var house = example_household(monday)
  house.move_in("Wolfeschlegelsteinhausenbergerdorff", monday)
  tab = open_with(house)
  for (width, height) in [(360, 740), (768, 1024), (1024, 768)] {
    tab.resize(width, height)
    for screen in Screen.all {
      go_to(tab, screen.label)
      expect not tab.overflows_horizontally(css("html"))
    }
  }
}

test "on an upright tablet To do starts in the top half, however many notices there are" {
  set_time_limit(120s)
  var house = new_household(["Ada", "Ben", "Cleo", "Dev"], true, monday - 30)
  for day in monday - 20..monday - 14 {
    for chore in house.active_chores() { _ = house.record(chore.id, [ada], day) }
  }

  tab = open_tab("/")
  tab.resize(768, 1024)
  reload_with(tab, as_saved(house, is_example: true))
  tab.set_storage_full(true)
  tap_name(tab, "Ada did Vacuum")
  expect [".alert", ".example", ".rut"].map(kind => tab.count(css(kind))) == [1, 1, 6]
  first = tab.bounding_box(css(".now .job:first-child"))
  expect first.y - tab.bounding_box(css("html")).y < 512.0
}

test "tapping at random breaks nothing" {
  set_time_limit(120s)
  open_tab("/").run_random_steps(120)
}
