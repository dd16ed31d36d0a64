import json
import test_tabs { BrowserTab, css, open_tab, wait }
import ../kitchen { column, monday, open_small_house, open_with, to_do }
import ../rules/fixtures { ada, ben, cleo, dev, dishes, fold, small_house, toilet, wash }
import ../rules/people { PersonId }
import ../rules/starter { new_household }
import ../state { Saved }

with test_tabs

fn open_log() -> BrowserTab {
  var house = small_house(monday)
  _ = house.record(wash, [ada], monday - 1)
  _ = house.record(wash, [ben], monday - 1)
  _ = house.record(fold, [dev], monday)
  _ = house.record(toilet, [ada, ben, cleo], monday - 2)
  _ = house.record(dishes, [], monday)
  tab = open_with(house)
  tab.click("Log")
  tab
}

test "the log has the newest first, and shows how points were divided" {
  tab = open_log()
  expect column(tab, 1) == ["Dishes", "Fold", "Wash", "Wash", "Toilet"]
  expect column(tab, 2) == ["Today", "Today", "Yesterday", "Yesterday", "Sat, Feb 27"]
  expect column(tab, 3)[0] == "Skipped"
  expect tab.texts(css(".doer")) == ["Dev", "Ben", "Ada", "Ada 2.66", "Ben 2.67", "Cleo 2.67"]
  expect column(tab, 4) == ["Kitchen", "Laundry", "Laundry", "Laundry", "Bathroom"]
  expect column(tab, 5) == ["0", "4", "1", "1", "8"]
}

test "a search for a name finds shared chores too" {
  tab = open_log()
  tab.type("Search", "ben")
  wait(1s)
  expect column(tab, 1) == ["Wash", "Toilet"]
}

test "removing either copy of a wash that was logged twice leaves nothing to fold" {
  tab = open_log()
  tab.click("Remove Wash, {each("Ada", "Ben")}")
  tab.click("Remove")
  expect column(tab, 1) == ["Dishes", "Fold", "Wash", "Toilet"]
  tab.click("Today")
  expect to_do(tab).is_empty()
}

test "a removal can be called off" {
  tab = open_log()
  tab.click("Remove Fold, Dev")
  tab.click("Cancel")
  expect column(tab, 1).size == 5
}

test "an empty log says so" {
  tab = open_small_house()
  tab.click("Log")
  expect tab.is_visible("Nothing has been logged yet.")
}

test "an upright tablet shows at least ten lines, with their buttons, without scrolling" {
  set_time_limit(120s)
  var house = new_household(["Ada", "Ben", "Cleo", "Dev"], true, monday - 200)
  doers: List<PersonId> = match each(1, 2, 4) {
    1 => [cleo]
    2 => [ben, cleo]
    else => [ada, ben, cleo, dev]
  }

  // Last year's dates are the longest, and the example has a notice above the table.
  for chore in house.active_chores() { _ = house.record(chore.id, doers, monday - 68) }
  long = house.move_in("Wolfeschlegelsteinhausenbergerdorff", monday)
  _ = house.record(house.chores[0].id, [long], monday - 69)
  tab = open_tab("/")
  tab.resize(768, 1024)
  tab.store(:unsent, "household", json.encode(Saved { house, is_example: true }))
  tab.reload()
  tab.click("Log")
  tenth = tab.bounding_boxes(css("tbody tr"))[9]
  expect tenth.y + tenth.height - tab.bounding_box(css("html")).y <= 1024.0

  panel = tab.bounding_box(css(".panel"))
  buttons = tab.bounding_boxes(css(".corrections button"))
  expect buttons.size == 30 and buttons.all(it => it.x + it.width <= panel.x + panel.width)
}
