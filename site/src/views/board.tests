import test_tabs { css, open_tab, wait }
import ../kitchen { as_saved, monday, open_small_house, open_with, store, tap_name, to_do }
import ../rules/fixtures { ada, dishes, small_house, wash }
import ../rules/people { Trip }

with test_tabs

test "the most pressing job comes first, with its points and whose turn it is" {
  tab = open_small_house()
  expect to_do(tab) == ["Toilet", "Dishes"]
  expect tab.texts(css(".later h3")) == ["Wash"]
  expect tab.texts(css(".about p"))
    == ["2 days late · 8 points", "Due today · 2 points", "Due tomorrow · 1 point"]
  expect tab.texts(css(".offered span")) == ["Ada", "Ben"]
  expect tab.attribute(css(".later .filled"), "stroke-dasharray") == "80 100"
}

test "tapping a name logs the chore, and the next goes to whoever has carried the least" {
  tab = open_small_house()
  tap_name(tab, "Ada did Dishes")
  expect tab.is_visible("Dishes: 2 points to Ada")
  tab.reload()
  expect to_do(tab) == ["Toilet"]
  expect tab.texts(css(".offered span")) == ["Ben"]
  tap_name(tab, "Dev did Toilet")
  expect tab.is_visible("Nothing needs doing. Put the kettle on.")
}

test "nothing is offered to someone who's away" {
  var house = small_house(monday)
  house.change_person(ada, :add_trip(Trip { first: monday, last: monday }))
  expect open_with(house).texts(css(".offered span")) == ["Ben", "Cleo"]
}

test "the list holds still after a tap, and the other jobs can still be tapped" {
  tab = open_small_house()
  tab.click("Ada did Toilet")
  expect to_do(tab) == ["Toilet", "Dishes"]
  expect not tab.is_visible("Ada did Toilet")
  wait(500ms)
  tab.click("Ben did Dishes")
  expect tab.texts(css(".thanks")) == ["Thanks, Ada!", "Thanks, Ben!"]
  wait(2s)
  expect to_do(tab).is_empty()
}

test "a double tap logs one wash" {
  tab = open_small_house()
  tab.double_click("Ada did Wash")
  wait(2s)
  expect to_do(tab) == ["Toilet", "Dishes", "Fold"]
}

test "the second half of a double tap doesn't press Undo" {
  tab = open_small_house()
  tab.click("Ada did Toilet")
  undo = tab.bounding_box("Undo")
  toast = tab.bounding_box(css(".toast"))
  tab.point_at(css(".toast"), undo.x - toast.x + 10.0, undo.y - toast.y + 10.0)
  tab.pointer_down()
  tab.pointer_up()
  wait(2s)
  expect to_do(tab) == ["Dishes"]
}

test "each wash brings one folding, and undoing a wash takes its folding back" {
  tab = open_small_house()
  for _ in 0..2 { tap_name(tab, "Ada did Wash") }
  expect to_do(tab) == ["Toilet", "Dishes", "Fold", "Fold"]
  expect tab.texts(css(".trigger")) == ["after “Wash”", "after “Wash”"]
  tab.click("Undo")
  expect to_do(tab) == ["Toilet", "Dishes", "Fold"]
  tap_name(tab, "Ben did Fold")
  expect tab.texts(css(".job h3")) == ["Toilet", "Dishes", "Wash"]
}

test "a page that's left open moves on to the next day" {
  tab = open_small_house()
  wait(24h)
  expect to_do(tab) == ["Dishes", "Toilet", "Wash"]
  expect tab.texts(css(".about strong")) == ["1 day late", "3 days late", "Due today"]
}

test "two tabs keep one log, and Undo only takes back its own chore" {
  first = open_small_house()
  second = open_tab("/")
  first.click("Ada did Toilet")
  second.click("Ben did Dishes")
  wait(500ms)
  first.click("Undo")
  wait(2s)
  expect to_do(first) == ["Toilet"] and to_do(second) == ["Toilet"]
}

test "Enter logs the chore that was given the focus, though the list has moved on" {
  tab = open_with(small_house(monday - 1))
  expect to_do(tab) == ["Dishes", "Toilet", "Wash"]
  tab.press_in("Ada did Dishes", "enter")
  tab.focus("Ada did Toilet")
  wait(2s)
  tab.press("enter")
  wait(2s)
  expect to_do(tab) == ["Wash"]
}

test "the focus stays on its chore when cards go, come or change places" {
  tab = open_with(small_house(monday - 1))
  tab.focus("Ben did Toilet")
  (chore, days_ago) = each((dishes, 0), (wash, 6), (dishes, 1))
  var house = small_house(monday - 1)
  for _ in 0..2 { _ = house.record(chore, [ada], monday - days_ago) }
  store(tab, as_saved(house))
  expect to_do(tab).find("Toilet") != 1
  expect tab.is_focused("Ben did Toilet")
}
