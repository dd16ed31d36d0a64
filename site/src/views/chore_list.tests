import test_tabs { BrowserTab, css, open_tab, role }
import ../kitchen {
  click_all, column, go_to, lead_to, monday, open_small_house, open_with, tap_name, to_do,
}
import ../rules/fixtures { dishes, small_house }
import ../rules/starter { new_household }

with test_tabs

fn open_setup() -> BrowserTab {
  tab = open_small_house()
  go_to(tab, "Setup")
  tab
}

test "the chores are listed by room, with how often each comes up" {
  tab = open_setup()
  expect column(tab, 1) == ["Toilet", "Dishes", "Fold", "Wash"]
  expect column(tab, 3) == ["Every 4 days", "Every day", "Within 2 days of “Wash”", "Every 5 days"]
  expect column(tab, 4) == ["8", "2", "4", "1"]
}

test "the chores that don't fit on one page can still be reached" {
  var house = small_house(monday)
  for i in 0..60 {
    house.add_chore(Chore { ..house.chore(dishes), name: "Chore {i}" })
  }

  tab = open_with(house)
  go_to(tab, "Setup")
  var seen = column(tab, 1)
  expect seen.size < 64
  while tab.is_enabled("Next page") {
    tab.click("Next page")
    seen.append(column(tab, 1))
  }

  expect Set.of(seen).size == 64
}

test "a new chore is due at once, and then keeps its points, its interval and its follow-on" {
  tab = open_setup()
  tab.click("Add a chore")
  tab.type("Name", " Sheets ")
  tab.type("Where", "Hall")
  tab.type("Effort in points", "6")
  tab.type("Days between", "9")
  lead_to(tab, "Fold")
  tab.click("Save")
  go_to(tab, "Today")
  expect tab.is_visible("Hall: Due")

  tap_name(tab, "Dev did Sheets")
  expect tab.is_visible("Sheets: 6 points to Dev") and tab.is_visible("Due in 9 days")
  expect to_do(tab) == ["Toilet", "Dishes", "Fold"]
}

test "a chore with a blank name, a taken name or impossible numbers isn't saved" {
  set_time_limit(120s)
  (field, typed) = each(
    ("Name", " "),
    ("Name", "toilet"),
    ("Effort in points", "0"),
    ("Days between", ""),
    ("Days between", "366"),
  )
  tab = open_setup()
  tab.click("Add a chore")
  tab.type("Name", "Sheets")
  tab.type(field, typed)
  tab.click("Save")
  expect tab.is_visible("A new chore")
  tab.click("Cancel")
  expect column(tab, 1).size == 4
}

test "a circle of follow-ons is refused, with the reason" {
  tab = open_setup()
  tab.click("Change Fold")
  lead_to(tab, "Wash")
  tab.click("Save")
  expect tab.has_text(role(:dialog), "That would go round in a circle")
}

test "changing a chore keeps its follow-on and its due day" {
  tab = open_setup()
  tab.click("Change Wash")
  tab.type("Name", "Laundry")
  tab.click("Save")
  expect column(tab, 3)[2..] == ["Within 2 days of “Laundry”", "Every 5 days"]
  go_to(tab, "Today")
  expect tab.texts(css(".later strong")) == ["Due tomorrow"]
}

test "a retired chore leaves the list, and its points stay" {
  tab = open_small_house()
  tap_name(tab, "Ada did Toilet")
  click_all(tab, ["Setup", "Change Toilet", "Retire it", "Retire", "Today"])
  expect tab.texts(css(".job h3")) == ["Dishes", "Wash"]
  expect tab.texts(css(".balance"))[0] == "6 ahead"
}

test "a form that's left open doesn't bring back a chore that another tab retired" {
  tab = open_setup()
  tab.click("Change Toilet")
  other = open_tab("/")
  click_all(other, ["Setup", "Change Toilet", "Retire it", "Retire"])
  tab.click("Save")
  expect column(other, 1) == ["Dishes", "Fold", "Wash"]
  expect tab.is_visible("The household was changed in another tab. Please try again.")
}

test "a form that's left open doesn't undo a link that another tab made" {
  tab = open_setup()
  tab.click("Change Toilet")
  other = open_tab("/")
  click_all(other, ["Setup", "Change Toilet"])
  lead_to(other, "Fold")
  click_all(other, ["Save", "Today"])

  tab.type("Effort in points", "9")
  tab.click("Save")
  tap_name(other, "Ada did Toilet")
  expect to_do(other) == ["Dishes", "Fold"]
}

test "a chore that has never been done falls due within its new interval" {
  tab = open_with(new_household(["Ada"], true, monday))
  lawn = css(".job .about", showing: "Mow the lawn")
  expect tab.texts(lawn) == ["Mow the lawn Due in 13 days · 7 points"]
  click_all(tab, ["Setup", "Change Mow the lawn"])
  tab.type("Days between", "3")
  click_all(tab, ["Save", "Today"])
  expect tab.texts(lawn) == ["Mow the lawn Due in 3 days · 7 points"]
}
