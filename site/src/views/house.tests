import test_tabs { css }
import ../kitchen { monday, open_small_house, open_with, tap_name, to_do }
import ../rules/fixtures { small_house }

with test_tabs

test "a slipping room is named and drawn dirty until it's cleaned" {
  tab = open_small_house()
  for label in ["Bathroom: Slipping", "Kitchen: Due", "Laundry: Fresh"] {
    expect tab.is_visible(label)
  }

  expect tab.is_visible("Time to see to the bathroom.")
  expect tab.count(css(".grime")) == 1 and tab.count(css(".at-bathroom .grime")) == 1
  expect tab.count(css(".mess")) == 2 and tab.count(css(".at-kitchen .mess")) == 1

  tap_name(tab, "Ada did Toilet")
  expect tab.is_visible("Bathroom: Fresh") and tab.is_visible("No room is slipping.")
  expect tab.count(css(".grime")) == 0
}

test "a neglected room grows a cobweb" {
  tab = open_with(small_house(monday - 2))
  expect tab.is_visible("Kitchen: Neglected")
  expect tab.count(css(".cobweb")) == 1 and tab.count(css(".at-kitchen .cobweb")) == 1
  expect tab.is_visible("Time to see to the kitchen, the bathroom, and the laundry.")
}

test "tapping a room shows just its jobs, with the same offers" {
  tab = open_small_house()
  tab.click("Kitchen: Due")
  expect tab.texts(css(".job h3")) == ["Dishes"]
  expect tab.texts(css(".offered span")) == ["Ben"]
  tab.click(each("Kitchen: Due", "Show everything"))
  expect to_do(tab) == ["Toilet", "Dishes"]
}
