import test_tabs { css, open_tab, wait }
import ../kitchen {
  click_all, column, go_to, log_earlier, monday, open_small_house, open_with, to_do,
}
import ../rules/fixtures { ada, bath_house, small_house, wash }
import ../rules/starter { new_household }

with test_tabs

test "three people's points add up to exactly the chore's" {
  tab = open_small_house()
  tab.click("More ways to log Toilet")
  click_all(tab, ["Dev", "Ada", "Ben", "Cleo", "Ben"])
  tab.click("Log it")
  expect tab.is_visible("Toilet: 2.66 points to Ada, 2.67 points to Cleo, and 2.67 points to Dev")
  expect tab.texts(css(".offered span")) == ["Ben"]
}

test "a form that's abandoned logs nothing, and starts afresh" {
  tab = open_small_house()
  tab.click("More ways to log Toilet")
  tab.click("Ada")
  tab.press("escape")
  expect to_do(tab) == ["Toilet", "Dishes"]
  tab.click("More ways to log Dishes")
  expect not tab.is_checked("Ada") and tab.is_disabled("Log it")
}

test "a chore that's logged late falls due from the day that it was done" {
  tab = open_small_house()
  log_earlier(tab, "Toilet", "Ada", "Yesterday")
  expect tab.texts(css(".later strong")) == ["Due tomorrow", "Due in 3 days"]
}

test "a form that's left open overnight logs the new day" {
  tab = open_small_house()
  tab.click("More ways to log Toilet")
  tab.click("Ada")
  wait(24h)
  tab.click("Log it")
  expect tab.texts(css(".later strong")) == ["Due in 4 days"]
}

test "folding can't be dated before its wash" {
  var house = small_house(monday)
  _ = house.record(wash, [ada], monday - 2)
  tab = open_with(house)
  tab.click("More ways to log Fold")
  expect tab.texts(css("option")) == ["Today", "Yesterday", "Sat, Feb 27"]
}

test "a chore can't be dated before the household began" {
  tab = open_with(new_household(["Ada"], true, monday - 1))
  tab.click("More ways to log Wash up")
  expect tab.texts(css("option")) == ["Today", "Yesterday"]
}

test "a skipped wash earns nothing, and leaves nothing to fold" {
  tab = open_small_house()
  tab.click("More ways to log Wash")
  tab.click("Ada")
  tab.click("Skip it this time")
  expect tab.is_visible("Wash: skipped")
  expect to_do(tab) == ["Toilet", "Dishes"]
  expect tab.texts(css(".later strong")) == ["Due in 5 days"]
  expect tab.texts(css(".offered span")) == ["Ada", "Ben"]
}

test "the day that was chosen still shows once it's over six days ago" {
  tab = open_small_house()
  tab.click("More ways to log Toilet")
  tab.type("When", "Tue, Feb 23")
  wait(24h)
  expect tab.value("When") == "{monday - 6}"
}

test "a form logs its chore as it now is, though another tab has changed and retired it" {
  tab = open_with(bath_house(monday))
  click_all(tab, ["More ways to log Bath", "Ada"])
  other = open_tab("/")
  click_all(other, ["Setup", "Change Bath"])
  other.type("Effort in points", "8")
  click_all(other, ["Save", "Change Bath", "Retire it", "Retire"])
  tab.click("Log it")
  expect tab.is_visible("Bath: 8 points to Ada") and tab.count(css(".job")) == 0
  go_to(tab, "Log")
  expect [1, 3, 5].map(number => column(tab, number)) == [["Bath"], ["Ada"], ["8"]]
}
