import test_tabs { css, open_tab }
import ../kitchen {
  choose_file, click_all, download_backup, go_to, old_backup, open_small_house, start_household,
  tap_name, to_do,
}

with test_tabs

test "a backup carries the household to another device" {
  tablet = open_small_house()
  for label in ["Ada did Toilet", "Ben did Wash"] { tap_name(tablet, label) }
  file = download_backup(tablet)
  expect file.name == "chores-2027-03-01.json"

  phone = open_tab("/", browser: "phone")
  choose_file(phone, file.body)
  go_to(phone, "Today")
  expect to_do(phone) == ["Dishes", "Fold"]
  expect phone.texts(css(".balance")) == ["6 ahead", "1 behind", "2 behind", "2 behind"]
}

test "a file that isn't a backup changes nothing" {
  tab = open_small_house()
  used_up = old_backup().replace(`"next_entry": 9`, `"next_entry": 9223372036854775807`)
  choose_file(tab, each("milk, eggs", `{}`, `{"house": {"address": "1 High St"}}`, used_up[..]))
  expect tab.is_visible("That file isn't a backup of a household.")
  expect tab.count(css(".resident")) == 4
}

test "restoring the same backup twice closes another tab's form each time" {
  tablet = open_tab("/")
  other = open_tab("/")
  tablet.click("Trips for Ada")
  choose_file(other, old_backup())
  expect tablet.count(css("dialog")) == 0

  tablet.click("Trips for Ada")
  choose_file(other, old_backup())
  expect tablet.count(css("dialog")) == 1
  other.click("Replace")
  expect tablet.count(css("dialog")) == 0
}

test "a real household is only replaced after a yes" {
  tab = open_small_house()
  tap_name(tab, "Ada did Toilet")
  start_household(tab, ["Mo"])
  tab.press("escape")
  expect tab.count(css(".resident")) == 4 and tab.is_visible("Undo")

  click_all(tab, ["Move in", "Replace"])
  expect tab.texts(css(".resident b")) == ["Mo"]
  expect not tab.is_visible("Undo")
}
