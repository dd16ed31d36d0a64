import test_tabs { BrowserTab, css, open_tab }
import ../kitchen {
  choose_file, click_all, download_backup, go_to, open_small_house, reload_with, start_household,
  tap_name, to_do,
}

with test_tabs

test "a backup carries the household to another device" {
  tablet = open_small_house()
  for label in ["Ada did Toilet", "Ben did Wash"] { tap_name(tablet, label) }
  file = download_backup(tablet)
  expect file.name == "chores-2027-03-01.json"

  phone = open_tab("/", browser: "phone")
  choose_file(phone, file.body)
  go_to(phone, "Today")
  expect to_do(phone) == ["Dishes", "Fold"]
  expect phone.texts(css(".balance")) == ["6 ahead", "1 behind", "2 behind", "2 behind"]
}

test "a file that isn't a backup changes nothing" {
  tab = open_small_house()
  used_up = old_backup().replace(`"next_entry": 9`, `"next_entry": 9223372036854775807`)
  choose_file(tab, each("milk, eggs", `{}`, `{"house": {"address": "1 High St"}}`, used_up[..]))
  expect tab.is_visible("That file isn't a backup of a household.")
  expect tab.count(css(".resident")) == 4
}

// This is laid out as the first version saved it. Wash leads to Fold, which leads to `after_fold`.
fn old_backup(after_fold: Str = "", log: Str = "") -> Text {
  """
    \{"house": \{
      "people": [\{"id": 0, "name": "Ada", "moved_in": 20800}, \{"id": 1, "name": "Ben", "moved_in": 20800}],
      "chores": [
        \{"id": 0, "name": "Wash", "room": "laundry", "effort": 1, "interval": 5, "first_due": 20878, "leads_to": [1]},
        \{"id": 1, "name": "Fold", "room": "laundry", "effort": 4, "interval": 2, "first_due": 20878, "leads_to": [{after_fold}]}
      ],
      "log": [{log}],
      "next_entry": 9
    }, "is_example": false}
    """
}

// Opens the page with this text as what's saved, and then again with it as a backup.
fn open_saved_or_restored(text: Str) -> BrowserTab {
  tab = open_tab("/")
  if each(true, false) {
    reload_with(tab, text)
  } else {
    choose_file(tab, text)
    go_to(tab, "Today")
  }

  tab
}

test "a saved circle of follow-ons is cut, so that its chores still come up" {
  tab = open_saved_or_restored(old_backup(after_fold: each("0", "1")))
  expect to_do(tab) == ["Wash"]
  tap_name(tab, "Ada did Wash")
  expect to_do(tab) == ["Fold"]
  tap_name(tab, "Ada did Fold")
  expect to_do(tab) == []
}

test "a saved link to no chore doesn't catch the next one that's added" {
  folded = `{"id": 3, "chore": 1, "day": 20870, "doers": [0], "effort": 4, "leads_to": [2]}`
  tab = open_saved_or_restored(old_backup(after_fold: "2", log: folded))
  click_all(tab, ["Setup", "Add a chore"])
  tab.type("Name", "Sweep")
  click_all(tab, ["Save", "Today"])
  expect to_do(tab) == ["Sweep", "Wash"]
  expect tab.texts(css(".about strong")) == ["Due today", "Due today"]
}

test "someone who's named twice in a saved line gets one part" {
  folded = `{"id": 3, "chore": 1, "day": 20878, "doers": [0, 1, 0], "effort": 4}`
  tab = open_saved_or_restored(old_backup(log: folded))
  go_to(tab, "Log")
  expect tab.texts(css(".doer")) == ["Ada 2", "Ben 2"]
}

test "saved lines that share an id can each be removed" {
  washed = `{"id": 3, "chore": 0, "day": 20878, "doers": [0], "effort": 1}`
  folded = `{"id": 3, "chore": 1, "day": 20878, "doers": [1], "effort": 4}`
  tab = open_saved_or_restored(old_backup(log: "{washed}, {folded}"))
  click_all(tab, ["Log", "Remove Wash, Ada", "Remove"])
  expect tab.texts(css(".doer")) == ["Ben"]
}

test "restoring the same backup twice closes another tab's form each time" {
  tablet = open_tab("/")
  other = open_tab("/")
  tablet.click("Trips for Ada")
  choose_file(other, old_backup())
  expect tablet.count(css("dialog")) == 0

  tablet.click("Trips for Ada")
  choose_file(other, old_backup())
  expect tablet.count(css("dialog")) == 1
  other.click("Replace")
  expect tablet.count(css("dialog")) == 0
}

test "a real household is only replaced after a yes" {
  tab = open_small_house()
  tap_name(tab, "Ada did Toilet")
  start_household(tab, ["Mo"])
  tab.press("escape")
  expect tab.count(css(".resident")) == 4 and tab.is_visible("Undo")

  click_all(tab, ["Move in", "Replace"])
  expect tab.texts(css(".resident b")) == ["Mo"]
  expect not tab.is_visible("Undo")
}
