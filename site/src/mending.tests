// Faults in a save or a backup that are mended as it's read.
import test_tabs { BrowserTab, css, open_tab }
import ./kitchen { choose_file, click_all, go_to, old_backup, reload_with, tap_name, to_do }

with test_tabs

// Opens the page with this text as what's saved, and then again with it as a backup.
fn open_saved_or_restored(text: Str) -> BrowserTab {
  tab = open_tab("/")
  if each(true, false) {
    reload_with(tab, text)
  } else {
    choose_file(tab, text)
    go_to(tab, "Today")
  }

  tab
}

test "a saved circle of follow-ons is cut, so that its chores still come up" {
  tab = open_saved_or_restored(old_backup(after_fold: each("0", "1")))
  expect to_do(tab) == ["Wash"]
  tap_name(tab, "Ada did Wash")
  expect to_do(tab) == ["Fold"]
  tap_name(tab, "Ada did Fold")
  expect to_do(tab) == []
}

test "a saved link to no chore doesn't catch the next one that's added" {
  folded = `{"id": 3, "chore": 1, "day": 20870, "doers": [0], "effort": 4, "leads_to": [2]}`
  tab = open_saved_or_restored(old_backup(after_fold: "2", log: folded))
  click_all(tab, ["Setup", "Add a chore"])
  tab.type("Name", "Sweep")
  click_all(tab, ["Save", "Today"])
  expect to_do(tab) == ["Sweep", "Wash"]
  expect tab.texts(css(".about strong")) == ["Due today", "Due today"]
}

test "someone who's named twice in a saved line gets one part" {
  folded = `{"id": 3, "chore": 1, "day": 20878, "doers": [0, 1, 0], "effort": 4}`
  tab = open_saved_or_restored(old_backup(log: folded))
  go_to(tab, "Log")
  expect tab.texts(css(".doer")) == ["Ada 2", "Ben 2"]
}

test "saved lines that share an id can each be removed" {
  washed = `{"id": 3, "chore": 0, "day": 20878, "doers": [0], "effort": 1}`
  folded = `{"id": 3, "chore": 1, "day": 20878, "doers": [1], "effort": 4}`
  tab = open_saved_or_restored(old_backup(log: "{washed}, {folded}"))
  click_all(tab, ["Log", "Remove Wash, Ada", "Remove"])
  expect tab.texts(css(".doer")) == ["Ben"]
}
