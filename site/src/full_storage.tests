// Saves that fail, and what then becomes of a tab's changes.
import test_tabs { BrowserTab, css, open_tab, wait }
import ./kitchen {
  as_saved, click_all, column, download_backup, go_to, lines_in, monday, open_small_house,
  open_with, saved_lines, saved_text, start_over, store, tap_name, to_do,
}
import ./rules/chores { Chore }
import ./rules/fixtures { bath, bath_house, dev }

with test_tabs

const lost = "Another tab saved first, so the changes that this tab hadn't saved are lost."

fn is_warning(tab: BrowserTab) -> Bool { tab.count(css(".alert"), showing: "may be full") > 0 }

fn backup_lines(tab: BrowserTab) -> List<Text> { lines_in(download_backup(tab).text()) }

fn who_is_in_log(tab: BrowserTab) -> List<Text> {
  go_to(tab, "Log")
  column(tab, 3).reversed()
}

fn fail_to_save(tab: BrowserTab) {
  tab.set_storage_full(true)
  tap_name(tab, "Cleo did Bath")
  expect is_warning(tab)
  tab.set_storage_full(false)
}

test "a save that fails is reported" {
  tab = open_small_house()
  tab.set_storage_full(true)
  tab.click("Ada did Toilet")
  expect tab.has_text(css(".alert"), "couldn't save your last change")
}

test "a change that couldn't be saved is in the backup, and is saved with the next" {
  tab = open_small_house()
  tab.set_storage_full(true)
  tap_name(tab, "Ada did Toilet")
  expect download_backup(tab).text().contains(`"doers":[0]`)

  go_to(tab, "Today")
  tab.set_storage_full(false)
  tap_name(tab, "Ben did Dishes")
  tab.reload()
  expect to_do(tab) == []
}

test "once there's room, a tab saves its later taps beside what another tab saved" {
  first = open_with(bath_house(monday))
  second = open_tab("/")
  fail_to_save(first)
  tap_name(second, "Dev did Bath")
  for name in ["Ada", "Ben", "Ada"] { tap_name(first, "{name} did Bath") }
  expect not is_warning(first) and first.is_visible(lost)

  names: List<Text> = ["Dev", "Ada", "Ben", "Ada"]
  expect who_is_in_log(first) == names
  expect backup_lines(first) == names.map(name => "{name} did Bath")
  for tab in [first, second] {
    tab.reload()
    expect who_is_in_log(tab) == names
  }
}

test "with no other tab, the tap that failed is saved with the next" {
  tab = open_with(bath_house(monday))
  fail_to_save(tab)
  for name in ["Ada", "Ben", "Ada"] { tap_name(tab, "{name} did Bath") }
  expect not is_warning(tab) and not tab.is_visible(lost)
  tab.reload()
  expect who_is_in_log(tab) == ["Cleo", "Ada", "Ben", "Ada"]
}

test "a tab whose save failed shows the household that another has started" {
  first = open_with(bath_house(monday))
  second = open_tab("/")
  fail_to_save(first)
  start_over(second, ["Fay", "Gus"])
  expect first.texts(css(".tile b")) == ["Fay", "Gus"]
  expect not is_warning(first) and first.is_visible(lost)
  first.reload()
  expect first.texts(css(".tile b")) == ["Fay", "Gus"] and saved_lines(first).is_empty()
}

type Step { tab: Size, has_room: Bool }

const kinds =
  [(0, false), (1, false), (0, true), (1, true)].map(((tab, has_room)) => Step { tab, has_room })

// Every run of three taps that begins with this one, end to end. The last of them has room.
fn runs_from(first: Step) -> List<Step> {
  kinds.flat_map(second => kinds.flat_map(third => [first, second, third]))
}

// What a tab has been thanked for and hasn't saved, and how often it has had to give that up.
type Unsaved { lines: List<Text> = [], losses: Int = 0 }

test "however two tabs' saves fail, each tap is saved, warned of or said to be lost" {
  set_time_limit(120s)
  tabs = [open_with(bath_house(monday)), open_tab("/")]
  var saved = List<Text>(), unsaved = [Unsaved {}, Unsaved {}]
  for at, step in runs_from(kinds[each(0..kinds.size)]) {
    line = "{["Ada", "Ben", "Cleo", "Dev"][at % 4]} did Bath"
    for tab in tabs { tab.set_storage_full(not step.has_room) }
    tabs[step.tab].press_in(line, "enter")  // A notice may be in a finger's way.
    expect tabs[step.tab].count(css(".thanks")) == 1
    wait(2s)

    unsaved[step.tab].lines.push(line)
    if step.has_room {
      saved += unsaved[step.tab].lines
      unsaved[1 - step.tab].losses += Int(not unsaved[1 - step.tab].lines.is_empty())
      for edit one in unsaved { one.lines.clear() }
    }

    expect saved_lines(tabs[0]) == saved
    for i, tab in tabs {
      expect is_warning(tab) == not unsaved[i].lines.is_empty()
      expect tab.count(css(".toast"), showing: lost) == unsaved[i].losses
    }
  }

  for tab in tabs { expect backup_lines(tab) == saved }
}

// The other tab has added a line, a chore and a housemate, each with the next id.
fn their_save(edition: Str = "") -> Text {
  var house = bath_house(monday)
  _ = house.record(bath, [dev], monday)
  house.add_chore(Chore { ..house.chore(bath), name: "Dust" })
  house.move_in("Gus", monday)
  as_saved(house, edition: edition)
}

test "a tab that slept through the other's save takes that before its next change" {
  tab = open_with(bath_house(monday))
  fail_to_save(tab)
  store(tab, their_save(), is_heard: false)
  if each(true, false) { expect backup_lines(tab) == ["Dev did Bath"] }
  go_to(tab, "Today")
  tap_name(tab, "Ada did Bath")
  expect saved_lines(tab) == ["Dev did Bath", "Ada did Bath"]
  expect not is_warning(tab) and tab.is_visible(lost)
  tab.click("Undo")
  expect saved_lines(tab) == ["Dev did Bath"]
}

test "a tab that slept through a replacement takes no tap for the old household" {
  tab = open_with(bath_house(monday))
  fail_to_save(tab)
  store(tab, their_save(edition: "new"), is_heard: false)
  tab.click("Ada did Bath")
  expect tab.count(css(".thanks")) == 0 and tab.texts(css(".tile b")).has("Gus")
  expect saved_text(tab) == their_save(edition: "new")
}

test "nothing that was meant for a lost line, chore or person acts on the one that has its id" {
  set_time_limit(120s)
  (opening, last) = each(
    ("Cleo did Bath", "Undo"),
    ("Cleo did Bath/Log/Remove Bath, Cleo", "Remove"),
    ("Cleo did Bath/Log/Change Bath, Cleo/Cleo", "Save as skipped"),
    ("Setup/Add a chore/Save/Today", "Ada did Kit"),
    ("Setup/Add a chore/Save/Today/More ways to log Kit/Ada", "Log it"),
    ("Setup/Add a chore/Save/Change Kit/Retire it", "Retire"),
    ("Setup/Add a housemate/Save/Today", "Kit did Bath"),
    ("Setup/Add a housemate/Save/Change Kit/Move out", "Yes, moved out"),
  )
  tab = open_with(bath_house(monday))
  tab.set_storage_full(true)
  for step in opening.split('/') {
    if step == "Save" { tab.type("Name", "Kit") }
    tab.click(step)
    wait(2s)
  }

  tab.set_storage_full(false)
  is_heard = each(true, false)
  store(tab, their_save(), is_heard: is_heard)
  if not is_heard or tab.is_visible(last) { tab.click(last) }
  expect saved_text(tab) == their_save() and tab.is_visible(lost)
}

test "a form outlasts its tab's lost changes, unless someone has been renamed" {
  first = open_with(bath_house(monday))
  second = open_tab("/")
  fail_to_save(first)
  click_all(first, ["More ways to log Bath", "Ada"])
  if each(true, false) {
    tap_name(second, "Dev did Bath")
    expect first.is_visible(lost) and first.count(css("dialog")) == 1
    first.click("Log it")
    expect saved_lines(first) == ["Dev did Bath", "Ada did Bath"]
    expect who_is_in_log(first) == ["Dev", "Ada"]
  } else {
    click_all(second, ["Setup", "Change Ben"])
    second.type("Name", "Benny")
    second.click("Save")
    expect first.is_visible(lost) and first.count(css("dialog")) == 0
    go_to(first, "Log")
    expect first.is_visible("Nothing has been logged yet.") and saved_lines(first).is_empty()
  }
}

test "if room is made by clearing the storage, the tab saves its household there" {
  tab = open_with(bath_house(monday))
  fail_to_save(tab)
  tab.set_storage_full(each(true, false))
  store(tab, none, is_heard: each(true, false))
  tab.set_storage_full(false)
  tap_name(tab, "Ada did Bath")
  expect saved_lines(tab) == ["Cleo did Bath", "Ada did Bath"] and not is_warning(tab)
}

test "a tab whose save failed thanks nobody while what's been saved since can't be read" {
  tab = open_with(bath_house(monday))
  fail_to_save(tab)
  store(tab, "damaged")
  tab.click("Ada did Bath")
  expect tab.is_visible("Nothing can be changed while the saved household can't be read.")
  expect tab.count(css(".thanks")) == 0 and saved_text(tab) == "damaged"
}
