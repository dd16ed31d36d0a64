import test_tabs { BrowserTab, css, open_tab }
import ../kitchen { open_small_house, tap_name, to_do }

with test_tabs

fn choose_file(tab: BrowserTab, contents: [u8]) {
  tab.add_file("backup.json", "application/json", contents)
  tab.click("Setup")
  tab.type(css("input[type=file]"), "backup.json")
}

test "a backup carries the household to another device" {
  tablet = open_small_house()
  for label in ["Ada did Toilet", "Ben did Wash"] { tap_name(tablet, label) }
  for step in ["Setup", "Download a backup"] { tablet.click(step) }
  file = tablet.downloads()[0]
  expect file.name == "chores-2027-03-01.json"

  phone = open_tab("/", browser: "phone")
  choose_file(phone, file.body)
  phone.click("Today")
  expect to_do(phone) == ["Dishes", "Fold"]
  expect phone.texts(css(".balance")) == ["6 ahead", "1 behind", "2 behind", "2 behind"]
}

test "a file that isn't a backup changes nothing" {
  tab = open_small_house()
  choose_file(tab, each("milk, eggs", `{}`))
  expect tab.is_visible("That file isn't a backup of a household.")
  expect tab.count(css(".resident")) == 4
}

test "a real household is only replaced after a yes" {
  tab = open_small_house()
  tap_name(tab, "Ada did Toilet")
  for step in ["Setup", "Start a new household"] { tab.click(step) }
  tab.type("Housemate 1", "Mo")
  tab.click("Move in")
  tab.press("escape")
  expect tab.count(css(".resident")) == 4 and tab.is_visible("Undo")

  for step in ["Move in", "Replace"] { tab.click(step) }
  expect tab.texts(css(".resident b")) == ["Mo"]
  expect not tab.is_visible("Undo")
}
