// What becomes of a tab's changes once one of its saves has failed.
import test_tabs { BrowserTab, css, open_tab, role, wait }
import ./kitchen { column, lines_in, monday, open_with, saved_lines, tap_name }
import ./rules/fixtures { bath_house }

with test_tabs

const lost = "Another tab saved first, so the changes that this tab hadn't saved are lost."

fn is_warning(tab: BrowserTab) -> Bool { tab.count(css(".alert"), showing: "may be full") > 0 }

fn go_to(tab: BrowserTab, screen: Str) { tab.click(role(:tab, screen)) }

fn backup_lines(tab: BrowserTab) -> List<Text> {
  go_to(tab, "Setup")
  tab.click("Download a backup")
  lines_in((tab.downloads().last() else panic("nothing was downloaded")).text())
}

fn who_is_in_log(tab: BrowserTab) -> List<Text> {
  go_to(tab, "Log")
  column(tab, 3).reversed()
}

fn fail_to_save(tab: BrowserTab) {
  tab.set_storage_full(true)
  tap_name(tab, "Cleo did Bath")
  expect is_warning(tab)
  tab.set_storage_full(false)
}

test "once there's room, a tab saves its later taps beside what another tab saved" {
  first = open_with(bath_house(monday))
  second = open_tab("/")
  fail_to_save(first)
  tap_name(second, "Dev did Bath")
  for name in ["Ada", "Ben", "Ada"] { tap_name(first, "{name} did Bath") }
  expect not is_warning(first) and first.is_visible(lost)

  names: List<Text> = ["Dev", "Ada", "Ben", "Ada"]
  expect who_is_in_log(first) == names
  expect backup_lines(first) == names.map(name => "{name} did Bath")
  for tab in [first, second] {
    tab.reload()
    expect who_is_in_log(tab) == names
  }
}

test "with no other tab, the tap that failed is saved with the next" {
  tab = open_with(bath_house(monday))
  fail_to_save(tab)
  for name in ["Ada", "Ben", "Ada"] { tap_name(tab, "{name} did Bath") }
  expect not is_warning(tab) and not tab.is_visible(lost)
  tab.reload()
  expect who_is_in_log(tab) == ["Cleo", "Ada", "Ben", "Ada"]
}

test "a tab whose save failed shows the household that another has started" {
  first = open_with(bath_house(monday))
  second = open_tab("/")
  fail_to_save(first)
  for step in ["Setup", "Start a new household"] { second.click(step) }
  second.type("Housemate 1", "Fay")
  second.type("Housemate 2", "Gus")
  for step in ["Move in", "Replace"] { second.click(step) }
  expect first.texts(css(".tile b")) == ["Fay", "Gus"]
  expect not is_warning(first) and first.is_visible(lost)
  first.reload()
  expect first.texts(css(".tile b")) == ["Fay", "Gus"] and saved_lines(first).is_empty()
}
