// What the page does when it opens on a save that it can't read.
import test_tabs { BrowserTab, css }
import ./kitchen {
  download_backup, open_saved, open_small_house, reload_with, saved_text, start_household, tap_name,
  to_do,
}

with test_tabs

fn open_damaged() -> BrowserTab { open_saved("damaged") }

test "a save that can't be read is reported, and a tap doesn't put the example in its place" {
  tab = open_damaged()
  expect tab.has_text(css(".alert"), "couldn't be read")
  tab.click("Ada did Wash up")
  expect saved_text(tab) == "damaged"
  expect tab.has_text(css(".alert"), "couldn't be read") and tab.count(css(".thanks")) == 0
}

test "the backup of a save that can't be read is that save, and not the example" {
  tab = open_damaged()
  expect download_backup(tab).text() == "damaged"
}

test "a save that can't be read is only replaced after a yes, and isn't thrown away" {
  tab = open_damaged()
  start_household(tab, ["Mo"])
  expect saved_text(tab) == "damaged"
  tab.click("Replace")
  expect tab.texts(css(".resident b")) == ["Mo"] and tab.count(css(".alert")) == 0
  expect tab.stored(:unsent, "household.unread") == "damaged"
}

test "whatever is tapped, the example is never saved over what can't be read" {
  set_time_limit(120s)
  tab = open_damaged()
  tab.run_random_steps(40)
  expect not saved_text(tab).contains(`"is_example":true`)
}

// This is the small house, as it's saved, with another value for the next line's id.
fn open_with_counter(counter: Int) -> BrowserTab {
  tab = open_small_house()
  text = saved_text(tab).replace(`"next_entry":0`, `"next_entry":` + "{counter}")
  reload_with(tab, text)
  tab
}

test "a save whose line counter is at the largest Int is one that can't be read" {
  tab = open_with_counter(Int.max_value())
  text = saved_text(tab)
  expect text.contains("9223372036854775807")
  tap_name(tab, "Ada did Wash up")
  expect tab.has_text(css(".alert"), "couldn't be read")
  expect tab.is_visible("Nothing can be changed while the saved household can't be read.")
  expect download_backup(tab).text() == text and saved_text(tab) == text
}

test "a save just short of that still opens, and a tap never makes it unreadable" {
  tab = open_with_counter(Int.max_value() - 2)
  for label in ["Ada did Toilet", "Ben did Dishes"] { tap_name(tab, label) }
  expect tab.is_visible("This household's log can't take any more lines.")
  tab.reload()
  expect to_do(tab) == ["Dishes"] and tab.count(css(".alert")) == 0
}
