import test_tabs { css, open_tab, role, wait }
import ../kitchen { click_all, move_in, tap_name, to_do }

with test_tabs

test "a first visit shows the example, which gives way to a household of your own" {
  tab = open_tab("/")
  tab.click("Set up your own")
  expect tab.is_disabled("Move in")
  move_in(tab, ["Mo", "", "mo "])
  expect tab.has_text(role(:dialog), "Give each of you a different name.")

  tab.type("Housemate 3", "Noor")
  tab.click("Move in")
  expect tab.count(role(:dialog)) == 0
  tab.reload()
  expect tab.texts(css(".tile b")) == ["Mo", "Noor"]
  expect to_do(tab).has("Wash up") and tab.is_visible("No room is slipping.")
  expect not tab.is_visible("Set up your own")
}

test "an example that has been used isn't erased without asking" {
  tab = open_tab("/")
  tap_name(tab, "Ada did Wash up")
  tab.click("Set up your own")
  move_in(tab, ["Mo"])
  expect tab.has_text(css("dialog.confirm"), "Replace this household?")
}

test "a household can start with no chores" {
  tab = open_tab("/")
  click_all(tab, ["Set up your own", "Start with the usual chores"])
  move_in(tab, ["Mo"])
  expect tab.is_visible("There are no chores yet. Add some under Setup.")
}

test "the example still gives way after it has moved on to another day" {
  tab = open_tab("/")
  tab.click("Set up your own")
  tab.type("Housemate 1", "Mo")
  wait(24h)
  tab.click("Move in")
  expect tab.texts(css(".tile b")) == ["Mo"]
}
