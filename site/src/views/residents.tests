import test_tabs { BrowserTab, css, open_tab, role, wait }
import ../kitchen { click_all, column, go_to, monday, open_with }
import ../rules/fixtures { ada, bath_house, cleo, dev, small_house, toilet }

with test_tabs

fn open_setup() -> BrowserTab {
  var house = small_house(monday)
  _ = house.record(toilet, [ada], monday - 1)
  tab = open_with(house)
  go_to(tab, "Setup")
  tab
}

test "a newcomer owes nothing for earlier days" {
  tab = open_setup()
  tab.click("Add a housemate")
  expect tab.is_disabled("Save")
  tab.type("Name", "Eve")
  click_all(tab, ["Save", "Today"])
  expect tab.texts(css(".balance")) == ["6 ahead", "2 behind", "2 behind", "2 behind", "Level"]
  expect tab.is_visible("Eve did Dishes")
}

test "a newcomer owes a share from their first day" {
  tab = open_setup()
  tab.click("Add a housemate")
  tab.type("Name", "Eve")
  click_all(tab, ["Save", "Today", "Ada did Toilet"])
  expect tab.texts(css(".balance")) == ["12 ahead", "4 behind", "4 behind", "4 behind", "2 behind"]
}

test "a new name keeps the person's history, and can't be someone else's" {
  tab = open_setup()
  tab.click("Change Ada")
  tab.type("Name", "ben")
  tab.click("Save")
  expect tab.has_text(role(:dialog), "That name is already in use.")
  tab.type("Name", "Adaeze")
  click_all(tab, ["Save", "Log"])
  expect column(tab, 3) == ["Adaeze"]
}

test "someone who moves out stays in the log, and leaves the others' past shares alone" {
  tab = open_setup()
  click_all(tab, ["Change Ada", "Move out", "Yes, moved out", "Log"])
  expect column(tab, 3) == ["Ada"]
  go_to(tab, "Today")
  expect tab.texts(css(".balance")) == ["2 behind", "2 behind", "2 behind"]
  expect not tab.is_visible("Ada did Dishes")
}

test "the last housemate can't move out, and can have her own name in capitals" {
  var house = bath_house(monday)
  for person in [cleo, dev] { house.change_person(person, :move_out(monday - 1)) }
  tab = open_with(house)
  click_all(tab, ["Setup", "Change Ben", "Move out", "Yes, moved out", "Change Ada"])
  expect tab.texts(css("dialog footer button")) == ["Cancel", "Save"]
  tab.type("Name", "ADA")
  tab.click("Save")
  expect tab.count(css("dialog")) == 0 and tab.texts(css(".resident b")) == ["ADA"]
}

test "a question that's left open doesn't move someone out again on a later day" {
  tab = open_setup()
  click_all(tab, ["Change Ada", "Move out"])
  other = open_tab("/")
  click_all(other, ["Setup", "Change Ada", "Move out", "Yes, moved out", "Today"])
  other.click("Ben did Toilet")
  wait(24h)
  tab.click("Yes, moved out")
  expect other.texts(css(".balance")) == ["3 ahead", "5 behind", "5 behind"]
  expect tab.is_visible("The household was changed in another tab. Please try again.")
}
