import test_tabs { BrowserTab, css, role }
import ../kitchen { click_all, monday, open_small_house, open_with, shares, tap_name }
import ../rules/fixtures { ada, bath, bath_house, ben, cleo, small_house, toilet }

with test_tabs

fn add_trip(tab: BrowserTab, name: Str, first: Str, last: Str) {
  tab.click("Trips for {name}")
  tab.type("First day away", first)
  tab.type("Last day away", last)
  tab.click("Add trip")
}

test "a trip that's added afterward clears the debt for its days, until it's removed" {
  tab = open_small_house()
  tap_name(tab, "Ada did Toilet")
  add_trip(tab, "Ben", "2027-02-27", "2027-03-04")
  expect tab.texts(css(".balance")) == ["5 ahead", "Level", "3 behind", "3 behind"]
  expect tab.texts(css(".next"))[1..3] == ["Away through Mar 4", "Next: Dishes"]

  tab.click("Trips for Ben")
  click_all(tab, ["Remove Feb 27 to Mar 4", "Remove", "Close"])
  expect tab.texts(css(".balance")) == ["6 ahead", "2 behind", "2 behind", "2 behind"]
}

test "coming back early keeps the days that were spent away" {
  tab = open_small_house()
  add_trip(tab, "Ada", "2027-02-27", "2028-03-04")
  expect tab.texts(css(".next"))[0] == "Away through Mar 4, 2028"
  tab.click("Trips for Ada")
  tab.click("I'm back")
  expect tab.count(css("dialog.confirm")) == 0
  expect tab.texts(css(".trip")) == ["Feb 27 to Feb 28"]
  tab.click("Close")
  expect tab.texts(css(".next"))[0] == "Next: Toilet"
}

test "coming back on a trip's first day removes the whole trip, without a question" {
  var house = bath_house(monday)
  house.change_person(ben, :add_trip(Trip { first: monday, last: monday + 4 }))
  _ = house.record(bath, [ada], monday)
  tab = open_with(house)
  expect shares(tab)[1] == "0"
  click_all(tab, ["Trips for Ben", "I'm back"])
  expect tab.count(css("dialog.confirm")) == 0
  expect tab.is_visible("When is Ben away?") and tab.count(css(".trip")) == 0
  tab.click("Close")
  expect shares(tab) == ["1.25", "1.25", "1.25", "1.25"]
}

test "a trip needs both of its days, in order" {
  tab = open_small_house()
  tab.click("Trips for Ada")
  tab.click("Add trip")
  expect tab.has_text(role(:dialog), "Choose both the first day and the last.")
  tab.type("Last day away", "2027-02-28")
  tab.click("Add trip")
  expect tab.has_text(role(:dialog), "The last day can't come before the first.")
  expect tab.count(css(".trip")) == 0
}

test "with everyone away nothing is offered, and nobody owes what's done" {
  tab = open_small_house()
  for name in ["Ada", "Ben", "Cleo", "Dev"] { add_trip(tab, name, "2027-03-01", "2027-03-01") }
  expect tab.count(css(".offered")) == 0
  tap_name(tab, "Ada did Toilet")
  expect tab.texts(css(".balance")) == ["8 ahead", "Level", "Level", "Level"]
}

test "removing a trip that was added by mistake leaves the real one" {
  tab = open_small_house()
  tap_name(tab, "Ada did Toilet")
  add_trip(tab, "Ben", "2027-02-27", "2027-03-04")
  add_trip(tab, "Ben", "2027-03-05", "2027-03-08")
  expect tab.texts(css(".next"))[1] == "Away through Mar 8"

  tab.click("Trips for Ben")
  tab.click(css(`[aria-label^="Remove"][aria-label$="Mar 8"]`))
  click_all(tab, ["Remove", "Close"])
  expect tab.texts(css(".balance"))[1] == "Level"
  expect tab.texts(css(".next"))[1] == "Away through Mar 4"
}

test "coming back early keeps a trip that was to follow straight on" {
  tab = open_small_house()
  add_trip(tab, "Ben", "2027-02-27", "2027-03-04")
  add_trip(tab, "Ben", "2027-02-27", "2027-03-02")
  add_trip(tab, "Ben", "2027-03-05", "2027-03-08")
  click_all(tab, ["Trips for Ben", "I'm back"])
  expect tab.texts(css(".trip")) == ["Feb 27 to Feb 28", "Mar 5 to Mar 8"]
}

test "a mistaken trip can be removed while it still adds to someone else's share" {
  var house = small_house(monday)
  _ = house.record(toilet, [cleo], monday - 40)
  house.change_person(ada, :add_trip(Trip { first: monday - 40, last: monday - 40 }))
  house.change_person(ben, :add_trip(Trip { first: monday - 20, last: monday - 1 }))
  tab = open_with(house)
  expect tab.texts(css(".balance"))[1] == "3 behind"

  click_all(tab, ["Trips for Ada", "Show earlier trips", "Remove Jan 20", "Remove", "Close"])

  expect tab.texts(css(".balance"))[1] == "2 behind"
}

test "every trip can be reached, however far off it is" {
  var house = small_house(monday)
  days = [-4000, -101, -100, -60, -31, -30, -29, -28, -1, 0, 1, 4000].map(offset => monday + offset)
  for day in days {
    house.change_person(ada, :add_trip(Trip { first: day, last: day }))
  }

  tab = open_with(house)
  click_all(tab, ["Trips for Ada", "Show earlier trips"])
  expect tab.texts(css(".trip")).size == days.size
}
