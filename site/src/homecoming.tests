// Who owes a folding when people came and went between it and its wash.
import test_tabs { BrowserTab, css, wait }
import ./kitchen { click_all, february, go_to, monday, open_with, shares, tap_name, to_do }
import ./rules/chores { Chore }
import ./rules/fixtures { ada, ben, cleo, dev, fold, small_house, wash }
import ./rules/household { Household }
import ./rules/people { PersonId, Trip }

with test_tabs

// A wash is worth 3 points and a folding 6. Ada washed on each of these days.
fn house_with(trips: [(PersonId, Int, Int)], washes: [Int]) -> Household {
  var house = small_house(monday)
  house.change_chore(Chore { ..house.chore(wash), effort: 3 })
  house.change_chore(Chore { ..house.chore(fold), effort: 6 })
  for (person, first, last) in trips {
    house.change_person(person, :add_trip(Trip { first, last }))
  }

  for day in washes { _ = house.record(wash, [ada], day) }
  house
}

// Several foldings can be listed, with the same labels.
fn tap_on_folding(tab: BrowserTab, label: Str, card: Int = 0) {
  var places = List<Int>()
  for i, name in to_do(tab) {
    if name == "Fold" { places.push(i + 1) }
  }

  tab.click(css(".now .job:nth-child({places[card]}) [aria-label='{label}']"))
  wait(2s)
}

fn after_bens_week_away() -> BrowserTab {
  tab = open_with(house_with([(ben, february(22), february(28))], [23, 24, 25, 26].map(february)))
  for _ in 0..4 { tap_on_folding(tab, "Cleo did Fold") }
  tab
}

test "Ben owes nothing for the washing from his trip, though it's folded when he's back" {
  tab = after_bens_week_away()
  expect shares(tab) == ["12", "0", "12", "12"]
  tab.reload()
  expect tab.texts(css(".balance")) == ["Level", "Level", "12 ahead", "12 behind"]
  go_to(tab, "Fair share")
  expect tab.texts(css(".figures")) == [
    "12 points of a fair 12",
    "0 points of a fair 0",
    "24 points of a fair 12",
    "0 points of a fair 12",
  ]
}

test "Ben's trip is only removed after a yes, and either answer leaves the form open" {
  tab = after_bens_week_away()
  click_all(tab, ["Trips for Ben", "Remove Feb 22 to Feb 28"])
  expect tab.has_text(css("dialog.confirm"), "Remove Ben's trip, Feb 22 to Feb 28?")
  if each(true, false) { tab.click("Cancel") } else { tab.press("escape") }
  expect tab.count(css("dialog")) == 1 and tab.texts(css(".trip")) == ["Feb 22 to Feb 28"]
  tab.click("Close")
  expect shares(tab) == ["12", "0", "12", "12"]

  click_all(tab, ["Trips for Ben", "Remove Feb 22 to Feb 28", "Remove"])
  expect tab.is_visible("When is Ben away?") and tab.count(css(".trip")) == 0
  tab.click("Close")
  expect shares(tab) == ["9", "9", "9", "9"]
}

// Ben was home for the first wash and not the second, and Dev is away today.
fn open_two_washes() -> BrowserTab {
  trips = [(ben, february(26), february(27)), (dev, monday, monday)]
  open_with(house_with(trips, [25, 26].map(february)))
}

test "a folding is owed for the earliest wash, whichever card is tapped" {
  tab = open_two_washes()
  tap_on_folding(tab, "Ben did Fold", card: each(0, 1))
  expect shares(tab) == ["3.75", "2.75", "3.75", "1.75"]
  tap_name(tab, "Ben did Fold")
  expect shares(tab) == ["6.75", "2.75", "6.75", "1.75"]
}

test "a skip takes its place among the day's foldings, until it's removed" {
  tab = open_two_washes()
  tap_on_folding(tab, "More ways to log Fold")
  tab.click("Skip it this time")
  tap_name(tab, "Ben did Fold")
  expect shares(tab) == ["4.75", "0.75", "4.75", "1.75"]

  click_all(tab, ["Log", "Remove Fold, Skipped", "Remove"])
  expect shares(tab) == ["3.75", "2.75", "3.75", "1.75"]
  expect to_do(tab).count(name => name == "Fold") == 1
}

test "nobody owes a folding if nobody was home on both days, unless it settles nothing" {
  day = february(27)
  trips = [(ada, monday, monday), (ben, day, day), (cleo, day, day), (dev, day, day)]
  tab = open_with(house_with(trips, [day]))
  tap_name(tab, "Ben did Fold")
  expect shares(tab) == ["3", "0", "0", "0"]
  expect tab.texts(css(".balance")) == ["Level", "6 ahead", "Level", "Level"]

  click_all(tab, ["Log", "Remove Wash, Ada", "Remove"])
  expect shares(tab) == ["0", "2", "2", "2"]
}

test "Fair share explains who owes a follow-on" {
  tab = open_two_washes()
  go_to(tab, "Fair share")
  expect tab.screen().contains("is only owed by those who were home on both days")
}
