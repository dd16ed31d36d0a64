import test_tabs { BrowserTab, css }
import ../kitchen { click_all, column, february, go_to, log_earlier, monday, open_with, tap_name }
import ../rules/chores { Chore, ChoreId }
import ../rules/fixtures { ada, bath, bath_house, ben, cleo, dev, dishes, small_house, toilet }
import ../rules/household { Household }
import ../rules/people { PersonId }

with test_tabs

fn with_cleo_in_a_rut() -> Household {
  var house = small_house(monday)
  for days_ago in [43, 40, 42, 41] { _ = house.record(toilet, [cleo], monday - days_ago) }
  house
}

test "a rut is pointed out until others have taken two turns" {
  var house = with_cleo_in_a_rut()
  _ = house.record(dishes, [ada], monday - 1)
  tab = open_with(house)
  expect tab.texts(css(".rut"))
    == ["Cleo keeps getting the bathroom: 4 of the last 4 turns. Ben could take the next."]
  expect tab.count(css(".swap")) == 0

  log_earlier(tab, "Toilet", "Dev", "Yesterday")
  tap_name(tab, "Ben did Toilet")
  expect tab.count(css(".rut")) == 0
}

test "if the points give someone their rut's room again, the job suggests a swap" {
  var house = with_cleo_in_a_rut()
  for person in [ada, ada, ben, ben, dev] { _ = house.record(dishes, [person], monday - 1) }
  tab = open_with(house)
  expect tab.texts(css(".offered span")) == ["Cleo", "Dev"]
  expect tab.texts(css(".swap")) == ["Cleo again? Dev could swap."]
}

test "when all are level, a room goes to someone who isn't in a rut there" {
  var house = small_house(monday)
  for days_ago in 40..44 { _ = house.record(toilet, [ada], monday - days_ago) }
  tab = open_with(house)
  expect tab.texts(css(".offered span")) == ["Ben", "Ada"]
}

test "each room lists its turns in order" {
  var house = with_cleo_in_a_rut()
  _ = house.record(toilet, [ada, ben], monday)
  tab = open_with(house)
  go_to(tab, "Fair share")
  expect tab.texts(css(".turns-bathroom .face")) == ["C", "C", "C", "C", "A", "B"]
  expect tab.texts(css(".turns-bathroom small"))
    == ["Jan 17", "Jan 18", "Jan 19", "Jan 20", "Mar 1"]
  expect tab.has_text(css(".turns-bathroom .rut"), "4 of the last 5 turns")
  expect tab.has_text(css(".turns-kitchen"), "Nobody has had a turn yet.")
}

test "a chore that's moved to another room takes its turns and its rut along, and no points move" {
  var house = bath_house(monday)
  for day in [8, 15, 22, 28] { _ = house.record(bath, [cleo], february(day)) }
  tab = open_with(house)
  click_all(tab, ["Setup", "Change Bath"])
  tab.type("Where", "Hall")
  click_all(tab, ["Save", "Today"])
  expect tab.texts(css(".rut"))
    == ["Cleo keeps getting the hall: 4 of the last 4 turns. Ada could take the next."]
  expect tab.texts(css(".balance"))[2] == "15 ahead"

  go_to(tab, "Fair share")
  expect tab.texts(css(".turns-hall small")) == ["Feb 8", "Feb 15", "Feb 22", "Feb 28"]
  expect tab.texts(css(".turns-bathroom p")) == ["Nobody has had a turn yet."]
  go_to(tab, "Log")
  expect column(tab, 4) == ["Hall", "Hall", "Hall", "Hall"]
}

const towels = ChoreId(4)

// The bathroom also has Towels. Cleo did Toilet every fourth day from February 6 to 26, and Ada
// shared the first few.
fn with_six_toilets(shared: Int = 0) -> Household {
  var house = small_house(monday)
  house.add_chore(Chore { ..house.chore(toilet), name: "Towels", effort: 2 })
  for i, day in [6, 10, 14, 18, 22, 26] {
    doers: List<PersonId> = if i < shared { [ada, cleo] } else { [cleo] }
    _ = house.record(toilet, doers, february(day))
  }

  house
}

fn retire(tab: BrowserTab, chore: Str) {
  click_all(tab, ["Setup", "Change {chore}", "Retire it", "Retire", "Today"])
}

test "a rut lasts until its room's last chore is retired, and the room still shows its turns" {
  notice = "Cleo keeps getting the bathroom: 6 of the last 6 turns. Ada could take the next."
  tab = open_with(with_six_toilets())
  expect tab.texts(css(".rut")) == [notice]
  retire(tab, "Toilet")
  expect tab.texts(css(".rut")) == [notice]
  retire(tab, "Towels")
  expect tab.count(css(".rut")) == 0
  go_to(tab, "Fair share")
  expect tab.count(css(".rut")) == 0
  expect tab.texts(css(".turns-bathroom small"))
    == ["Feb 6", "Feb 10", "Feb 14", "Feb 18", "Feb 22", "Feb 26"]
}

fn with_towels_too(shared: Int = 0) -> Household {
  var house = with_six_toilets(shared: shared)
  for day in [16, 24] { _ = house.record(towels, [ada], february(day)) }
  house
}

test "a small job doesn't hide a rut at one chore, and nor does a little help" {
  notice = "Cleo keeps getting “Toilet”: 6 of the last 6 turns. Ben could take the next."
  tab = open_with(with_towels_too(shared: each(0, 2)))
  expect tab.texts(css(".rut")) == [notice]
  go_to(tab, "Fair share")
  expect tab.texts(css(".rut")) == [notice] and tab.texts(css(".turns-bathroom .rut")) == [notice]
}

test "a chore has no rut if three of its turns were shared, or if it has had only five" {
  expect open_with(with_towels_too(shared: 3)).count(css(".rut")) == 0

  var house = with_towels_too()
  house.remove_entry(copy house.log[0])
  expect open_with(house).count(css(".rut")) == 0
}

test "a chore's rut ends as soon as someone else does it" {
  tab = open_with(with_towels_too())
  tap_name(tab, "Ben did Toilet")
  expect tab.count(css(".rut")) == 0
}

test "a chore's rut settles no tie and suggests no swap, even beside its room's" {
  var house = small_house(monday)
  house.add_chore(Chore { ..house.chore(toilet), name: "Towels", effort: 2, first_due: monday + 1 })
  for days_ago in 60..66 { _ = house.record(toilet, [ada], monday - days_ago) }
  for (person, days_ago) in [(ben, 50), (dev, 51)] {
    _ = house.record(towels, [person], monday - days_ago)
  }

  tab = open_with(house)
  expect tab.texts(css(".rut b")) == ["Ada keeps getting “Toilet”:"]
  expect tab.texts(css(".offered span")) == ["Ada", "Ben", "Cleo"]
  expect tab.count(css(".swap")) == 0

  for days_ago in 40..46 { _ = house.record(towels, [ben], monday - days_ago) }
  both = open_with(house)
  expect both.texts(css(".rut b"))
    == ["Ben keeps getting the bathroom:", "Ada keeps getting “Toilet”:"]
  expect both.texts(css(".offered span")) == ["Ada", "Cleo", "Ben"]
  expect both.count(css(".swap")) == 0
}
