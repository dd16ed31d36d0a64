// How much old work counts for someone who has had fewer than 28 days at home.
import test_tabs { BrowserTab, css }
import ./kitchen { click_all, february, go_to, monday, open_with }
import ./rules/chores { Chore }
import ./rules/fixtures { ada, bath, bath_house, ben, cleo, dev }
import ./rules/people { Trip }

with test_tabs

// Eve moved in on February 26. The others shared yesterday's Bath, and Ada's old one is given to
// Eve.
fn give_to_eve(old_day: Int, was_away: Bool = false) -> BrowserTab {
  var house = bath_house(monday)
  house.change_chore(Chore { ..house.chore(bath), interval: 1 })
  eve = house.move_in("Eve", february(26))
  if was_away {
    house.change_person(eve, :add_trip(Trip { first: february(27), last: february(27) }))
  }

  _ = house.record(bath, [ada], old_day)
  _ = house.record(bath, [ada, ben, cleo, dev], february(28))
  tab = open_with(house)
  click_all(tab, ["Log", "Change Bath, Ada", "Ada", "Eve", "Save", "Fair share"])
  tab
}

fn offered(tab: BrowserTab) -> List<Text> {
  go_to(tab, "Today")
  tab.texts(css(".offered span"))
}

test "a line from before a newcomer's 28 days moves nothing when it's given to her" {
  tab = give_to_eve(each(monday - 300, february(1)))
  expect tab.texts(css(".figures"))[4] == "0 points of a fair 1"
  expect offered(tab) == ["Eve"]
}

test "the days just before she moved in make up her 28, and she owes nothing for them" {
  tab = give_to_eve(february(2))
  expect tab.texts(css(".figures"))
    == List.filled(4, Text("1.25 points of a fair 2.25")) + ["5 points of a fair 1"]
  expect offered(tab) == ["Ada"]
}

test "a day away takes her 28 one day further back" {
  (day, points) = each((february(1), 5), (february(1) - 1, 0))
  tab = give_to_eve(day, was_away: true)
  expect tab.texts(css(".figures"))[4] == "{points} points of a fair 1"
}
