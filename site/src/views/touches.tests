// What a finger logs when the list moves under it. The list moves on 1.2 seconds after a tap.
import test_tabs { BrowserTab, wait }
import ../kitchen { monday, open_touch_screen, saved_lines, tap_spot, to_do, touch_spot }
import ../rules/chores { Chore }
import ../rules/fixtures { bath, bath_house }
import ../rules/household { Household }

with test_tabs

fn four_chores() -> Household {
  var house = bath_house(monday)
  like_bath = copy house.chore(bath)
  house.add_chore(Chore { ..like_bath, name: "Mop", room: :hall, effort: 4 })
  house.add_chore(Chore { ..like_bath, name: "Vacuum", room: :living, effort: 3 })
  house.add_chore(Chore { ..like_bath, name: "Plants", room: :living, effort: 1 })
  house
}

fn open_tablet() -> BrowserTab {
  tab = open_touch_screen(four_chores(), 768, 1024)
  expect to_do(tab) == ["Bath", "Mop", "Vacuum", "Plants"]
  tab
}

test "a finger that's down when the list would move on logs the chore that it landed on" {
  set_time_limit(120s)
  (early, down_for) = each((70ms, 120ms), (500ms, 120ms), (500ms, 550ms))
  tab = open_tablet()
  mop = tab.bounding_box("Ada did Mop")
  tab.tap("Ada did Bath")
  wait(1200ms - early)
  touch_spot(tab, mop)
  wait(down_for)
  tab.finger_up()
  wait(2s)
  expect saved_lines(tab) == ["Ada did Bath", "Ada did Mop"]
  expect to_do(tab) == ["Vacuum", "Plants"]
}

test "a card that has just moved under the finger can't be tapped until it's been seen" {
  set_time_limit(120s)
  tab = open_tablet()
  mop = tab.bounding_box("Ada did Mop")
  tab.tap("Ada did Bath")
  wait(1300ms)
  tap_spot(tab, mop)
  expect saved_lines(tab) == ["Ada did Bath"]
  wait(500ms)
  tap_spot(tab, mop)
  expect saved_lines(tab) == ["Ada did Bath", "Ada did Vacuum"]
}
