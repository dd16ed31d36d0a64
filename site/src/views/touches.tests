// What a finger logs when the list moves under it. The list moves on 1.2 seconds after a tap.
import test_tabs { BrowserTab, css, wait }
import ../kitchen {
  as_saved, monday, open_touch_screen, saved_lines, store, tap_spot, to_do, touch_spot,
}
import ../rules/chores { Chore }
import ../rules/fixtures { ada, bath, bath_house, ben }
import ../rules/household { Household }

with test_tabs

fn four_chores() -> Household {
  var house = bath_house(monday)
  like_bath = copy house.chore(bath)
  house.add_chore(Chore { ..like_bath, name: "Mop", room: :hall, effort: 4 })
  house.add_chore(Chore { ..like_bath, name: "Vacuum", room: :living, effort: 3 })
  house.add_chore(Chore { ..like_bath, name: "Plants", room: :living, effort: 1 })
  house
}

fn open_tablet() -> BrowserTab {
  tab = open_touch_screen(four_chores(), 768, 1024)
  expect to_do(tab) == ["Bath", "Mop", "Vacuum", "Plants"]
  tab
}

test "a finger that's down when the list would move on logs the chore that it landed on" {
  set_time_limit(120s)
  (early, down_for) = each((70ms, 120ms), (500ms, 120ms), (500ms, 550ms))
  tab = open_tablet()
  mop = tab.bounding_box("Ada did Mop")
  tab.tap("Ada did Bath")
  wait(1200ms - early)
  touch_spot(tab, mop)
  wait(down_for)
  tab.finger_up()
  wait(2s)
  expect saved_lines(tab) == ["Ada did Bath", "Ada did Mop"]
  expect to_do(tab) == ["Vacuum", "Plants"]
}

test "a card that has just moved under the finger can't be tapped until it's been seen" {
  set_time_limit(120s)
  tab = open_tablet()
  mop = tab.bounding_box("Ada did Mop")
  tab.tap("Ada did Bath")
  wait(1300ms)
  tap_spot(tab, mop)
  expect saved_lines(tab) == ["Ada did Bath"]
  wait(500ms)
  tap_spot(tab, mop)
  expect saved_lines(tab) == ["Ada did Bath", "Ada did Vacuum"]
}

test "a room that's tapped while the list holds still only filters it when it moves on" {
  set_time_limit(120s)
  tab = open_tablet()
  tab.tap("Ada did Bath")
  wait(600ms)
  tab.tap("Living room: Due")
  wait(400ms)
  expect tab.texts(css(".now h2")) == ["To do"]
  expect to_do(tab) == ["Bath", "Mop", "Vacuum", "Plants"]
  wait(400ms)
  expect tab.texts(css(".now h2")) == ["To do: Living room"] and to_do(tab) == ["Vacuum", "Plants"]
}

// Each of these puts something else under a finger that's down.
type Upset =
  | list_moves_on
  | logged_elsewhere
  | chore_added
  | name_goes
  | household_replaced
  | filter_forgotten
  | tablet_turned

fn begin(tab: BrowserTab, upset: Upset) {
  match upset {
    :list_moves_on => {
      tab.tap("Ada did Bath")
      wait(1150ms)
    }
    :filter_forgotten => {
      tab.tap("Living room: Due")
      wait(2m - 50ms)
    }
    else => {}
  }
}

fn cause(tab: BrowserTab, upset: Upset) {
  var house = four_chores(), edition = ""
  match upset {
    :list_moves_on | :filter_forgotten => return
    :tablet_turned => return tab.resize(1024, 768)
    :logged_elsewhere => _ = house.record(bath, [ben], monday)
    :chore_added =>
      house.add_chore(Chore { ..house.chore(bath), name: "Bins", first_due: monday - 5 })
    :name_goes => house.change_person(ada, :move_out(monday))
    :household_replaced => {
      house.change_person(ben, :rename("Gus"))
      edition = "another"
    }
  }

  store(tab, as_saved(house, edition: edition))
}

test "whatever moves the list, a touch logs what it landed on or nothing" {
  set_time_limit(300s)
  upset = Upset.all[each(0..Upset.all.size)]
  target = each("Ben did Vacuum", "Dev did Plants", "More ways to log Vacuum", css(".later h2"))
  tab = open_tablet()
  begin(tab, upset)
  touch_spot(tab, tab.bounding_box(target))
  cause(tab, upset)
  wait(100ms)
  before = saved_lines(tab)
  tab.finger_up()
  wait(2s)
  expect saved_lines(tab) == before or saved_lines(tab) == before + [target]
  expect tab.texts(css("dialog h2")).all(chore => target == "More ways to log {chore}")
}

test "for 0.3 seconds after the list moves on, just the cards that stayed put can be tapped" {
  set_time_limit(300s)
  (delay, has_been_seen) = each((10ms, false), (280ms, false), (320ms, true))
  chore = each("Bath", "Vacuum", "Plants", "Mop")
  tab = open_tablet()
  was_at = tab.bounding_box("Ben did {chore}")
  tab.tap("Ada did Mop")
  wait(1200ms + delay)
  is_at = tab.bounding_box("Ben did {chore}")
  expect (is_at.y == was_at.y) == (chore == "Bath")

  // It's when the finger lands that counts, and not when it lifts.
  touch_spot(tab, is_at)
  wait(350ms)
  tab.finger_up()
  expect saved_lines(tab).has("Ben did {chore}") == (has_been_seen or is_at.y == was_at.y)
}
