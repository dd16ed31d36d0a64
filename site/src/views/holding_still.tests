// No card moves on the screen for the 1.2 seconds that the list holds still after a tap.
import test_tabs { BoundingBox, BrowserTab, css, wait }
import ../kitchen {
  as_saved, monday, open_touch_screen, saved_lines, store, tap_name, tap_spot, to_do,
}
import ../rules/chores { Chore, ChoreId }
import ../rules/fixtures { bath, bath_house, ben, cleo }
import ../rules/household { Household }

with test_tabs

// One more Bath by Cleo makes a rut.
fn nearly_a_rut() -> Household {
  var house = bath_house(monday)
  house.add_chore(Chore { ..house.chore(bath), name: "Mop", room: :hall, first_due: monday - 5 })
  for days_ago in [30, 20, 10] { _ = house.record(bath, [cleo], monday - days_ago) }
  house
}

fn scroll_to_show(tab: BrowserTab, target: Str, height: Int) {
  box = tab.bounding_box(target)
  below = box.y + box.height - F64(height)
  if below > 0.0 { tab.scroll_by(css("html"), 0.0, below) }
}

fn card_boxes(tab: BrowserTab) -> List<BoundingBox> {
  tab.bounding_boxes(css(".job, .job .answer"))
}

test "a notice waits for the list to move on, so tapping one spot twice logs one chore" {
  set_time_limit(120s)
  (width, height) = each((600, 960), (712, 1138), (390, 844))
  tab = open_touch_screen(nearly_a_rut(), width, height)
  expect to_do(tab) == ["Mop", "Bath"]
  scroll_to_show(tab, css(".job", showing: "Bath"), height)
  before = card_boxes(tab)
  spot = tab.bounding_box("Cleo did Bath")
  tap_spot(tab, spot)
  wait(800ms)
  expect card_boxes(tab) == before
  tap_spot(tab, spot)
  wait(2s)
  expect saved_lines(tab) == List.filled(4, Text("Cleo did Bath"))
  expect tab.has_text(css(".rut"), "Cleo keeps getting the bathroom")
}

// Cleo's Bath here also changes the caption under the house, the tiles, and the hint on Toilet.
fn slipping_house() -> Household {
  var house = nearly_a_rut()
  late = Chore { ..house.chore(bath), first_due: monday - 3 }
  house.change_chore(Chore { ..late, interval: 8 })
  house.add_chore(Chore { ..late, name: "Toilet", first_due: monday })
  house.add_chore(Chore { ..late, name: "Wipe down the cupboards and the fridge", room: :kitchen })
  house.add_chore(Chore { ..late, name: "Weeds", room: :outside, first_due: monday + 1 })
  for _ in 0..9 {
    for doer in house.people.map(it => it.id).filter(id => id != cleo) {
      _ = house.record(ChoreId(1), [doer], monday - 15)
    }
  }

  house
}

// What else can happen to the screen while the list holds still.
type Meanwhile =
  | nothing
  | save_fails
  | warning_goes
  | all_done_elsewhere
  | people_move_in
  | midnight
  | filter_forgotten
  | filter_chosen

fn prepare(tab: BrowserTab, meanwhile: Meanwhile) {
  match meanwhile {
    :save_fails => tab.set_storage_full(true)
    :warning_goes => {
      tab.set_storage_full(true)
      tap_name(tab, "Ada did Mop")
      tab.set_storage_full(false)
      tab.click("Dismiss")  // Its Undo would be in the way.
    }
    :midnight => {
      // This stops between midnight and the page's next look at the clock.
      wait(30s)
      tab.reload()
      wait(15h - 20s)
    }
    :filter_forgotten => {
      tab.tap("Bathroom: Slipping")
      wait(2m - 600ms)
    }
    else => {}
  }
}

fn cause(tab: BrowserTab, meanwhile: Meanwhile) {
  var house = slipping_house()
  match meanwhile {
    :all_done_elsewhere => {
      for chore in house.active_chores() { _ = house.record(chore.id, [ben], monday) }
      store(tab, as_saved(house))
    }
    :people_move_in => {
      for name in ["Alexandra", "Mohammed", "Charlotte"] { house.move_in(name, monday) }
      store(tab, as_saved(house))
    }
    :midnight => {
      tab.hide()
      tab.show()
    }
    :filter_chosen => tab.fire_event(css(".at-hall"), "click")
    else => {}
  }
}

test "whatever changes while the list holds still, no card moves at any size" {
  set_time_limit(120s)
  meanwhile = Meanwhile.all[each(0..Meanwhile.all.size)]
  (width, height) = each((390, 844), (600, 960), (712, 1138), (1024, 768))
  tab = open_touch_screen(slipping_house(), width, height)
  prepare(tab, meanwhile)
  scroll_to_show(tab, css(".job", showing: "Bath"), height)
  before = card_boxes(tab)
  tap_spot(tab, tab.bounding_box("Cleo did Bath"))
  expect tab.texts(css(".thanks")) == ["Thanks, Cleo!"] and card_boxes(tab) == before
  wait(400ms)
  cause(tab, meanwhile)
  wait(750ms)
  expect card_boxes(tab) == before
  wait(100ms)
  expect card_boxes(tab) != before
}

test "a card that a notice has just pushed down can't be tapped until it's been seen" {
  set_time_limit(120s)
  tab = open_touch_screen(nearly_a_rut(), 600, 1600)
  was_at = tab.bounding_box("Ben did Mop")
  tab.tap("Cleo did Bath")
  wait(1300ms)
  is_at = tab.bounding_box("Ben did Mop")
  expect is_at.y > was_at.y
  for is_logged in [false, true] {
    tap_spot(tab, is_at)
    expect saved_lines(tab).has("Ben did Mop") == is_logged
    wait(500ms)
  }
}
