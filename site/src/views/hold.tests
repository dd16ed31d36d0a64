// No card moves on the screen for the 1.2 seconds that the list holds still after a tap.
import test_tabs { BoundingBox, BrowserTab, css, wait }
import ../kitchen { monday, open_touch_screen, saved_lines, tap_spot, to_do }
import ../rules/chores { Chore }
import ../rules/fixtures { bath, bath_house, cleo }
import ../rules/household { Household }

with test_tabs

// One more Bath by Cleo makes a rut.
fn nearly_a_rut() -> Household {
  var house = bath_house(monday)
  house.add_chore(Chore { ..house.chore(bath), name: "Mop", room: :hall, first_due: monday - 5 })
  for days_ago in [30, 20, 10] { _ = house.record(bath, [cleo], monday - days_ago) }
  house
}

fn scroll_to_show(tab: BrowserTab, target: Str, height: Int) {
  box = tab.bounding_box(target)
  below = box.y + box.height - F64(height)
  if below > 0.0 { tab.scroll_by(css("html"), 0.0, below) }
}

fn cards(tab: BrowserTab) -> List<BoundingBox> { tab.bounding_boxes(css(".job, .job .answer")) }

test "a notice waits for the list to move on, so tapping one spot twice logs one chore" {
  set_time_limit(120s)
  (width, height) = each((600, 960), (712, 1138), (390, 844))
  tab = open_touch_screen(nearly_a_rut(), width, height)
  expect to_do(tab) == ["Mop", "Bath"]
  scroll_to_show(tab, css(".job", showing: "Bath"), height)
  before = cards(tab)
  spot = tab.bounding_box("Cleo did Bath")
  tap_spot(tab, spot)
  wait(800ms)
  expect cards(tab) == before
  tap_spot(tab, spot)
  wait(2s)
  expect saved_lines(tab) == List.filled(4, Text("Cleo did Bath"))
  expect tab.has_text(css(".rut"), "Cleo keeps getting the bathroom")
}
