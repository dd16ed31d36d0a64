import test_tabs { BrowserTab, css }
import ../kitchen { go_to, monday, open_small_house, open_with }
import ../rules/fixtures { ada, ben, cleo, dev, dishes, small_house, toilet }
import ../rules/people { Trip }

with test_tabs

// Dev was away for three days, so his recent days reach back to Cleo's chore, and nobody else's do.
fn open_shares() -> BrowserTab {
  var house = small_house(monday)
  house.change_person(dev, :add_trip(Trip { first: monday - 3, last: monday - 1 }))
  _ = house.record(toilet, [cleo], monday - 28)
  for _ in 0..3 { _ = house.record(dishes, [ada], monday - 1) }
  _ = house.record(toilet, [ada, ben], monday)
  tab = open_with(house)
  go_to(tab, "Fair share")
  tab
}

fn has_style(tab: BrowserTab, selector: Str, style: Str) -> Bool {
  (tab.attribute(css(selector), "style") else "").contains(style)
}

test "each person's effort is set against a share of the days that they were home" {
  tab = open_shares()
  expect tab.texts(css(".figures")) == [
    "10 points of a fair 4",
    "4 points of a fair 4",
    "0 points of a fair 4",
    "0 points of a fair 4",
  ]
  expect tab.texts(css(".balance")) == ["6 ahead", "Level", "4 behind", "4 behind"]
}

test "the bars are drawn to one scale" {
  tab = open_shares()
  expect has_style(tab, ".tint-0 .carried", "width: 100%")
  expect has_style(tab, ".tint-1 .carried", "width: 40%")
  expect has_style(tab, ".tint-0 .share", "left: 40%")
}

test "a share that's more than anyone has carried stays on the scale" {
  var house = small_house(monday)
  _ = house.record(toilet, [ada], monday - 1)
  _ = house.record(dishes, [ben], monday - 1)
  house.change_person(ada, :move_out(monday))
  tab = open_with(house)
  go_to(tab, "Fair share")
  expect has_style(tab, ".tint-1 .carried", "width: 80%")
  expect has_style(tab, ".tint-1 .share", "left: 100%")
}

test "the diary shows each day's points, the days away and the days that no longer count" {
  tab = open_shares()
  expect has_style(tab, `.tint-0 [data-tip="Yesterday: 6 points"] .earned`, "height: 75%")
  expect has_style(tab, `.tint-1 [data-tip="Today: 4 points"] .earned`, "height: 50%")
  expect tab.count(css(".earned")) == 4
  expect tab.count(css(".day.away")) == 3 and tab.count(css(".tint-3 .day.away")) == 3
  expect tab.count(css(".tint-2 .old")) == 14 and tab.count(css(".tint-3 .old")) == 11
}

test "with nothing logged, everyone is level" {
  tab = open_small_house()
  go_to(tab, "Fair share")
  expect tab.texts(css(".figures")) == List.filled(4, Text("0 points of a fair 0"))
}
