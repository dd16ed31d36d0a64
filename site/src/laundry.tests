// Follows washes and their foldings across the screens, whatever order they're logged in.
import test_tabs { BrowserTab, css, wait }
import ./kitchen { monday, open_with }
import ./rules/fixtures { ada, cleo, fold, small_house, wash }

with test_tabs

// When each of a chore's cards says that it's due.
fn cards(tab: BrowserTab, chore: Str) -> List<Text> {
  names = tab.texts(css(".job h3"))
  var found = List<Text>()
  for i, due in tab.texts(css(".job .about strong")) {
    if names[i] == chore { found.push(due) }
  }

  found
}

test "a wash that's dated after today brings no folding until its day" {
  var house = small_house(monday)
  _ = house.record(wash, [ada], monday + 2)
  tab = open_with(house)
  expect cards(tab, "Fold") == []
  wait(24h)
  expect cards(tab, "Fold") == []
  wait(24h)
  expect cards(tab, "Fold") == ["Due in 2 days"]
}

test "a folding that's dated after today settles nothing until its day" {
  var house = small_house(monday)
  _ = house.record(wash, [ada], monday)
  _ = house.record(fold, [cleo], monday + 1)
  tab = open_with(house)
  expect cards(tab, "Fold") == ["Due in 2 days"]
  wait(24h)
  expect cards(tab, "Fold") == []
}
