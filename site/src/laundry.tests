// Follows washes and their foldings across the screens, whatever order they're logged in.
import test_tabs { BrowserTab, css, wait }
import ./kitchen {
  click_all, due, go_to, log_earlier, monday, open_small_house, open_with, tap_name, to_do,
}
import ./rules/chores { Chore, ChoreId }
import ./rules/fixtures { ada, ben, cleo, fold, four_housemates, small_house, wash }

with test_tabs

fn remove_line(tab: BrowserTab, chore: Str, who: Str) {
  click_all(tab, ["Log", "Remove {chore}, {who}", "Remove"])
  go_to(tab, "Today")
}

test "removing yesterday's wash and logging it again doesn't bring its folding back" {
  var house = small_house(monday)
  _ = house.record(wash, [ada], monday - 1)
  _ = house.record(fold, [cleo], monday)
  tab = open_with(house)
  remove_line(tab, "Wash", "Ada")
  log_earlier(tab, "Wash", "Ben", "Yesterday")
  expect due(tab, "Fold") == []
  tab.reload()
  expect due(tab, "Fold") == []
  go_to(tab, "Fair share")
  expect tab.texts(css(".figures")) == [
    "0 points of a fair 1.25",
    "1 point of a fair 1.25",
    "4 points of a fair 1.25",
    "0 points of a fair 1.25",
  ]
}

test "logging today's wash again brings no folding back, and one more wash brings one" {
  tab = open_small_house()
  for label in ["Ada did Wash", "Cleo did Fold"] { tap_name(tab, label) }
  remove_line(tab, "Wash", "Ada")
  tap_name(tab, "Ben did Wash")
  expect due(tab, "Fold") == []
  tap_name(tab, "Ben did Wash")
  expect due(tab, "Fold") == ["Due in 2 days"]
}

test "the late folding goes first, whichever card is tapped" {
  tab = open_small_house()
  tap_name(tab, "Ada did Wash")
  log_earlier(tab, "Wash", "Ben", "Thu, Feb 25")
  expect due(tab, "Fold") == ["2 days late", "Due in 2 days"]
  expect tab.is_visible("Laundry: Slipping")
  tab.click(css(each(".job.is-slipping", ".job.is-due") + ` [aria-label="Ada did Fold"]`))
  wait(2s)
  expect due(tab, "Fold") == ["Due in 2 days"]
  expect tab.is_visible("Laundry: Due")
}

test "of one day's triggers, the chore that was added first has its folding settled first" {
  var house = four_housemates(monday - 400)
  like_fold = copy small_house(monday).chore(fold)
  for name in ["Wash", "Sheets", "Fold"] { house.add_chore(Chore { ..like_fold, name }) }
  for id in [ChoreId(0), ChoreId(1)] {
    house.change_chore(Chore { ..house.chore(id), leads_to: Set.of([fold]) })
  }

  tab = open_with(house)
  for label in ["Ada did Sheets", "Ada did Wash"] { tap_name(tab, label) }
  expect to_do(tab) == ["Fold", "Fold"]
  expect tab.texts(css(".trigger")) == ["after “Wash”", "after “Sheets”"]
  tap_name(tab, css(".now .job:nth-child({each(1, 2)}) [aria-label='Ben did Fold']"))
  expect tab.texts(css(".trigger")) == ["after “Sheets”"]
}

test "a folding doesn't use up a wash that's moved to a later day" {
  var house = small_house(monday)
  for chore in [wash, fold] { _ = house.record(chore, [ada], monday - 2) }
  tab = open_with(house)
  remove_line(tab, "Wash", "Ada")
  log_earlier(tab, "Wash", "Ada", "Yesterday")
  expect due(tab, "Fold") == ["Due tomorrow"]
}

test "a folding and a skip are matched to the washes afresh as lines are removed and logged again" {
  var house = small_house(monday)
  _ = house.record(wash, [ada], monday - 3)
  _ = house.record(fold, [cleo], monday - 2)
  _ = house.record(wash, [ben], monday - 1)
  _ = house.record(fold, [], monday)
  tab = open_with(house)
  remove_line(tab, "Wash", "Ada")
  expect due(tab, "Fold") == []
  log_earlier(tab, "Wash", "Ada", "Fri, Feb 26")
  expect due(tab, "Fold") == []
  remove_line(tab, "Fold", "Cleo")
  expect due(tab, "Fold") == ["Due tomorrow"]
}

test "a folding can be logged again for its day, though a later one has taken over its wash" {
  var house = small_house(monday)
  _ = house.record(wash, [ada], monday - 3)
  _ = house.record(fold, [cleo], monday - 2)
  _ = house.record(wash, [ben], monday - 1)
  _ = house.record(fold, [ben], monday)
  tab = open_with(house)
  remove_line(tab, "Fold", "Cleo")
  log_earlier(tab, "Fold", "Dev", "Sat, Feb 27")
  expect due(tab, "Fold") == []
}

test "removing the middle of a chain and logging it again doesn't bring its end back" {
  var house = small_house(monday)
  hang = house.add_chore(Chore { ..house.chore(fold), name: "Hang", leads_to: Set.of([fold]) })
  house.change_chore(Chore { ..house.chore(wash), leads_to: Set.of([hang]) })
  for chore in [wash, hang, fold] { _ = house.record(chore, [ada], monday - 1) }
  tab = open_with(house)
  remove_line(tab, "Hang", "Ada")
  expect due(tab, "Hang") == ["Due tomorrow"] and due(tab, "Fold") == []
  log_earlier(tab, "Hang", "Dev", "Yesterday")
  expect due(tab, "Hang") == [] and due(tab, "Fold") == []
}

test "a wash that's dated after today brings no folding until its day" {
  var house = small_house(monday)
  _ = house.record(wash, [ada], monday + 2)
  tab = open_with(house)
  expect due(tab, "Fold") == []
  wait(24h)
  expect due(tab, "Fold") == []
  wait(24h)
  expect due(tab, "Fold") == ["Due in 2 days"]
}

test "a folding that's dated after today settles nothing until its day" {
  var house = small_house(monday)
  _ = house.record(wash, [ada], monday)
  _ = house.record(fold, [cleo], monday + 1)
  tab = open_with(house)
  expect due(tab, "Fold") == ["Due in 2 days"]
  wait(24h)
  expect due(tab, "Fold") == []
}
