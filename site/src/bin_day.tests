// Chores on set days, as the screens show them.
import json
import test_tabs { BrowserTab, css, open_tab, role, wait }
import ./kitchen {
  choose_file, click_all, column, download_backup, due, february, go_to, lead_to, log_earlier,
  monday, open_with, saved_text, shares, tap_name, to_do,
}
import ./rules/agenda { all_jobs }
import ./rules/calendar { Day }
import ./rules/chores { Chore, ChoreId }
import ./rules/fixtures { ada, ben, four_housemates }
import ./rules/household { Household }
import ./rules/people { Trip }
import ./rules/set_days { SetDays, Weekday }
import ./state { Saved }

with test_tabs

const bins_in = ChoreId(0)
const bins_out = ChoreId(1)
const plants = ChoreId(0)
const dishes = ChoreId(1)

const january_4 = monday - 56

fn every_week_on(weekdays: [Weekday]) -> SetDays {
  SetDays { weekdays: Set.of(weekdays), weeks: 1, start: january_4 }
}

fn with_bins_in() -> Household {
  var house = four_housemates(monday - 200)
  house.add_chore(Chore {
    id: bins_in,
    name: "Bins in",
    room: :outside,
    effort: 1,
    interval: 2,
    first_due: january_4,
  })

  house
}

// Ada last put the bins out on this day, and brought them in again.
fn bins_last_done(day: Day) -> Household {
  var house = with_bins_in()
  house.add_chore(Chore {
    id: bins_out,
    name: "Bins out",
    room: :outside,
    effort: 2,
    interval: 7,
    first_due: january_4,
    set_days: every_week_on([2]),
    leads_to: Set.of([bins_in]),
  })

  for chore in [bins_out, bins_in] { _ = house.record(chore, [ada], day) }
  house
}

fn plants_and_dishes() -> Household {
  var house = four_housemates(monday - 200)
  plain = Chore {
    id: dishes,
    name: "Dishes",
    room: :kitchen,
    effort: 3,
    interval: 1,
    first_due: january_4,
  }

  house.add_chore(Chore {
    ..plain,
    name: "Plants",
    room: :living,
    effort: 1,
    interval: 7,
    set_days: every_week_on([4, 1]),
  })

  house.add_chore(plain)
  _ = house.record(plants, [ada], february(25))
  _ = house.record(dishes, [ben], february(26))
  house
}

// The dial only shows whole hundredths, up to the due day, so this goes by what's saved.
fn pressure(tab: BrowserTab, id: ChoreId, today: Day) -> List<Int> {
  saved = json.try_decode<Saved>(saved_text(tab)) else panic("nothing is saved")
  all_jobs(saved.house, today).filter(job => job.chore.id == id).map(job => job.pressure(today))
}

test "bins that go out early, and twice, earn twice and don't move bin day" {
  tab = open_with(bins_last_done(february(23)))
  expect tab.texts(css(".pattern")) == ["Every Tuesday"]
  tap_name(tab, "Ben did Bins out")
  expect due(tab, "Bins out") == ["Due in 8 days"] and pressure(tab, bins_out, monday) == [0]
  tap_name(tab, "Ben did Bins out")
  expect tab.is_visible("Bins out: 2 points to Ben. Now due Tue, Mar 9.")
  expect due(tab, "Bins out") == ["Due in 8 days"] and to_do(tab) == ["Bins in", "Bins in"]
  go_to(tab, "Fair share")
  expect tab.texts(css(".figures"))[1].starts_with("4 points of")

  go_to(tab, "Log")
  for _ in 0..2 {
    tab.click(css("tbody tr:first-child [aria-label='Remove Bins out, Ben']"))
    tab.click("Remove")
  }

  go_to(tab, "Today")
  expect due(tab, "Bins out") == ["Due tomorrow"] and to_do(tab) == []
}

test "Sunday's bins count for Tuesday, and Saturday's don't" {
  (day, wanted) = each(("Yesterday", "Due in 8 days"), ("Sat, Feb 27", "Due tomorrow"))
  tab = open_with(bins_last_done(february(23)))
  log_earlier(tab, "Bins out", "Ada", day)
  expect due(tab, "Bins out") == [wanted] and to_do(tab) == ["Bins in"]
}

test "bins that were missed twice are listed once, and one line settles both" {
  house = bins_last_done(february(9))
  expect all_jobs(house, february(23)).map(job => job.condition(february(23))) == [:slipping]
  tab = open_with(house)
  expect due(tab, "Bins out") == ["13 days late"] and tab.is_visible("Outside: Neglected")
  if each(true, false) {
    log_earlier(tab, "Bins out", "Ada", "Fri, Feb 26")
    expect due(tab, "Bins out") == ["Due tomorrow"]
  } else {
    click_all(tab, ["More ways to log Bins out", "Skip it this time"])
    expect due(tab, "Bins out") == ["Due in 8 days"] and due(tab, "Bins in") == []
    expect tab.is_visible("Bins out: skipped. Now due Tue, Mar 9.")
  }
}

test "the plants come first on their set days, and not in between" {
  set_time_limit(120s)
  tab = open_with(plants_and_dishes())
  expect to_do(tab) == ["Plants", "Dishes"]
  expect tab.texts(css(".now strong")) == ["Due today", "2 days late"]
  expect tab.texts(css(".offered span")) == ["Cleo", "Dev"]
  expect tab.texts(css(".pattern")) == ["Every Monday and Thursday"]
  wait(24h)
  expect to_do(tab) == ["Dishes", "Plants"]
  wait(48h)
  expect to_do(tab) == ["Plants", "Dishes"] and due(tab, "Plants") == ["3 days late"]
  expect pressure(tab, plants, monday + 3) == [1750]
}

test "a line of the plants counts for the nearer set day, once its own day has come" {
  (ahead, wanted) = each((-2, 0), (-1, 3), (0, 3), (1, 3), (2, 7))
  var house = plants_and_dishes()
  _ = house.record(plants, [ada], monday + ahead)
  for today in monday..=monday + 2 {
    dues = all_jobs(house, today).filter(job => job.chore.id == plants).map(job => job.due - monday)
    expect dues == [if today < monday + ahead { 0 } else { wanted }]
  }
}

test "late bins are owed by those who are home when they go out" {
  var house = bins_last_done(january_4 + 22)
  house.change_person(ben, :add_trip(Trip { first: monday, last: monday }))
  tab = open_with(house)
  expect shares(tab) == ["0", "0", "0", "0"]
  tap_name(tab, "Cleo did Bins out")
  expect due(tab, "Bins out") == ["Due in 8 days"]
  expect shares(tab)[1] == "0" and shares(tab).sorted() == ["0", "0.66", "0.67", "0.67"]
  go_to(tab, "Fair share")
  expect tab.texts(css(".figures"))[2].starts_with("2 points of")
}

test "Setup names the set days, unless the chore is a follow-on" {
  var house = plants_and_dishes()
  is_linked = each(false, true)
  if is_linked {
    house.change_chore(Chore { ..house.chore(dishes), leads_to: Set.of([plants]) })
  }

  tab = open_with(house)
  go_to(tab, "Setup")
  wanted = if is_linked { "Within 7 days of “Dishes”" } else { "Every Monday and Thursday" }
  expect column(tab, 3) == ["Every day", wanted]
}

test "a skip is only allowed for a day that would move the due day" {
  tab = open_with(bins_last_done(february(23)))
  why = "It can't be skipped for that day, since it would be due just the same."
  tab.click("More ways to log Bins out")
  tab.type("When", "Sat, Feb 27")
  expect tab.is_disabled("Skip it this time") and tab.is_visible(why)
  tab.type("When", "Yesterday")
  expect not tab.is_visible(why)
  tab.click("Skip it this time")
  expect due(tab, "Bins out") == ["Due in 8 days"]
}

test "a form that's left open allows no skip once another tab has put the bins out" {
  tab = open_with(bins_last_done(february(23)))
  tab.click("More ways to log Bins out")
  expect tab.is_enabled("Skip it this time")
  tap_name(open_tab("/"), "Ben did Bins out")
  expect tab.is_disabled("Skip it this time")
}

test "the message names the due day even if that's today" {
  tab = open_with(plants_and_dishes())
  log_earlier(tab, "Plants", "Ada", "Sat, Feb 27")
  expect tab.is_visible("Plants: 1 point to Ada. Now due Mon, Mar 1.")
}

test "a follow-on's set days stop no skip, and aren't in its message" {
  var house = plants_and_dishes()
  house.change_chore(Chore { ..house.chore(dishes), leads_to: Set.of([plants]) })
  for chore in [plants, dishes, dishes] { _ = house.record(chore, [ada], monday) }
  tab = open_with(house)
  click_all(tab, ["More ways to log Plants", "Skip it this time"])
  expect tab.is_visible("Plants: skipped") and due(tab, "Plants") == []
}

fn preview(tab: BrowserTab) -> Text { tab.texts(css(".preview"))[0] }

test "new bins are due on Tuesday, and a late day doesn't shift that, even in a backup" {
  set_time_limit(120s)
  tab = open_with(with_bins_in())
  click_all(tab, ["Setup", "Add a chore"])
  for (field, typed) in [
    ("Name", "Bins out"), ("Effort in points", "2"), ("How often", "Set days"),
  ] {
    tab.type(field, typed)
  }

  tab.click("Tuesday")
  expect preview(tab) == "Next: Tue, Mar 2 · Tue, Mar 9 · Tue, Mar 16"
  lead_to(tab, "Bins in")
  tab.click("Save")
  expect column(tab, 3).has("Every Tuesday")
  go_to(tab, "Today")
  expect due(tab, "Bins out") == ["Due tomorrow"] and pressure(tab, bins_out, monday) == [857]

  wait(72h)
  expect due(tab, "Bins out") == ["2 days late"]
  tap_name(tab, "Ada did Bins out")
  expect tab.is_visible("Bins out: 2 points to Ada. Now due Tue, Mar 9.")
  expect due(tab, "Bins out") == ["Due in 5 days"]
  tab.reload()
  expect due(tab, "Bins out") == ["Due in 5 days"]

  backup = download_backup(tab)
  phone = open_tab("/", browser: "phone")
  choose_file(phone, backup.body)
  go_to(phone, "Today")
  expect due(phone, "Bins out") == ["Due in 5 days"]
}

test "recycling every other week is counted from its first set day, and keeps 7 days between" {
  tab = open_with(four_housemates(monday - 200))
  click_all(tab, ["Setup", "Add a chore"])
  for (field, typed) in [("Name", "Recycling"), ("Days between", ""), ("How often", "Set days")] {
    tab.type(field, typed)
  }

  click_all(tab, ["Friday", "Monday"])
  tab.type("Weeks between", "2")
  expect preview(tab) == "Next: Mon, Mar 1 · Fri, Mar 5 · Mon, Mar 15"
  tab.type("Starting", "2027-03-06")
  expect preview(tab) == "Next: Mon, Mar 8 · Fri, Mar 12 · Mon, Mar 22"
  tab.type("Starting", "2027-03-03")
  expect preview(tab) == "Next: Fri, Mar 5 · Mon, Mar 15 · Fri, Mar 19"
  tab.click("Save")
  expect column(tab, 3) == ["Every 2 weeks on Monday and Friday"]

  go_to(tab, "Today")
  expect due(tab, "Recycling") == ["Due in 4 days"] and pressure(tab, ChoreId(0), monday) == [0]
  tap_name(tab, "Ada did Recycling")
  expect tab.is_visible("Recycling: 3 points to Ada. Now due Fri, Mar 5.")
  click_all(tab, ["Setup", "Change Recycling"])
  tab.type("How often", "Days between")
  expect tab.value("Days between") == "7"
}

test "late bins stay late until their set days change, and can go back to days between" {
  tab = open_with(bins_last_done(february(9)))
  click_all(tab, ["Setup", "Change Bins out"])
  expect preview(tab) == "Next: Tue, Mar 2 · Tue, Mar 9 · Tue, Mar 16"
  tab.type("Effort in points", "3")
  click_all(tab, ["Save", "Today"])
  expect tab.texts(css(".now .about")) == ["Bins out 13 days late · 3 points Every Tuesday"]

  click_all(tab, ["Setup", "Change Bins out", "Tuesday", "Friday"])
  tab.type("Starting", "2027-03-01")
  click_all(tab, ["Save", "Today"])
  expect due(tab, "Bins out") == ["Due in 4 days"]

  click_all(tab, ["Setup", "Change Bins out"])
  tab.type("How often", "Days between")
  expect tab.value("Days between") == "7"
  click_all(tab, ["Save", "Today"])
  expect tab.texts(css(".now .about")) == ["Bins out 13 days late · 3 points"]
}

test "set days that are out of range are refused with a reason, and change nothing" {
  set_time_limit(120s)
  bad_weeks = "Set days repeat every 1 to 4 weeks."
  bad_start = "New or changed set days must start from today to 365 days ahead."
  (has_weekday, weeks, start, reason) = each(
    (false, "1", "2027-03-01", "Choose at least one weekday."),
    (true, "0", "2027-03-01", bad_weeks),
    (true, "5", "2027-03-01", bad_weeks),
    (true, "", "2027-03-01", bad_weeks),
    (true, "1", "2027-02-28", bad_start),
    (true, "1", "2028-03-01", bad_start),
    (true, "1", "9999-12-31", bad_start),
    (true, "1", "", bad_start),
    (true, "2", "2027-01-04", bad_start),
  )
  tab = open_with(bins_last_done(february(9)))
  before = saved_text(tab)
  click_all(tab, ["Setup", "Change Bins out"])
  if not has_weekday { tab.click("Tuesday") }
  tab.type("Weeks between", weeks)
  tab.type("Starting", start)
  tab.click("Save")
  expect tab.texts(css("dialog .alert")) == [reason] and saved_text(tab) == before
}

test "set days can start 365 days ahead" {
  tab = open_with(bins_last_done(february(9)))
  click_all(tab, ["Setup", "Change Bins out"])
  tab.type("Starting", "2028-02-29")
  click_all(tab, ["Save", "Today"])
  expect due(tab, "Bins out") == ["Due in 365 days"]
}

test "a weekday that's unticked and ticked again is no change" {
  tab = open_with(plants_and_dishes())
  click_all(tab, ["Setup", "Change Plants", "Thursday", "Thursday", "Save"])
  expect tab.count(css("dialog")) == 0
}

test "a follow-on keeps its set days, which apply again once nothing is waiting" {
  tab = open_with(plants_and_dishes())
  click_all(tab, ["Setup", "Change Dishes"])
  lead_to(tab, "Plants")
  click_all(tab, ["Save", "Change Plants"])
  expect tab.count(css(".weekdays")) == 0 and not tab.has_text(role(:dialog), "How often")
  tab.click("Save")
  expect column(tab, 3) == ["Every day", "Within 7 days of “Dishes”"]
  go_to(tab, "Today")
  expect due(tab, "Plants") == []
  tap_name(tab, "Ada did Dishes")
  expect due(tab, "Plants") == ["Due in 7 days"]

  click_all(tab, ["Setup", "Change Dishes", css(".chip-remove"), "Save", "Today"])
  expect due(tab, "Plants") == ["Due in 7 days"] and tab.count(css(".pattern")) == 0
  tap_name(tab, "Ada did Plants")
  expect tab.is_visible("Plants: 1 point to Ada. Now due Thu, Mar 4.")
  expect due(tab, "Plants") == ["Due in 3 days"]
  go_to(tab, "Setup")
  expect column(tab, 3) == ["Every day", "Every Monday and Thursday"]
}

test "a form that's left open doesn't undo another tab's set days" {
  tab = open_with(plants_and_dishes())
  other = open_tab("/")
  for one in [tab, other] { click_all(one, ["Setup", "Change Dishes"]) }
  other.type("How often", "Set days")
  click_all(other, ["Sunday", "Save"])
  tab.click("Save")
  expect tab.is_visible("The household was changed in another tab. Please try again.")
  expect column(tab, 3)[0] == "Every Sunday"
}
