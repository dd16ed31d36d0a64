import ./chores { ChoreId, Effort }
import ./people { Trip }

const ada = Person { id: PersonId(0), name: "Ada", moved_in: 0 }
const ben = Person { id: PersonId(1), name: "Ben", moved_in: 0 }

const cleo = Person {
  id: PersonId(2),
  name: "Cleo",
  moved_in: 0,
  trips: [Trip { first: 50, last: 89 }],
}

fn done(day: Day, effort: Effort, doer: Person) -> Entry {
  Entry { id: day, chore: ChoreId(0), day, doers: [doer.id], effort }
}

fn figures(log: [Entry], person: Person, today: Day) -> (Int, Int) {
  found = standing([ada, ben, cleo], log, person, today)
  (found.carried, found.share)
}

test "a chore is owed by those who were home that day" {
  log = [done(49, 6, ada), done(50, 5, ben)]
  expect figures(log, ada, 50) == (600, 450)
  expect figures(log, ben, 50) == (500, 450)
  expect figures(log, cleo, 50) == (0, 200)
}

test "work is recent for 28 days, and not before it's done" {
  log = [done(10, 3, ada)]
  expect figures(log, ada, 9) == (0, 0)
  expect figures(log, ada, 37) == (300, 100)
  expect figures(log, ada, 38) == (0, 0)
}

test "someone who leaves level comes back level, though their own work was the oldest" {
  log = [done(30, 3, cleo), done(48, 3, ada), done(49, 3, ben), done(70, 9, ada)]
  for day in 49..=90 { expect figures(log, cleo, day) == (300, 300) }
}

test "a chore that's done on a day away still earns its points" {
  expect figures([done(50, 4, cleo)], cleo, 50) == (400, 0)
}

test "nobody owes a chore that was done while everyone was away" {
  expect owed([cleo], done(50, 4, cleo), none).is_empty()
}

// The days fall on both sides of Cleo's trip, and 6 points divide evenly among any of the three.
type Tenth = Int where 0 <= it <= 9
type Work { tenth: Tenth, nudge: Tenth, is_by_ada: Bool, is_by_cleo: Bool }

fn Work.day(self) -> Day { 20 + @tenth * 10 + @nudge }

test "a standing matches a tally that goes back a day at a time" (works: List<Work>, now: Work) {
  var log = List<Entry>()
  for id, work in works {
    var doers = List<PersonId>()
    if work.is_by_ada { doers.push(ada.id) }
    if work.is_by_cleo { doers.push(cleo.id) }
    log.push(Entry { id, chore: ChoreId(0), day: work.day(), doers, effort: 6 })
  }

  for person in [ada, cleo] {
    var carried = 0, share = 0, days_counted = 0
    for day in reverse 0..=now.day() {
      is_cleo_away = 50 <= day <= 89
      is_home = person == ada or not is_cleo_away
      if days_counted == 28 { break }
      if is_home { days_counted += 1 }
      for entry in log.filter(entry => entry.day == day and not entry.doers.is_empty()) {
        if is_home {
          share += if is_cleo_away { 300 } else { 200 }
        }

        if entry.doers.has(person.id) { carried += 600 / entry.doers.size }
      }
    }

    expect figures(log, person, now.day()) == (carried, share)
  }
}

// There are few chores and days, so that lines and trips often meet. A line may lead to any chore.
type Three = Int where 0 <= it <= 2
type NearDay = Int where 10 <= it <= 14
type Line { chore: Three, day: NearDay, leads_to: List<Three>, is_skipped: Bool }

// Each chore has a basket. A day's triggers go in, and then its lines each take out the earliest.
fn days_in_baskets(log: [Entry]) -> Map<Int, List<Day>> {
  var baskets = Map<ChoreId, List<Day>>(), days = Map<Int, List<Day>>()
  for day in 10..=14 {
    that_day = log.filter(entry => entry.day == day)
    for entry in that_day {
      for next in entry.leads_to { baskets.get_or_insert(next, []).push(day) }
    }

    for entry in that_day {
      edit basket = baskets.get_or_insert(entry.chore, [])
      days[entry.id] = if basket.is_empty() { [day] } else { [day, basket.remove(0)] }
    }
  }

  days
}

test "a line is owed by just those who were home for both it and its trigger" (
  lines: List<Line>,
  days_away: List<(Three, NearDay)>,
  near: NearDay,
) {
  var housemates = [ada, ben, Person { ..cleo, moved_in: 11, trips: [] }]
  for (who, day) in days_away { housemates[who].add_trip(Trip { first: day, last: day }) }

  var log = List<Entry>()
  for id, line in lines {
    doers = if line.is_skipped { List<PersonId>() } else { [ada.id] }
    leads_to = Set.of(line.leads_to.map(next => ChoreId(next)))
    log.push(Entry { id, chore: ChoreId(line.chore), day: line.day, doers, effort: 6, leads_to })
  }

  days = days_in_baskets(log)

  // Four weeks on, a line can still be recent when its trigger no longer is.
  for today in [near, near + 27] {
    for person in housemates {
      var share = 0
      for entry in log.filter(entry => not entry.doers.is_empty() and entry.day <= today) {
        var days_since = 0
        for day in entry.day..=today { days_since += Int(person.is_home(day)) }
        owing = housemates.filter(it => days[entry.id].all(day => it.is_home(day)))
        if days_since <= 28 and owing.has(person) { share += 600 / owing.size }
      }

      expect standing(housemates, log, person, today).share == share
    }
  }
}
