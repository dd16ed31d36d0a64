import ./chores { ChoreId, Effort }
import ./people { Trip }

const ada = Person { id: PersonId(0), name: "Ada", moved_in: 0 }
const ben = Person { id: PersonId(1), name: "Ben", moved_in: 0 }

const cleo = Person {
  id: PersonId(2),
  name: "Cleo",
  moved_in: 0,
  trips: [Trip { first: 50, last: 89 }],
}

fn done(day: Day, effort: Effort, doer: Person) -> Entry {
  Entry { id: 0, chore: ChoreId(0), day, doers: [doer.id], effort }
}

fn figures(log: [Entry], person: Person, today: Day) -> (Int, Int) {
  found = standing([ada, ben, cleo], log, person, today)
  (found.carried, found.share)
}

test "a chore is owed by those who were home that day" {
  log = [done(49, 6, ada), done(50, 5, ben)]
  expect figures(log, ada, 50) == (600, 450)
  expect figures(log, ben, 50) == (500, 450)
  expect figures(log, cleo, 50) == (0, 200)
}

test "work is recent for 28 days, and not before it's done" {
  log = [done(10, 3, ada)]
  expect figures(log, ada, 9) == (0, 0)
  expect figures(log, ada, 37) == (300, 100)
  expect figures(log, ada, 38) == (0, 0)
}

test "someone who leaves level comes back level, though their own work was the oldest" {
  log = [done(30, 3, cleo), done(48, 3, ada), done(49, 3, ben), done(70, 9, ada)]
  for day in 49..=90 { expect figures(log, cleo, day) == (300, 300) }
}

test "a chore that's done on a day away still earns its points" {
  expect figures([done(50, 4, cleo)], cleo, 50) == (400, 0)
}

test "nobody owes a chore that was done while everyone was away" {
  expect owed([cleo], done(50, 4, cleo)).is_empty()
}
