// An entry in the log says that a chore was done.
import ./calendar { Day }
import ./chores { ChoreId, Effort }
import ./people { PersonId }
import ./points { Hundredths, Part, one_point }

// The effort and the follow-ons are copied from the chore, so changing that doesn't rewrite
// history.
pub data Entry {
  key id: Int,
  chore: ChoreId,
  day: Day,
  doers: List<PersonId>,
  effort: Effort,
  leads_to: Set<ChoreId> = Set(),
}

// A chore is skipped if it wasn't needed, or if someone from outside the house did it.
pub fn Entry.is_skipped(self) -> Bool { @doers.is_empty() }

pub fn Entry.worth(self) -> Hundredths {
  if @is_skipped() { 0 } else { @effort * one_point }
}

// What each of the doers earned.
pub fn Entry.earned(self) -> List<Part> {
  // A shared chore's points add up to exactly its value.
  claim if not @doers.is_empty() { result.sum(part => part.amount) == @effort * 100 }

  // They go to those who did it, and nobody gets over a hundredth more than anyone else.
  claim result.map(part => part.person) == @doers
  claim every a in result {
    every b in result { a.amount - b.amount <= 1 }
  }

  points.divide(@worth(), @doers, @id)
}

// Entries can be out of order, since a chore can be logged late. One that's dated after today came
// from a wrong clock, and mustn't keep its chore fresh until then.
pub fn last_done(entries: [Entry], chore: ChoreId, today: Day) -> Day? {
  spec days =
    entries.filter(entry => entry.chore == chore and entry.day <= today).map(entry => entry.day)
  claim (result is none) == days.is_empty()
  claim if result is some(latest) { days.has(latest) and days.all(day => day <= latest) }

  var latest: Day? = none
  for entry in entries {
    if entry.chore == chore and entry.day <= today {
      latest = max(entry.day, latest else entry.day)
    }
  }

  latest
}

test "the last day is the latest one that has come, and not the last that was logged" {
  entries =
    [7, 9, 900, 8].map(day => Entry { id: day, chore: ChoreId(0), day, doers: [], effort: 1 })
  expect last_done(entries, ChoreId(0), 10) == 9
  expect last_done(entries, ChoreId(1), 10) is none
}
