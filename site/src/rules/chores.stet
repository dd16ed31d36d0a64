// The chores that a household has agreed on, and how one leads to another.
import ./calendar { Day }
import ./names { Name }

pub table Room | label: Str    | in_a_sentence: Str {
  kitchen      | "Kitchen"     | "the kitchen"
  living       | "Living room" | "the living room"
  bathroom     | "Bathroom"    | "the bathroom"
  laundry      | "Laundry"     | "the laundry"
  hall         | "Hall"        | "the hall"
  outside      | "Outside"     | "the outside chores"
}

pub type ChoreId = distinct Int

// In whole points.
pub type Effort = Int where 1 <= it <= 99, "Give it from 1 to 99 points."

// In days.
pub type Interval = Int where 1 <= it <= 365, "Give it from 1 to 365 days."

pub data Chore {
  key id: ChoreId,
  name: Name,
  room: Room,
  effort: Effort,
  interval: Interval,
  first_due: Day,
  leads_to: Set<ChoreId> = Set(),
  is_retired: Bool = false,  // A chore is never deleted, since the log still names it.
}

// Whether a chain of follow-ons goes from `start` to `goal`. A chore counts as reaching itself.
pub fn reaches(chores: [Chore], start: ChoreId, goal: ChoreId) -> Bool {
  var reached = Set.of([start])

  // No chain needs more links than there are chores.
  for _ in chores {
    for chore in chores {
      if not reached.has(chore.id) { continue }
      for next in chore.leads_to { reached.add(next) }
    }
  }

  reached.has(goal)
}

test "a chain is followed to its end, whatever order the chores are in" {
  base = Chore {
    id: ChoreId(0),
    name: "Fold",
    room: :laundry,
    effort: 1,
    interval: 1,
    first_due: 0,
  }

  hang = Chore { ..base, id: ChoreId(1), leads_to: Set.of([base.id]) }
  wash = Chore { ..base, id: ChoreId(2), leads_to: Set.of([hang.id]) }
  expect reaches([base, hang, wash], wash.id, base.id)
  expect not reaches([base, hang, wash], hang.id, wash.id)
}
