// The chores that a household has agreed on.
import ./calendar { Day }
import ./names { Name }
import ./set_days { SetDays }

pub table Room | label: Str    | in_a_sentence: Str {
  kitchen      | "Kitchen"     | "the kitchen"
  living       | "Living room" | "the living room"
  bathroom     | "Bathroom"    | "the bathroom"
  laundry      | "Laundry"     | "the laundry"
  hall         | "Hall"        | "the hall"
  outside      | "Outside"     | "the outside chores"
}

pub type ChoreId = distinct Int

// In whole points.
pub type Effort = Int where 1 <= it <= 99, "Give it from 1 to 99 points."

// In days.
pub type Interval = Int where 1 <= it <= 365, "Give it from 1 to 365 days."

pub data Chore {
  key id: ChoreId,
  name: Name,
  room: Room,
  effort: Effort,
  interval: Interval,
  first_due: Day,
  set_days: SetDays? = none,  // By the calendar, these take the place of the two fields above.
  leads_to: Set<ChoreId> = Set(),
  is_retired: Bool = false,  // A chore is never deleted, since the log still names it.
}

// A new chore is due at once. One that has never been done keeps its first due day, unless its
// interval has been shortened, and then it falls due within the new one.
pub fn first_due_after_saving(was: Day?, interval: Interval, today: Day) -> Day {
  min(was else today, today + interval)
}

expect first_due_after_saving(none, 7, 100) == 100
expect first_due_after_saving(90, 7, 100) == 90
expect first_due_after_saving(105, 7, 100) == 105
expect first_due_after_saving(105, 3, 100) == 103
