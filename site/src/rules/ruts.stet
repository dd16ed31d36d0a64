// Notices when one person always gets the same room. Points alone can't show that.
import ./calendar { Day }
import ./chores { Room }
import ./fairness { at_home }
import ./household { Household }
import ./people { PersonId }

pub const turns_watched = 6
const fewest_turns_for_a_rut = 4

// A day's work in one room is one turn, so that a single big clean isn't taken for a habit.
pub data Turn { key day: Day, takers: Set<PersonId> }

// The latest turns in a room, oldest first. Days when there was nobody else to do it are left out.
pub fn recent_turns(house: Household, room: Room, today: Day) -> List<Turn> {
  var takers = Map<Day, Set<PersonId>>()
  for entry in house.log {
    if house.chore(entry.chore).room != room or entry.day > today { continue }
    if at_home(house.people, entry.day).size < 2 { continue }
    for doer in entry.doers { takers.get_or_insert(entry.day, Set()).add(doer) }
  }

  turns = takers.map((day, who) => Turn { day, takers: who }).sorted_by(turn => turn.day)
  turns[max(0, turns.size - turns_watched)..]
}

pub data Rut { key room: Room, person: PersonId, taken: Int, out_of: Int }

// Someone is in a rut if they missed at most one turn, and took over twice as many as anyone else.
fn rut_in(house: Household, room: Room, today: Day) -> Rut? {
  turns = recent_turns(house, room, today)
  busiest = try house.people.max_by(person => times_taken(turns, person.id))
  taken = times_taken(turns, busiest.id)
  if busiest.moved_out is not none { return none }
  if taken < max(fewest_turns_for_a_rut, turns.size - 1) { return none }
  if house.people.any(
    other => other.id != busiest.id and times_taken(turns, other.id) * 2 >= taken
  ) {
    return none
  }

  Rut { room, person: busiest.id, taken, out_of: turns.size }
}

fn times_taken(turns: [Turn], person: PersonId) -> Int {
  turns.count(turn => turn.takers.has(person))
}

pub fn all_ruts(house: Household, today: Day) -> List<Rut> {
  Room.all.filter_map(room => rut_in(house, room, today))
}
