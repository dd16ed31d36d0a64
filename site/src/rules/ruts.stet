// Notices when one person always gets the same room or chore. Points alone can't show that.
import ./calendar { Day }
import ./chores { Chore, ChoreId, Room }
import ./entries { Entry }
import ./fairness { at_home }
import ./household { Household }
import ./people { Person, PersonId }

pub const turns_watched = 6
const fewest_turns_for_a_rut = 4

// What people take turns at.
pub type Duty = room(Room) | chore(ChoreId)

// A day's work at one duty is one turn, so that a single big clean isn't taken for a habit.
pub data Turn { key day: Day, takers: Set<PersonId> }

// The latest turns at a duty, oldest first. Days when there was nobody else to do it are left out.
pub fn recent_turns(house: Household, duty: Duty, today: Day) -> List<Turn> {
  claim result.size <= 6 and every i in 1..result.size { result[i - 1].day < result[i].day }

  // A turn has just those who worked at it that day.
  claim every turn in result {
    are_takers(turn.takers, house, house.log, duty, turn.day) and turn.day <= today
  }

  // A day's work is only left out if there have been six turns since.
  claim every entry in house.log {
    if is_work_at(house, duty, entry) and entry.day <= today {
      result.any(turn => turn.day == entry.day) or (result.size == 6 and entry.day < result[0].day)
    }
  }

  takers = takers_by_day(house, duty, today)
  turns = takers.map((day, who) => Turn { day, takers: who }).sorted_by(turn => turn.day)
  turns[max(0, turns.size - turns_watched)..]
}

// This goes back from the end of the log. Once it has six days, it passes over any that are
// earlier.
fn takers_by_day(house: Household, duty: Duty, today: Day) -> Map<Day, Set<PersonId>> {
  claim every day, who in result {
    day <= today and are_takers(who, house, house.log, duty, day)
  }

  claim every entry in house.log {
    if is_work_at(house, duty, entry) and entry.day <= today {
      result.has(entry.day) or (result.size >= 6 and every day, _ in result { entry.day < day })
    }
  }

  var takers = Map<Day, Set<PersonId>>(), earliest = today
  for at, entry in reverse house.log {
    invariant every day, who in takers {
      earliest <= day <= today and are_takers(who, house, house.log[at..], duty, day)
    }

    invariant every done in house.log[at..] {
      if is_work_at(house, duty, done) and done.day <= today {
        takers.has(done.day) or (takers.size >= 6 and done.day < earliest)
      }
    }

    if entry.day < earliest and takers.size >= turns_watched { continue }
    if entry.day > today or not counts_for(house, duty, entry) { continue }
    takers.get_or_insert(entry.day, Set()).extend(entry.doers)
    earliest = min(earliest, entry.day)
  }

  takers
}

fn counts_for(house: Household, duty: Duty, entry: Entry) -> Bool {
  claim result == is_work_at(house, duty, entry)

  is_part_of_it = match duty {
    :room(room) => house.chore(entry.chore).room == room
    :chore(id) => entry.chore == id
  }

  if not is_part_of_it or entry.is_skipped() { return false }
  at_home(house.people, entry.day).size > 1
}

spec fn is_work_at(house: Household, duty: Duty, entry: Entry) -> Bool {
  opaque

  not entry.doers.is_empty()
    and (duty == :chore(entry.chore)
      or (duty is :room(room) and house.chores.get(Int(entry.chore))?.room == room))
    and house.people.count(person => person.is_home(entry.day)) >= 2
}

spec fn are_takers(
  who: Set<PersonId>,
  house: Household,
  log: [Entry],
  duty: Duty,
  day: Day,
) -> Bool {
  (any entry in log { entry.day == day and is_work_at(house, duty, entry) })
    and every id: PersonId {
      who.has(id) == any entry in log {
        entry.day == day and is_work_at(house, duty, entry) and entry.doers.has(id)
      }
    }
}

// A rut at one chore has that chore's room.
pub data Rut { key duty: Duty, room: Room, person: PersonId, taken: Int, out_of: Int }

// A resident is in a rut if they took over twice as many turns as anyone else. In a room they took
// at least four and missed at most one, and at a chore they took all six.
spec fn is_in_a_rut(person: Person, duty: Duty, housemates: [Person], turns: [Turn]) -> Bool {
  taken = turns.count(turn => turn.takers.has(person.id))
  person.moved_out is none
    and (if duty is :room(_) { turns.size - taken <= 1 and taken >= 4 } else { taken >= 6 })
    and every other in housemates {
      other.id == person.id or taken > 2 * turns.count(turn => turn.takers.has(other.id))
    }
}

spec fn is_true_of(rut: Rut, housemates: [Person], turns: [Turn]) -> Bool {
  rut.out_of == turns.size
    and rut.taken == turns.count(turn => turn.takers.has(rut.person))
    and any person in housemates {
      person.id == rut.person and is_in_a_rut(person, rut.duty, housemates, turns)
    }
}

fn rut_in(room: Room, duty: Duty, housemates: [Person], turns: [Turn]) -> Rut? {
  proved require every i in 0..housemates.size { Int(housemates[i].id) == i }
  claim if result is some(rut) {
    rut.room == room and rut.duty == duty and is_true_of(rut, housemates, turns)
  }

  claim every person in housemates {
    if is_in_a_rut(person, duty, housemates, turns) { result?.person == person.id }
  }

  busiest = try housemates.max_by(person => times_taken(turns, person.id))
  taken = times_taken(turns, busiest.id)
  prove every person in housemates {
    if is_in_a_rut(person, duty, housemates, turns) { identical(person, busiest) }
  }

  needed = match duty {
    :room(_) => max(fewest_turns_for_a_rut, turns.size - 1)
    :chore(_) => turns_watched
  }

  if busiest.moved_out is not none or taken < needed { return none }
  if housemates.any(other => other.id != busiest.id and times_taken(turns, other.id) * 2 >= taken) {
    return none
  }

  prove is_in_a_rut(busiest, duty, housemates, turns)
  Rut { duty, room, person: busiest.id, taken, out_of: turns.size }
}

fn times_taken(turns: [Turn], person: PersonId) -> Int {
  turns.count(turn => turn.takers.has(person))
}

spec fn is_stuck_with(house: Household, duty: Duty, id: PersonId, today: Day) -> Bool {
  opaque

  any person in house.people {
    person.id == id and is_in_a_rut(person, duty, house.people, recent_turns(house, duty, today))
  }
}

// Only a chore that's in use has a rut, or gives its room one. Someone's rut in the whole room
// stands for those at its chores.
spec fn is_worth_a_notice(
  house: Household,
  chore: Chore,
  duty: Duty,
  id: PersonId,
  today: Day,
) -> Bool {
  whole = Duty.room(chore.room)
  not chore.is_retired
    and is_stuck_with(house, duty, id, today)
    and (duty == whole or (duty == :chore(chore.id) and not is_stuck_with(house, whole, id, today)))
}

spec fn is_real(house: Household, rut: Rut, today: Day) -> Bool {
  is_true_of(rut, house.people, recent_turns(house, rut.duty, today))
    and any chore in house.chores {
      chore.room == rut.room and is_worth_a_notice(house, chore, rut.duty, rut.person, today)
    }
}

// They go by room, with the room's own first, and then its chores in the order they were added.
spec fn place(rut: Rut) -> (Int, Int) {
  (Int(rut.room), if rut.duty is :chore(id) { Int(id) } else { -1 })
}

spec fn misses_none_for(chore: Chore, found: [Rut], house: Household, today: Day) -> Bool {
  every duty: Duty {
    every id: PersonId {
      if is_worth_a_notice(house, chore, duty, id, today) {
        any rut in found { rut.duty == duty and rut.person == id }
      }
    }
  }
}

pub fn all_ruts(house: Household, today: Day) -> List<Rut> {
  // Every rut that's pointed out is real, and none is missed.
  claim every rut in result { is_real(house, rut, today) }
  claim every chore in house.chores { misses_none_for(chore, result, house, today) }
  claim every i in 1..result.size { place(result[i - 1]) < place(result[i]) }

  var found = List<Rut>()
  for at, room in Room.all {
    invariant every rut in found { Int(rut.room) < at and is_real(house, rut, today) }
    invariant every chore in house.chores {
      Int(chore.room) >= at or misses_none_for(chore, found, house, today)
    }

    invariant every i in 1..found.size { place(found[i - 1]) < place(found[i]) }

    found.append(ruts_in_room(house, room, today))
  }

  found
}

fn ruts_in_room(house: Household, room: Room, today: Day) -> List<Rut> {
  claim every rut in result { rut.room == room and is_real(house, rut, today) }
  claim every chore in house.chores {
    chore.room != room or misses_none_for(chore, result, house, today)
  }

  claim every i in 1..result.size { place(result[i - 1]) < place(result[i]) }

  if not house.chores.any(chore => chore.room == room and not chore.is_retired) { return [] }

  var found = List<Rut>()
  whole = rut_at(house, room, :room(room), today)
  if whole is some(rut) { found.push(rut) }
  for at, chore in house.chores {
    invariant every rut in found {
      rut.room == room and place(rut).1 < at and is_real(house, rut, today)
    }

    invariant if whole is some(rut) { found.size > 0 and found[0] == rut }
    invariant every done in house.chores[..at] {
      done.room != room or misses_none_for(done, found, house, today)
    }

    invariant every i in 1..found.size { place(found[i - 1]) < place(found[i]) }

    if chore.room != room or chore.is_retired { continue }
    rut = rut_at(house, room, :chore(chore.id), today) else continue
    if whole?.person != rut.person { found.push(rut) }
  }

  found
}

fn rut_at(house: Household, room: Room, duty: Duty, today: Day) -> Rut? {
  claim every id: PersonId {
    is_stuck_with(house, duty, id, today) == (result?.person == id)
  }

  claim if result is some(rut) {
    rut.room == room
      and rut.duty == duty
      and is_true_of(rut, house.people, recent_turns(house, duty, today))
  }

  rut_in(room, duty, house.people, recent_turns(house, duty, today))
}
