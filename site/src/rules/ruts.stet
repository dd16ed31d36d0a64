// Notices when one person always gets the same room. Points alone can't show that.
import ./calendar { Day }
import ./chores { Room }
import ./entries { Entry }
import ./fairness { at_home }
import ./household { Household }
import ./people { Person, PersonId }

pub const turns_watched = 6
const fewest_turns_for_a_rut = 4

// A day's work in one room is one turn, so that a single big clean isn't taken for a habit.
pub data Turn { key day: Day, takers: Set<PersonId> }

// The latest turns in a room, oldest first. Days when there was nobody else to do it are left out.
pub fn recent_turns(house: Household, room: Room, today: Day) -> List<Turn> {
  claim result.size <= 6 and every i in 1..result.size { result[i - 1].day < result[i].day }

  // A turn has just those who worked in the room that day.
  claim every turn in result {
    are_takers(turn.takers, house, house.log, room, turn.day) and turn.day <= today
  }

  // A day's work is only left out if there have been six turns since.
  claim every entry in house.log {
    if is_work_in(house, room, entry) and entry.day <= today {
      result.any(turn => turn.day == entry.day) or (result.size == 6 and entry.day < result[0].day)
    }
  }

  takers = takers_by_day(house, room, today)
  turns = takers.map((day, who) => Turn { day, takers: who }).sorted_by(turn => turn.day)
  turns[max(0, turns.size - turns_watched)..]
}

fn takers_by_day(house: Household, room: Room, today: Day) -> Map<Day, Set<PersonId>> {
  claim every day, who in result {
    day <= today and are_takers(who, house, house.log, room, day)
  }

  claim every entry in house.log {
    if is_work_in(house, room, entry) and entry.day <= today { result.has(entry.day) }
  }

  var takers = Map<Day, Set<PersonId>>()
  for at, entry in house.log {
    invariant every day, who in takers {
      day <= today and are_takers(who, house, house.log[..at], room, day)
    }

    invariant every done in house.log[..at] {
      if is_work_in(house, room, done) and done.day <= today { takers.has(done.day) }
    }

    if entry.day > today or not counts_in(house, room, entry) { continue }
    takers.get_or_insert(entry.day, Set()).extend(entry.doers)
  }

  takers
}

fn counts_in(house: Household, room: Room, entry: Entry) -> Bool {
  claim result == is_work_in(house, room, entry)

  if house.chore(entry.chore).room != room or entry.is_skipped() { return false }
  at_home(house.people, entry.day).size > 1
}

spec fn is_work_in(house: Household, room: Room, entry: Entry) -> Bool {
  opaque

  not entry.doers.is_empty()
    and house.chores.get(Int(entry.chore))?.room == room
    and house.people.count(person => person.is_home(entry.day)) >= 2
}

spec fn are_takers(
  who: Set<PersonId>,
  house: Household,
  log: [Entry],
  room: Room,
  day: Day,
) -> Bool {
  log.count(entry => entry.day == day and is_work_in(house, room, entry)) > 0
    and every id: PersonId {
      who.has(id)
        == (log.count(
          entry => entry.day == day and is_work_in(house, room, entry) and entry.doers.has(id)
        ) > 0)
    }
}

pub data Rut { key room: Room, person: PersonId, taken: Int, out_of: Int }

// A resident is in a rut if they missed at most one turn, took at least four, and took over twice
// as many as anyone else.
spec fn is_in_a_rut(person: Person, housemates: [Person], turns: [Turn]) -> Bool {
  taken = turns.count(turn => turn.takers.has(person.id))
  person.moved_out is none
    and turns.size - taken <= 1
    and taken >= 4
    and every other in housemates {
      other.id == person.id or taken > 2 * turns.count(turn => turn.takers.has(other.id))
    }
}

spec fn is_true_of(rut: Rut, housemates: [Person], turns: [Turn]) -> Bool {
  rut.out_of == turns.size
    and rut.taken == turns.count(turn => turn.takers.has(rut.person))
    and any person in housemates {
      person.id == rut.person and is_in_a_rut(person, housemates, turns)
    }
}

fn rut_in(room: Room, housemates: [Person], turns: [Turn]) -> Rut? {
  proved require every i in 0..housemates.size { Int(housemates[i].id) == i }
  claim if result is some(rut) { rut.room == room and is_true_of(rut, housemates, turns) }
  claim every person in housemates {
    if is_in_a_rut(person, housemates, turns) { result?.person == person.id }
  }

  busiest = try housemates.max_by(person => times_taken(turns, person.id))
  taken = times_taken(turns, busiest.id)
  prove every person in housemates {
    if is_in_a_rut(person, housemates, turns) { identical(person, busiest) }
  }

  if busiest.moved_out is not none { return none }
  if taken < max(fewest_turns_for_a_rut, turns.size - 1) { return none }
  if housemates.any(other => other.id != busiest.id and times_taken(turns, other.id) * 2 >= taken) {
    return none
  }

  prove is_in_a_rut(busiest, housemates, turns)
  Rut { room, person: busiest.id, taken, out_of: turns.size }
}

fn times_taken(turns: [Turn], person: PersonId) -> Int {
  turns.count(turn => turn.takers.has(person))
}

spec fn is_in_use(house: Household, room: Room) -> Bool {
  any chore in house.chores { chore.room == room and not chore.is_retired }
}

pub fn all_ruts(house: Household, today: Day) -> List<Rut> {
  // Every rut that's pointed out is real, and none is missed.
  claim every rut in result {
    is_in_use(house, rut.room)
      and is_true_of(rut, house.people, recent_turns(house, rut.room, today))
  }

  claim every room: Room {
    every person in house.people {
      if is_in_use(house, room)
          and is_in_a_rut(person, house.people, recent_turns(house, room, today)) {
        any rut in result { rut.room == room and rut.person == person.id }
      }
    }
  }

  Room.all.filter_map(room => {
    if not house.active_chores().any(chore => chore.room == room) { return none }
    rut_in(room, house.people, recent_turns(house, room, today))
  })
}
