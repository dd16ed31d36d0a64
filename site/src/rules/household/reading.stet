// Reads a household from a save or a backup, and mends what it can.
part of household

// A household as it's saved. This allows more than a Household does, since earlier versions of the
// page did, and one bad link mustn't cost anyone their whole log.
type Stored {
  people: List<Person> = [],
  chores: List<Chore> = [],
  log: List<Entry> = [],
  next_entry: Int = 0,
}
  claim every i in 0..@people.size { Int(@people[i].id) == i }
  claim every i in 0..@chores.size { Int(@chores[i].id) == i }
  claim every entry in @log {
    0 <= Int(entry.chore) < @chores.size and entry.id < @next_entry
  }
  claim every entry in @log {
    every doer in entry.doers { 0 <= Int(doer) < @people.size }
  }

pub Stored is Json
pub Household is Json

pub Household is StandIn {
  fn stand_in(self) -> Stored {
    Stored { people: @people, chores: @chores, log: @log, next_entry: @next_entry }
  }

  fn from_stand_in(take stored: Stored) -> Household? {
    claim (result is none) == (stored.next_entry == Int.max_value())
    claim if result is some(house) { house.people == stored.people }
    claim if result is some(house) {
      house.log.size == stored.log.size
        and every i in 0..stored.log.size { is_same_work(house.log[i], stored.log[i]) }
    }

    claim if result is some(house) and is_log_sound(stored.log, stored.chores.size) {
      house.log == stored.log
    }

    // Whatever has to be mended, no chore is lost, and each line still brings up the same ones.
    claim if result is some(house) {
      house.chores.size == stored.chores.size and every i in 0..stored.chores.size {
        identical(house.chores[i], Chore { ..stored.chores[i], leads_to: house.chores[i].leads_to })
      }
    }

    claim if result is some(house) {
      house.log.size == stored.log.size and every i in 0..stored.log.size {
        has_same_follow_ons(house.log[i], stored.log[i], stored.chores.size)
      }
    }

    claim if result is some(house) and are_links_sound(stored.chores) {
      house.chores == stored.chores
    }

    if stored.next_entry == Int.max_value() { return none }

    var log = stored.log
    mend_log(edit log, stored.chores.size)
    next_entry = max(stored.next_entry, log.size)

    Household { people: stored.people, chores: mend_links(stored.chores), log, next_entry }
  }
}

// Every field has a default, so any JSON object reads as a household. But a real one began with
// someone in it, and is nowhere near running out of ids for its lines.
pub fn Household.is_believable(self) -> Bool {
  not @people.is_empty() and Size.of(@next_entry) is not none
}
