// An entry in the log says that a chore was done.
import ./calendar { Day }
import ./chores { ChoreId, Effort }
import ./people { PersonId }
import ./points { Hundredths, Part, one_point }

// The effort and the follow-ons are copied from the chore, so changing that doesn't rewrite
// history.
pub data Entry {
  key id: Int,
  chore: ChoreId,
  day: Day,
  doers: List<PersonId>,
  effort: Effort,
  leads_to: Set<ChoreId> = Set(),
}

// A chore is skipped if it wasn't needed, or if someone from outside the house did it.
pub fn Entry.is_skipped(self) -> Bool { @doers.is_empty() }

// Whether it was just these people, in any order.
pub fn Entry.is_done_by(self, doers: [PersonId]) -> Bool {
  doers.all(doer => @doers.has(doer)) and @doers.all(doer => doers.has(doer))
}

pub fn Entry.worth(self) -> Hundredths {
  if @is_skipped() { 0 } else { @effort * one_point }
}

// What each of the doers earned.
pub fn Entry.earned(self) -> List<Part> {
  // A shared chore's points add up to exactly its value.
  claim if not @doers.is_empty() { result.sum(part => part.amount) == @effort * 100 }

  // They go to those who did it, and nobody gets over a hundredth more than anyone else.
  claim result.map(part => part.person) == @doers
  claim every a in result {
    every b in result { a.amount - b.amount <= 1 }
  }

  points.divide(@worth(), @doers, @id)
}

pub spec fn names_nobody_twice(doers: [PersonId]) -> Bool { doers.all_distinct(doer => doer) }

pub fn each_once(doers: [PersonId]) -> List<PersonId> {
  claim names_nobody_twice(result)
  claim every doer: PersonId { result.has(doer) == doers.has(doer) }
  claim (result == doers) == names_nobody_twice(doers)

  var once = List<PersonId>()
  for at, doer in doers {
    invariant if names_nobody_twice(doers) { once == doers[..at] }

    if not once.has(doer) { once.push(doer) }
  }

  once
}

// Each entry has an id of its own, names nobody twice, and only leads to chores that exist.
pub spec fn is_log_sound(log: [Entry], chore_count: Int) -> Bool {
  ids_rise(log) and every entry in log { entry.is_sound(chore_count) }
}

spec fn ids_rise(log: [Entry]) -> Bool {
  every later in 0..log.size {
    every earlier in 0..later { log[earlier].id < log[later].id }
  }
}

spec fn Entry.is_sound(self, chore_count: Int) -> Bool {
  names_nobody_twice(@doers) and every next in @leads_to { 0 <= Int(next) < chore_count }
}

// If the ids repeat or are out of order, the entries are all numbered afresh.
pub fn mend_log(edit log: List<Entry>, chore_count: Size) {
  claim is_log_sound(log, chore_count) and log.size == old log.size
  claim every i in 0..log.size {
    is_same_work(log[i], old log[i]) and log[i].id <= max(i, old log[i].id)
  }

  claim every i in 0..log.size { has_same_follow_ons(log[i], old log[i], chore_count) }
  claim if is_log_sound(old log, chore_count) { identical(log, old log) }

  var do_ids_rise = true
  for i in 1..log.size {
    invariant do_ids_rise == ids_rise(log[..min(i, log.size)])

    if log[i - 1].id >= log[i].id { do_ids_rise = false }
  }

  for i, edit entry in log {
    invariant every k in 0..i {
      log[k].id == if do_ids_rise { old log[k].id } else { k }
    }

    // Nothing in a sound log is touched.
    invariant if is_log_sound(old log, chore_count) { identical(log, old log) }

    if not do_ids_rise { entry.id = i }
    entry.mend(chore_count)
  }
}

fn Entry.mend(edit self, chore_count: Size) {
  claim @is_sound(chore_count) and is_same_work(self, old self) and @id == old @id
  claim has_same_follow_ons(self, old self, chore_count)
  claim if (old self).is_sound(chore_count) { identical(self, old self) }

  if @doers.size > 1 { @doers = each_once(@doers) }
  if not @leads_to.is_empty() { @leads_to.retain(next => 0 <= Int(next) < chore_count) }
}

pub spec fn is_same_work(a: Entry, b: Entry) -> Bool {
  (a.chore, a.day, a.effort) == (b.chore, b.day, b.effort)
    and every doer: PersonId { a.doers.has(doer) == b.doers.has(doer) }
}

pub spec fn has_same_follow_ons(a: Entry, b: Entry, chore_count: Int) -> Bool {
  every next: ChoreId {
    if 0 <= Int(next) < chore_count { a.leads_to.has(next) == b.leads_to.has(next) }
  }
}

// Entries can be out of order, since a chore can be logged late. One that's dated after today came
// from a wrong clock, and mustn't keep its chore fresh until then.
pub fn last_done(entries: [Entry], chore: ChoreId, today: Day) -> Day? {
  spec days =
    entries.filter(entry => entry.chore == chore and entry.day <= today).map(entry => entry.day)
  claim (result is none) == days.is_empty()
  claim if result is some(latest) { days.has(latest) and days.all(day => day <= latest) }

  var latest: Day? = none
  for entry in entries {
    if entry.chore == chore and entry.day <= today {
      latest = max(entry.day, latest else entry.day)
    }
  }

  latest
}

test "the last day is the latest one that has come, and not the last that was logged" {
  entries =
    [7, 9, 900, 8].map(day => Entry { id: day, chore: ChoreId(0), day, doers: [], effort: 1 })
  expect last_done(entries, ChoreId(0), 10) == 9
  expect last_done(entries, ChoreId(1), 10) is none
}
