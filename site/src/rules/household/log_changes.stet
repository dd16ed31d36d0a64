// Logs a chore, removes a line, and changes who did one.
part of household

// Logs a chore as done, or as skipped if there are no doers.
pub fn Household.record(edit self, id: ChoreId, doers: [PersonId], day: Day) -> Entry {
  spec are_known = 0 <= Int(id) < old @chores.size
    and every doer in doers { 0 <= Int(doer) < old @people.size }
  spec has_room = old @next_entry + 1 < Int.max_value()
  claim succeeds == (are_known and names_nobody_twice(doers) and has_room)
  claim identical(@people, old @people) and identical(@chores, old @chores)
  claim if fails { identical(self, old self) } else { @log == old @log + [result] }
  claim if succeeds {
    result.chore == id and result.doers == doers and result.day == day
  }

  claim if succeeds { result.effort == @chore(id).effort }

  // Only a chore that was really done leads to anything.
  claim if succeeds and not doers.is_empty() { result.leads_to == @chore(id).leads_to }
  claim if succeeds and doers.is_empty() { result.leads_to.is_empty() }

  chore = @chores[position(Int(id), @chores.size)]
  @check_doers(doers)

  // One more line would leave a household that can't be read back.
  if @next_entry + 1 == Int.max_value() { fail Refusal.log_full }

  entry = Entry {
    id: @next_entry,
    chore: id,
    day,
    doers,
    effort: chore.effort,
    leads_to: if doers.is_empty() { Set() } else { chore.leads_to },
  }

  @next_entry += 1
  @log.push(entry)
  entry
}

fn Household.check_doers(self, doers: [PersonId]) {
  if not doers.all(doer => 0 <= Int(doer) < @people.size) { fail Refusal.out_of_date }
  if each_once(doers) != doers { fail Refusal.named_twice }
}

// Removes the line as it now is, since its doers may have been changed while an Undo was showing.
pub fn Household.remove_entry(edit self, entry: Entry) {
  claim identical(self, Household { ..old self, log: @log })
  claim every at in 0..old @log.size {
    if is_same_line(old @log[at], entry) { identical(@log, (old @log).without(at)) }
  }

  claim if not (old @log).any(line => is_same_line(line, entry)) { identical(@log, old @log) }

  if @log.find_where(line => is_same_line(line, entry)) is some(at) { _ = @log.remove(at) }
}

// An id alone won't do, since another tab can give it out again if this one's save was lost.
fn is_same_line(a: Entry, b: Entry) -> Bool {
  claim result == (Entry { ..a, doers: b.doers, leads_to: b.leads_to } == b)

  (a.id, a.chore, a.day, a.effort) == (b.id, b.chore, b.day, b.effort)
}

// Those whom a line's form lists. A trip leaves nobody out.
pub fn Household.possible_doers(self, line: Entry) -> List<Person> {
  claim result == @people.filter(person => match person.moved_out {
    none => true
    some(gone) => person.moved_in <= line.day < gone or line.doers.has(person.id)
  })

  @people.filter(it => it.moved_out is none or it.lives_here(line.day) or line.doers.has(it.id))
}

// Another tab can take someone off the form's list after they were ticked, by moving them out.
pub fn Household.ticked_doers(self, line: Entry, ticked: Set<PersonId>) -> List<PersonId> {
  claim every id: PersonId {
    result.has(id) == (ticked.has(id) and @possible_doers(line).any(person => person.id == id))
  }

  @possible_doers(line).map(person => person.id).filter(id => ticked.has(id))
}

// Gives a line to these doers, or makes it skipped if there are none. `seen` is the line as its
// form was opened on it. Saving over anything else would undo another tab's correction.
pub fn Household.change_doers(edit self, seen: Entry, doers: [PersonId]) {
  spec are_known = every doer in doers { 0 <= Int(doer) < old @people.size }
  claim succeeds == ((old @log).has(seen) and are_known and names_nobody_twice(doers))
  claim if fails { identical(self, old self) }
  claim every at in 0..@log.size {
    if succeeds and @log[at].id == seen.id {
      is_given_to(seen, @log[at], doers, @chore(seen.chore))
    }
  }

  // No line is added, removed or moved, and no other is changed.
  claim identical(self, Household { ..old self, log: @log })
  claim @log.size == old @log.size and every at in 0..@log.size {
    @log[at].id == old @log[at].id and (@log[at].id == seen.id or identical(@log[at], old @log[at]))
  }

  // Unless it goes to or from being skipped, no follow-on is lost, and none is brought up again.
  claim if doers.is_empty() == seen.doers.is_empty() {
    every chore: ChoreId {
      every today: Day {
        waiting(@log, chore, today) == waiting(old @log, chore, today)
      }
    }
  }

  // Saving the same names changes nothing, whatever order they come in.
  claim if are_same_people(doers, seen.doers) { identical(self, old self) }

  at = @log.find(seen) else fail Refusal.out_of_date
  @check_doers(doers)

  // The order of the doers decides who has the odd hundredths.
  if seen.is_done_by(doers) { return }

  if seen.is_skipped() { @log[at].leads_to = @chores[Int(seen.chore)].leads_to }
  if doers.is_empty() { @log[at].leads_to = Set() }
  @log[at].doers = doers

  prove every chore: ChoreId {
    every today: Day {
      seen.is_skipped()
        or doers.is_empty()
        or waiting(@log, chore, today) == waiting(old @log, chore, today)
    }
  } by {
    if not seen.is_skipped() and not doers.is_empty() {
      follow_ons.new_names_change_nothing(old @log, at, @log, chore, today)
    }
  }
}

spec fn are_same_people(a: [PersonId], b: [PersonId]) -> Bool {
  every person: PersonId { a.has(person) == b.has(person) }
}

// Only a chore that was really done leads to anything, and a skipped line has no follow-ons to
// keep.
spec fn is_given_to(was: Entry, now: Entry, doers: [PersonId], chore: Chore) -> Bool {
  are_same_people(now.doers, doers)
    and (now.chore, now.day, now.effort) == (was.chore, was.day, was.effort)
    and match (was.doers.is_empty(), doers.is_empty()) {
      (false, true) => now.leads_to.is_empty()
      (true, false) => now.leads_to == chore.leads_to
      else => now.leads_to == was.leads_to
    }
}
