// Everything that a household keeps, and every way in which it can change.
import json { Json }
import ./calendar { Day }
import ./chores { Chore, ChoreId }
import ./entries {
  Entry, each_once, has_same_follow_ons, is_log_sound, is_same_work, mend_log, names_nobody_twice,
}
import ./follow_ons { waiting }
import ./links { are_links_sound, is_put_in, mend_links, upstream }
import ./names { Name, is_same_name }
import ./people { Person, PersonId, Trip, is_on_a_trip, is_still_away }

pub table Refusal | message: Str {
  name_taken      | "That name is already in use."
  circular        | "That would go round in a circle, and none of those chores would ever come up."
  named_twice     | "Someone was named twice."
  out_of_date     | "The household was changed in another tab. Please try again."
  unreadable      | "Nothing can be changed while the saved household can't be read."
  log_full        | "This household's log can't take any more lines."
}

pub type Household {
  pub readonly people: List<Person> = [],
  pub readonly chores: List<Chore> = [],
  pub readonly log: List<Entry> = [],
  next_entry: Int = 0,
}
  // Nobody and no chore is ever deleted, so a position serves as an id.
  claim every i in 0..@people.size { Int(@people[i].id) == i }
  claim every i in 0..@chores.size { Int(@chores[i].id) == i }
  // A chore only leads to chores that exist, and never round in a circle.
  claim are_links_sound(@chores)
  // The log only names chores and people that exist.
  claim every entry in @log {
    0 <= Int(entry.chore) < @chores.size and entry.id < @next_entry
  }
  claim every entry in @log {
    every doer in entry.doers { 0 <= Int(doer) < @people.size }
  }
  claim is_log_sound(@log, @chores.size)
  // The count of lines can always go up without overflowing.
  claim @next_entry < Int.max_value()

// A household as it's saved. This allows more than a Household does, since earlier versions of the
// page did, and one bad link mustn't cost anyone their whole log.
type Stored {
  people: List<Person> = [],
  chores: List<Chore> = [],
  log: List<Entry> = [],
  next_entry: Int = 0,
}
  claim every i in 0..@people.size { Int(@people[i].id) == i }
  claim every i in 0..@chores.size { Int(@chores[i].id) == i }
  claim every entry in @log {
    0 <= Int(entry.chore) < @chores.size and entry.id < @next_entry
  }
  claim every entry in @log {
    every doer in entry.doers { 0 <= Int(doer) < @people.size }
  }

pub Stored is Json
pub Household is Json

pub Household is StandIn {
  fn stand_in(self) -> Stored {
    Stored { people: @people, chores: @chores, log: @log, next_entry: @next_entry }
  }

  fn from_stand_in(take stored: Stored) -> Household? {
    claim (result is none) == (stored.next_entry == Int.max_value())
    claim if result is some(house) { house.people == stored.people }
    claim if result is some(house) {
      house.log.size == stored.log.size
        and every i in 0..stored.log.size { is_same_work(house.log[i], stored.log[i]) }
    }

    claim if result is some(house) and is_log_sound(stored.log, stored.chores.size) {
      house.log == stored.log
    }

    // Whatever has to be mended, no chore is lost, and each line still brings up the same ones.
    claim if result is some(house) {
      house.chores.size == stored.chores.size and every i in 0..stored.chores.size {
        identical(house.chores[i], Chore { ..stored.chores[i], leads_to: house.chores[i].leads_to })
      }
    }

    claim if result is some(house) {
      house.log.size == stored.log.size and every i in 0..stored.log.size {
        has_same_follow_ons(house.log[i], stored.log[i], stored.chores.size)
      }
    }

    claim if result is some(house) and are_links_sound(stored.chores) {
      house.chores == stored.chores
    }

    if stored.next_entry == Int.max_value() { return none }

    var log = stored.log
    mend_log(edit log, stored.chores.size)
    next_entry = max(stored.next_entry, log.size)

    Household { people: stored.people, chores: mend_links(stored.chores), log, next_entry }
  }
}

pub fn Household.new() -> Household { Household {} }

// Every field has a default, so any JSON object reads as a household. But a real one began with
// someone in it, and is nowhere near running out of ids for its lines.
pub fn Household.is_believable(self) -> Bool {
  not @people.is_empty() and Size.of(@next_entry) is not none
}

pub fn Household.person(self, id: PersonId) -> read Person { @people[Int(id)] }
pub fn Household.chore(self, id: ChoreId) -> read Chore { @chores[Int(id)] }

pub fn Household.residents(self) -> List<Person> { @people.filter(it => it.moved_out is none) }
pub fn Household.active_chores(self) -> List<Chore> { @chores.filter(it => not it.is_retired) }

// A form can outlive the household that it was opened on, so its ids have to be checked.
fn position(id: Int, size: Size) -> Size {
  if id < 0 or id >= size { fail Refusal.out_of_date }
  id
}

fn Household.check_doers(self, doers: [PersonId]) {
  if not doers.all(doer => 0 <= Int(doer) < @people.size) { fail Refusal.out_of_date }
  if each_once(doers) != doers { fail Refusal.named_twice }
}

// Logs a chore as done, or as skipped if there are no doers.
pub fn Household.record(edit self, id: ChoreId, doers: [PersonId], day: Day) -> Entry {
  spec are_known = 0 <= Int(id) < old @chores.size
    and every doer in doers { 0 <= Int(doer) < old @people.size }
  spec has_room = old @next_entry + 1 < Int.max_value()
  claim succeeds == (are_known and names_nobody_twice(doers) and has_room)
  claim identical(@people, old @people) and identical(@chores, old @chores)
  claim if fails { identical(self, old self) } else { @log == old @log + [result] }
  claim if succeeds {
    result.chore == id and result.doers == doers and result.day == day
  }

  claim if succeeds { result.effort == @chore(id).effort }

  // Only a chore that was really done leads to anything.
  claim if succeeds and not doers.is_empty() { result.leads_to == @chore(id).leads_to }
  claim if succeeds and doers.is_empty() { result.leads_to.is_empty() }

  chore = @chores[position(Int(id), @chores.size)]
  @check_doers(doers)

  // One more line would leave a household that can't be read back.
  if @next_entry + 1 == Int.max_value() { fail Refusal.log_full }

  entry = Entry {
    id: @next_entry,
    chore: id,
    day,
    doers,
    effort: chore.effort,
    leads_to: if doers.is_empty() { Set() } else { chore.leads_to },
  }

  @next_entry += 1
  @log.push(entry)
  entry
}

// Removes the line as it now is, since its doers may have been changed while an Undo was showing.
pub fn Household.remove_entry(edit self, entry: Entry) {
  claim identical(self, Household { ..old self, log: @log })
  claim every at in 0..old @log.size {
    if is_same_line(old @log[at], entry) { identical(@log, (old @log).without(at)) }
  }

  claim if not (old @log).any(line => is_same_line(line, entry)) { identical(@log, old @log) }

  if @log.find_where(line => is_same_line(line, entry)) is some(at) { _ = @log.remove(at) }
}

// An id alone won't do, since another tab can give it out again if this one's save was lost.
fn is_same_line(a: Entry, b: Entry) -> Bool {
  claim result == (Entry { ..a, doers: b.doers, leads_to: b.leads_to } == b)

  (a.id, a.chore, a.day, a.effort) == (b.id, b.chore, b.day, b.effort)
}

// This is only here to be proved, since a lemma can't change a household. It makes a correction by
// removing a line and logging it again under any names.
pub fn correction_keeps_follow_ons(
  house: Household,
  at: Size,
  doers: [PersonId],
  chore: ChoreId,
  today: Day,
) -> Bool {
  require at < house.log.size
  claim if succeeds { result }

  line = house.log[at]
  var after = copy house
  after.remove_entry(line)
  again = after.record(line.chore, doers, line.day)

  // It's another matter if it's now skipped, or the chore's follow-ons have been changed.
  if again.leads_to != line.leads_to { return true }
  proof follow_ons.correcting_changes_nothing(house.log, at, again, after.log, chore, today)
  waiting(after.log, chore, today) == waiting(house.log, chore, today)
}

// Those whom a line's form lists. A trip leaves nobody out.
pub fn Household.possible_doers(self, line: Entry) -> List<Person> {
  claim result == @people.filter(person => match person.moved_out {
    none => true
    some(gone) => person.moved_in <= line.day < gone or line.doers.has(person.id)
  })

  @people.filter(it => it.moved_out is none or it.lives_here(line.day) or line.doers.has(it.id))
}

// Another tab can take someone off the form's list after they were ticked, by moving them out.
pub fn Household.ticked_doers(self, line: Entry, ticked: Set<PersonId>) -> List<PersonId> {
  claim every id: PersonId {
    result.has(id) == (ticked.has(id) and @possible_doers(line).any(person => person.id == id))
  }

  @possible_doers(line).map(person => person.id).filter(id => ticked.has(id))
}

// Gives a line to these doers, or makes it skipped if there are none. `seen` is the line as its
// form was opened on it. Saving over anything else would undo another tab's correction.
pub fn Household.change_doers(edit self, seen: Entry, doers: [PersonId]) {
  spec are_known = every doer in doers { 0 <= Int(doer) < old @people.size }
  claim succeeds == ((old @log).has(seen) and are_known and names_nobody_twice(doers))
  claim if fails { identical(self, old self) }
  claim every at in 0..@log.size {
    if succeeds and @log[at].id == seen.id {
      is_given_to(seen, @log[at], doers, @chore(seen.chore))
    }
  }

  // No line is added, removed or moved, and no other is changed.
  claim identical(self, Household { ..old self, log: @log })
  claim @log.size == old @log.size and every at in 0..@log.size {
    @log[at].id == old @log[at].id and (@log[at].id == seen.id or identical(@log[at], old @log[at]))
  }

  // Unless it goes to or from being skipped, no follow-on is lost, and none is brought up again.
  claim if doers.is_empty() == seen.doers.is_empty() {
    every chore: ChoreId {
      every today: Day {
        waiting(@log, chore, today) == waiting(old @log, chore, today)
      }
    }
  }

  // Saving the same names changes nothing, whatever order they come in.
  claim if are_same_people(doers, seen.doers) { identical(self, old self) }

  at = @log.find(seen) else fail Refusal.out_of_date
  @check_doers(doers)

  // The order of the doers decides who has the odd hundredths.
  if seen.is_done_by(doers) { return }

  if seen.is_skipped() { @log[at].leads_to = @chores[Int(seen.chore)].leads_to }
  if doers.is_empty() { @log[at].leads_to = Set() }
  @log[at].doers = doers

  prove every chore: ChoreId {
    every today: Day {
      seen.is_skipped()
        or doers.is_empty()
        or waiting(@log, chore, today) == waiting(old @log, chore, today)
    }
  } by {
    if not seen.is_skipped() and not doers.is_empty() {
      follow_ons.new_names_change_nothing(old @log, at, @log, chore, today)
    }
  }
}

// This too is only here to be proved. It saves a line's form as it was opened.
pub fn save_as_opened(house: Household, line: Entry) -> Household {
  require house.log.has(line)
  claim succeeds and identical(result, house)

  var after = copy house
  after.change_doers(line, house.ticked_doers(line, Set.of(line.doers)))
  after
}

spec fn are_same_people(a: [PersonId], b: [PersonId]) -> Bool {
  every person: PersonId { a.has(person) == b.has(person) }
}

// Only a chore that was really done leads to anything, and a skipped line has no follow-ons to
// keep.
spec fn is_given_to(was: Entry, now: Entry, doers: [PersonId], chore: Chore) -> Bool {
  are_same_people(now.doers, doers)
    and (now.chore, now.day, now.effort) == (was.chore, was.day, was.effort)
    and match (was.doers.is_empty(), doers.is_empty()) {
      (false, true) => now.leads_to.is_empty()
      (true, false) => now.leads_to == chore.leads_to
      else => now.leads_to == was.leads_to
    }
}

// The chore is given a new id, whichever it came with.
pub fn Household.add_chore(edit self, chore: Chore) -> ignorable ChoreId {
  spec wanted = Chore { ..chore, id: ChoreId(old @chores.size) }
  spec after = old @chores + [wanted]
  claim succeeds == (has_own_name(old @chores, wanted) and are_links_sound(after))
  claim if fails { identical(self, old self) }
  claim if succeeds { result == wanted.id and identical(@chores, after) }
  claim identical(self, Household { ..old self, chores: @chores })

  id = ChoreId(@chores.size)
  added = Chore { ..chore, id }
  @check_chore(added)
  @chores.push(added)
  id
}

pub fn Household.change_chore(edit self, chore: Chore) {
  spec index = Int(chore.id)
  claim succeeds
    == (0 <= index < @chores.size
      and not old @chores[index].is_retired
      and has_own_name(old @chores, chore)
      and are_links_sound((old @chores).with_item_at(index, chore)))
  claim if fails { identical(self, old self) }
  claim if succeeds { identical(@chores, (old @chores).with_item_at(index, chore)) }
  claim identical(self, Household { ..old self, chores: @chores })

  at = position(Int(chore.id), @chores.size)
  if @chores[at].is_retired { fail Refusal.out_of_date }
  @check_chore(chore)
  @chores[at] = chore
}

fn Household.check_chore(self, chore: Chore) {
  claim every after: List<Chore> {
    if is_put_in(@chores, after, chore) {
      succeeds == (has_own_name(@chores, chore) and are_links_sound(after))
    }
  }

  others = @active_chores().filter(other => other.id != chore.id)
  if others.any(other => is_same_name(other.name, chore.name)) { fail Refusal.name_taken }

  for next in chore.leads_to {
    if next != chore.id { _ = position(Int(next), @chores.size) }
  }

  above = upstream(@chores, chore.id)
  prove every after: List<Chore> {
    if is_put_in(@chores, after, chore) {
      links.has_a_circle(after)
        == (not chore.is_retired and above.any(id => chore.leads_to.has(id)))
    }
  } by {
    links.circle_needs_a_link_back(@chores, after, chore, above)
  }

  if not chore.is_retired and above.any(id => chore.leads_to.has(id)) { fail Refusal.circular }
}

spec fn has_own_name(all: [Chore], chore: Chore) -> Bool {
  every other in all {
    other.id == chore.id or other.is_retired or not is_same_name(other.name, chore.name)
  }
}

pub fn Household.retire_chore(edit self, id: ChoreId) {
  claim succeeds == (0 <= Int(id) < @chores.size)
  claim if fails { identical(self, old self) }
  claim if succeeds {
    identical(@chores, (old @chores).with_item_at(Int(id), Chore {
      ..old @chore(id),
      is_retired: true,
    }))
  }

  claim identical(self, Household { ..old self, chores: @chores })

  @chores[position(Int(id), @chores.size)].is_retired = true
}

pub fn Household.move_in(edit self, name: Name, today: Day) -> ignorable PersonId {
  spec newcomer = Person { id: PersonId(old @people.size), name, moved_in: today }
  claim succeeds == is_name_free(old @people, newcomer.id, name)
  claim if fails { identical(self, old self) }
  claim if succeeds {
    result == newcomer.id and @people == old @people + [newcomer]
  }

  claim identical(self, Household { ..old self, people: @people })

  id = PersonId(@people.size)
  @check_name(id, name)
  @people.push(Person { id, name, moved_in: today })
  id
}

pub type PersonChange =
  | rename(Name)
  | add_trip(Trip)
  | cancel_trip(Trip)
  | come_home(Day)
  | move_out(Day)

pub fn Household.change_person(edit self, id: PersonId, change: PersonChange) {
  spec is_allowed = change is not :rename(name) or is_name_free(old @people, id, name)
  claim succeeds
    == (0 <= Int(id) < @people.size and old @person(id).moved_out is none and is_allowed)
  claim if fails { identical(self, old self) }
  claim if succeeds { is_changed_as_asked(old @person(id), @person(id), change) }

  // A trip stays as it was given, until it's the one that's removed or come home from.
  claim if succeeds and change is :add_trip(trip) { @person(id).trips.has(trip) }
  claim if succeeds {
    every trip in old @person(id).trips { @person(id).trips.has(trip) or ends_trip(change, trip) }
  }

  // Everyone and everything else is left alone.
  claim identical(self, Household { ..old self, people: @people })
  claim @people.size == old @people.size
  claim every other in old @people { other.id == id or @person(other.id) == other }

  at = position(Int(id), @people.size)
  if @people[at].moved_out is not none { fail Refusal.out_of_date }
  if change is :rename(name) { @check_name(id, name) }

  edit person = @people[at]
  match change {
    :rename(name) => person.name = name
    :add_trip(trip) => person.add_trip(trip)
    :cancel_trip(trip) => person.trips.retain(other => other != trip)
    :come_home(today) => person.come_home(today)
    :move_out(today) => person.moved_out = today
  }
}

spec fn ends_trip(change: PersonChange, trip: Trip) -> Bool {
  match change {
    :cancel_trip(canceled) => canceled == trip
    :come_home(today) => trip.first <= today <= trip.last
    else => false
  }
}

spec fn is_changed_as_asked(was: Person, now: Person, change: PersonChange) -> Bool {
  is_rest_kept = now == Person { ..was, trips: now.trips }
  match change {
    :rename(name) => now == Person { ..was, name }
    :move_out(today) => now == Person { ..was, moved_out: today }
    :cancel_trip(trip) => is_rest_kept and now.trips == was.trips.filter(other => other != trip)
    :add_trip(trip) => is_rest_kept and every day: Int {
      is_on_a_trip(now.trips, day)
        == (is_on_a_trip(was.trips, day) or trip.first <= day <= trip.last)
    }
    :come_home(today) => is_rest_kept and every day: Int {
      is_on_a_trip(now.trips, day) == is_still_away(was.trips, today, day)
    }
  }
}

spec fn is_name_free(housemates: [Person], id: PersonId, name: Name) -> Bool {
  every other in housemates {
    other.id == id or other.moved_out is not none or not is_same_name(other.name, name)
  }
}

fn Household.check_name(self, id: PersonId, name: Name) {
  if @residents().any(other => other.id != id and is_same_name(other.name, name)) {
    fail Refusal.name_taken
  }
}
