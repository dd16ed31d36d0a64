// The household as it's saved in this browser, and every change that the screens make to it.
import json { Json }
import page
import storage
import ./clock
import ./rules/calendar { Day }
import ./rules/chores { Chore, ChoreId }
import ./rules/entries { Entry }
import ./rules/example { example_household }
import ./rules/household { Household, PersonChange, Refusal }
import ./rules/names { Name }
import ./rules/people { Person, PersonId }

// Every household numbers its people and chores from 0, so an id only means something beside the
// `edition`, which is new each time that the household is replaced.
pub data Saved { house: Household, is_example: Bool = false, edition: Text = "" }
pub Saved is Json

const storage_key = "household"

// The area is the one that outlasts a crash, since a kitchen tablet's battery will run out.
live store = storage.slot(storage_key, example(clock.today), area: :unsent, shows_notice: false)

// While it has a change that it couldn't save, the slot neither takes another tab's save nor saves
// over one. So that's left to `give_way`.
live other_tabs = storage.watch(storage_key, on.outside_change: give_way())

// What was in storage when the latest save failed.
var failed_over: Text? = none

// How often this tab has given up its unsaved changes, and how often that took a person or a chore
// from its id. The other tab may have used the same ids for something else.
pub var losses = 0
var renumberings = 0

// When the first of these changes, no id means what it did. When the second does, no line's does.
pub live edition = "{@store.value.edition}/{@renumberings}"
pub live log_edition = "{@edition}/{@losses}"

pub live is_example = @store.value.is_example
pub live is_unreadable = @store.is_unreadable
pub live has_save_failed = @store.has_failed

pub live house = @store.value.house

fn example(day: Day) -> Saved {
  Saved { house: example_household(day), is_example: true, edition: "example" }
}

fn stored_text() -> Text? { Storage.get(:unsent, storage_key) }

fn is_overtaken() -> Bool { @store.has_failed and stored_text() != @failed_over }

fn keeps_ids(mine: Household, theirs: Household) -> Bool {
  mine.people.all(person => theirs.people.get(Int(person.id))?.name == person.name)
    and mine.chores.all(chore => theirs.chores.get(Int(chore.id))?.name == chore.name)
}

// Takes what another tab has saved since a save failed here, in place of what wasn't saved. If the
// storage has been cleared instead, this tab has the only copy.
fn give_way() {
  if not is_overtaken() { return }
  var next = @store.value
  if stored_text() is some(text) { next = json.try_decode<Saved>(text) else return }

  if next != @store.value { @losses += 1 }
  if not keeps_ids(@house, next.house) { @renumberings += 1 }
  @store.set(next)
  @failed_over = stored_text()
}

fn save<R: Owned>(make_change: pure fn(edit Saved) -> R fails Refusal) -> R {
  shown = @edition
  give_way()  // This tab may have slept through the other's save.
  if is_overtaken() { fail Refusal.unreadable }
  if @edition != shown { fail Refusal.out_of_date }

  outcome = @store.change(make_change)
  if @store.has_failed { @failed_over = stored_text() }
  outcome
}

// A tab that was asleep may still show a household that has since been replaced.
fn change_house<R: Owned>(make_change: pure fn(edit Household) -> R fails Refusal) -> R {
  if @is_unreadable { fail Refusal.unreadable }
  shown = @store.value.edition
  save(saved => {
    if saved.edition != shown { fail Refusal.out_of_date }
    make_change(edit saved.house)
  })
}

pub fn record(chore: ChoreId, doers: [PersonId], day: Day) -> Entry {
  change_house(it => it.record(chore, doers, day))
}

pub fn remove_entry(entry: Entry) {
  shown = @log_edition
  give_way()
  if @log_edition != shown { fail Refusal.out_of_date }
  change_house(it => it.remove_entry(entry))
}

pub fn change_doers(seen: Entry, doers: [PersonId]) {
  // Even a save that changes nothing would keep the untouched example, as if it were someone's own.
  if seen.is_done_by(doers) and stored_text() is none { return }
  change_house(it => it.change_doers(seen, doers))
}

pub fn move_in(name: Name) {
  day = clock.today
  _ = change_house(it => it.move_in(name, day))
}

pub fn change_person(id: PersonId, change: PersonChange) {
  change_house(it => it.change_person(id, change))
}

pub fn add_chore(chore: Chore) { _ = change_house(it => it.add_chore(chore)) }

// `seen` is what the form was opened on. Saving over anything else would undo another tab's edit.
pub fn change_chore(seen: Chore, chore: Chore) {
  change_house(it => {
    if not it.chores.has(seen) { fail Refusal.out_of_date }
    it.change_chore(chore)
  })
}

pub fn rename(seen: Person, name: Name) {
  change_house(it => {
    if it.people.get(Int(seen.id))?.name != seen.name { fail Refusal.out_of_date }
    it.change_person(seen.id, :rename(name))
  })
}

pub fn retire_chore(id: ChoreId) { change_house(it => it.retire_chore(id)) }

pub fn has_saved_anything() -> Bool { @store.found is not none or @is_unreadable }

// Nobody has agreed to erase what this tab hasn't yet shown.
pub fn replace_everything(next: Saved) {
  shown = @store.value
  replacement = Saved { ..next, edition: page.uuid() }
  save(saved => {
    if saved != shown { fail Refusal.out_of_date }
    saved = replacement
  })
}

// What can't be read is given as it is, since someone may be able to mend it by hand.
pub fn backup_text() -> Text {
  // This tab may have slept through a change.
  give_way()
  @store.read_again()
  if @is_unreadable and stored_text() is some(text) { return text }
  json.encode(Saved { house: @house, is_example: @is_example })
}

pub fn read_backup(text: Str) -> Saved? {
  saved = try json.try_decode<Saved>(text)
  if saved.house.is_believable() { saved } else { none }
}
