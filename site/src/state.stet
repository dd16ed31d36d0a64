// The household as it's saved in this browser, and every change that the screens make to it.
import json { Json }
import page
import storage
import ./clock
import ./rules/calendar { Day }
import ./rules/chores { Chore, ChoreId }
import ./rules/entries { Entry }
import ./rules/example { example_household }
import ./rules/household { Household, PersonChange, Refusal }
import ./rules/names { Name }
import ./rules/people { Person, PersonId }

part saving

// The `edition` is new each time that the household is replaced.
pub data Saved { house: Household, is_example: Bool = false, edition: Text = "" }
pub Saved is Json

pub live is_example = @store.value.is_example
pub live is_unreadable = @store.is_unreadable
pub live has_save_failed = @store.has_failed

pub live house = @store.value.house

fn example(day: Day) -> Saved {
  Saved { house: example_household(day), is_example: true, edition: "example" }
}

// A form's change goes through here, and needs no check of its own for a stale tab. If it could
// undo another tab's edit, it also compares what the form was opened on, as `change_chore` does.
fn change_house<R: Owned>(make_change: pure fn(edit Household) -> R fails Refusal) -> R {
  if @is_unreadable { fail Refusal.unreadable }
  save(saved => make_change(edit saved.house))
}

pub fn record(chore: ChoreId, doers: [PersonId], day: Day) -> Entry {
  change_house(it => it.record(chore, doers, day))
}

// This removes the line whatever its doers have become, so a lost one could be taken for another.
pub fn remove_entry(entry: Entry) {
  catch_up(:lines)
  change_house(it => it.remove_entry(entry))
}

pub fn change_doers(seen: Entry, doers: [PersonId]) {
  // Even a save that changes nothing would keep the untouched example, as if it were someone's own.
  if seen.is_done_by(doers) and stored_text() is none { return }
  change_house(it => it.change_doers(seen, doers))
}

pub fn move_in(name: Name) {
  day = clock.today
  _ = change_house(it => it.move_in(name, day))
}

pub fn change_person(id: PersonId, change: PersonChange) {
  change_house(it => it.change_person(id, change))
}

pub fn add_chore(chore: Chore) { _ = change_house(it => it.add_chore(chore)) }

// `seen` is what the form was opened on. Saving over anything else would undo another tab's edit.
pub fn change_chore(seen: Chore, chore: Chore) {
  change_house(it => {
    if not it.chores.has(seen) { fail Refusal.out_of_date }
    it.change_chore(chore)
  })
}

pub fn rename(seen: Person, name: Name) {
  change_house(it => {
    if it.people.get(Int(seen.id))?.name != seen.name { fail Refusal.out_of_date }
    it.change_person(seen.id, :rename(name))
  })
}

pub fn retire_chore(id: ChoreId) { change_house(it => it.retire_chore(id)) }

pub fn has_saved_anything() -> Bool { @store.found is not none or @is_unreadable }

// Nobody has agreed to erase what this tab hasn't yet shown.
pub fn replace_everything(next: Saved) {
  shown = @store.value
  replacement = Saved { ..next, edition: page.uuid() }
  save(saved => {
    if saved != shown { fail Refusal.out_of_date }
    saved = replacement
  })
}

// What can't be read is given as it is, since someone may be able to mend it by hand.
pub fn backup_text() -> Text {
  // This tab may have slept through a change.
  give_way()
  @store.read_again()
  if @is_unreadable and stored_text() is some(text) { return text }
  json.encode(Saved { house: @house, is_example: @is_example })
}

pub fn read_backup(text: Str) -> Saved? {
  saved = try json.try_decode<Saved>(text)
  if saved.house.is_believable() { saved } else { none }
}
