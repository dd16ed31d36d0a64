// Everything that a household keeps. Its parts have every way in which it can change.
import json { Json }
import ./calendar { Day }
import ./chores { Chore, ChoreId }
import ./entries {
  Entry, each_once, has_same_follow_ons, is_log_sound, is_same_work, mend_log, names_nobody_twice,
}
import ./follow_ons { waiting }
import ./links { are_links_sound, is_put_in, mend_links, upstream }
import ./names { Name, is_same_name }
import ./people { Person, PersonId, Trip, is_on_a_trip, is_still_away }

part household/chore_changes, household/log_changes, household/people_changes
part household/only_proved, household/reading

pub table Refusal | message: Str {
  name_taken      | "That name is already in use."
  circular        | "That would go round in a circle, and none of those chores would ever come up."
  named_twice     | "Someone was named twice."
  out_of_date     | "The household was changed in another tab. Please try again."
  unreadable      | "Nothing can be changed while the saved household can't be read."
  log_full        | "This household's log can't take any more lines."
}

pub type Household {
  pub readonly people: List<Person> = [],
  pub readonly chores: List<Chore> = [],
  pub readonly log: List<Entry> = [],
  next_entry: Int = 0,
}
  // Nobody and no chore is ever deleted, so a position serves as an id.
  claim every i in 0..@people.size { Int(@people[i].id) == i }
  claim every i in 0..@chores.size { Int(@chores[i].id) == i }
  // A chore only leads to chores that exist, and never round in a circle.
  claim are_links_sound(@chores)
  // The log only names chores and people that exist.
  claim every entry in @log {
    0 <= Int(entry.chore) < @chores.size and entry.id < @next_entry
  }
  claim every entry in @log {
    every doer in entry.doers { 0 <= Int(doer) < @people.size }
  }
  claim is_log_sound(@log, @chores.size)
  // The count of lines can always go up without overflowing.
  claim @next_entry < Int.max_value()

pub fn Household.new() -> Household { Household {} }

pub fn Household.person(self, id: PersonId) -> read Person { @people[Int(id)] }
pub fn Household.chore(self, id: ChoreId) -> read Chore { @chores[Int(id)] }

pub fn Household.residents(self) -> List<Person> { @people.filter(it => it.moved_out is none) }
pub fn Household.active_chores(self) -> List<Chore> { @chores.filter(it => not it.is_retired) }

// A form can outlive the household that it was opened on, so its ids have to be checked.
fn position(id: Int, size: Size) -> Size {
  if id < 0 or id >= size { fail Refusal.out_of_date }
  id
}
