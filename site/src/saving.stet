// Keeps the household in the browser's storage, where a save can fail and another tab can get in
// first. This is a part, so that nothing outside state.stet can call `save`.
part of state

const storage_key = "household"

// The area is the one that outlasts a crash, since a kitchen tablet's battery will run out.
live store = storage.slot(storage_key, example(clock.today), area: :unsent, shows_notice: false)

// While it has a change that it couldn't save, the slot neither takes another tab's save nor saves
// over one. So that's left to `give_way`.
live other_tabs = storage.watch(storage_key, on.outside_change: give_way())

// What was in storage when the latest save failed.
var failed_over: Text? = none

// How often this tab has given up its unsaved changes, and how often a person or a chore went with
// them.
pub var losses = 0
var losses_of_people_or_chores = 0

// Which ids something is holding on to.
pub type Ids =
  | people_and_chores  // Every form holds these. One for a line compares the whole line as well.
  | lines              // An Undo or a question may hold these too, and so goes after any loss.

// An id means the same thing for as long as its numbering stays equal. Every household counts from
// 0, and the other tab may have used the ids of what this one lost.
pub data Numbering { edition: Text, losses: Int }

pub fn numbering(ids: Ids) -> Numbering {
  Numbering {
    edition: @store.value.edition,
    losses: match ids {
      :people_and_chores => @losses_of_people_or_chores
      :lines => @losses
    },
  }
}

fn save<R: Owned>(make_change: pure fn(edit Saved) -> R fails Refusal) -> R {
  shown = catch_up(:people_and_chores)
  outcome = @store.change(saved => {
    // The slot has just read the storage again, and may have found another household there.
    refuse_if_stale(shown, Numbering { ..shown, edition: saved.edition })
    make_change(edit saved)
  })

  if @store.has_failed { @failed_over = stored_text() }
  outcome
}

// This tab may have slept through another's save. It takes that now, and only goes on if these ids
// still mean what they did on its screen.
fn catch_up(ids: Ids) -> ignorable Numbering {
  shown = numbering(ids)
  give_way()
  if is_overtaken() { fail Refusal.unreadable }
  refuse_if_stale(shown, numbering(ids))
  shown
}

fn refuse_if_stale(shown: Numbering, now: Numbering) {
  if now != shown { fail Refusal.out_of_date }
}

// Takes what another tab has saved since a save failed here, in place of what wasn't saved. If the
// storage has been cleared instead, this tab has the only copy.
fn give_way() {
  if not is_overtaken() { return }
  var next = @store.value
  if stored_text() is some(text) { next = json.try_decode<Saved>(text) else return }

  if next != @store.value { @losses += 1 }
  if not keeps_people_and_chores(@house, next.house) { @losses_of_people_or_chores += 1 }
  @store.set(next)
  @failed_over = stored_text()
}

fn is_overtaken() -> Bool { @store.has_failed and stored_text() != @failed_over }

fn stored_text() -> Text? { Storage.get(:unsent, storage_key) }

// One that has been renamed can't be told from another that has taken its id.
fn keeps_people_and_chores(mine: Household, theirs: Household) -> Bool {
  mine.people.all(person => theirs.people.get(Int(person.id))?.name == person.name)
    and mine.chores.all(chore => theirs.chores.get(Int(chore.id))?.name == chore.name)
}
