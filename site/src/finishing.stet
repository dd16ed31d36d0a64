// Logs a chore, and offers to undo it.
import locale
import widgets/toasts
import ./asking { show_refusal, while_it_stands }
import ./clock
import ./lists
import ./rules/calendar { Day }
import ./rules/chores { Chore }
import ./rules/entries { Entry }
import ./rules/people { PersonId }
import ./state
import ./words

// Returns false if it's refused.
pub fn finish(chore: Chore, doers: List<PersonId>, day: Day) -> ignorable Bool {
  entry = state.record(chore.id, doers, day) catch refusal {
    show_refusal(refusal)
    return false
  }

  offer_undo(chore, entry)
  true
}

// Only the latest chore has a toast, so that they don't pile up over the buttons.
action offer_undo(chore: Chore, entry: Entry) {
  restart if running

  var message = "{chore.name}: {who_earned(entry)}"
  if lists.job_on_set_days(chore.id) is some(job) and Day.of(job.due) is some(due) {
    message.add(". Now due {words.weekday_and_date(due, clock.today)}.")
  }

  if await while_it_stands(() => await toasts.show_with_button(message, "Undo", kind: :success)) {
    state.remove_entry(entry) catch refusal { show_refusal(refusal) }
  }
}

fn who_earned(entry: Entry) -> Text {
  if entry.is_skipped() { return "skipped" }
  locale.list(
    entry.earned()
      .map(part => "{words.in_points(part.amount)} to {state.house.person(part.person).name}")
  )
}
