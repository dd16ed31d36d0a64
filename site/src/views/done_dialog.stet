// Logs a chore when one tap won't do: it was shared, done on an earlier day, or not needed.
import widgets/dialog
import ../clock
import ../finishing
import ../lists
import ../rules/agenda { possible_days }
import ../rules/calendar { Day }
import ../rules/jobs { Job }
import ../rules/people { PersonId }
import ../state
import ../words
import ./doer_picker { DoerPicker }

pub view DoneDialog(job: Job, on.close) {
  var ticked = Set<PersonId>()

  // None is today, so a form that's left open overnight doesn't log yesterday by itself.
  var earlier_day: Day? = none

  live chosen_day = @earlier_day else clock.today
  live doers = state.house.residents().map(person => person.id).filter(id => @ticked.has(id))
  live offered = possible_days(state.house, job, clock.today)
  live days = if @earlier_day is some(day) and not @offered.has(day) {
    @offered + [day]
  } else {
    @offered
  }

  // The form shows the day that it would log, even if that's no longer offered.
  tested claim @days.has(@chosen_day)

  // This goes by the list as it is now, since another tab may have logged the chore meanwhile.
  live is_skip_idle = lists.job_on_set_days(job.chore.id) is some(listed)
    and listed.set_days() is some(set_days)
    and not set_days.would_settle(listed.due, @chosen_day, clock.today)

  fn log(who: List<PersonId>) {
    finishing.finish(job.chore, who, @chosen_day)
    on.close()
  }

  <dialog.Dialog aria-label={job.chore.name} on.close={on.close()}>
    <form on.submit={if not @doers.is_empty() { log(@doers) }}>
      <hgroup>
        <h2>{job.chore.name}</h2>
        <p>
          "It's worth {job.chore.effort.with_noun("point", "points")} in all, however many of you did it."
        </p>
      </hgroup>
      <DoerPicker listed={state.house.residents()} ticked={edit @ticked}/>
      <label>
        "When"
        <select value={edit @earlier_day}>
          for day in @days {
            <option value={if day == clock.today { "" } else { "{day}" }}>
              {words.day(day, clock.today)}
            </option>
          }
        </select>
      </label>
      if @is_skip_idle {
        <small class="muted">
          "It can't be skipped for that day, since it would be due just the same."
        </small>
      }
      <footer>
        <button type="button" class="ghost aside" disabled={@is_skip_idle} on.click={log([])}>
          "Skip it this time"
        </button>
        <button type="button" on.click={on.close()}>"Cancel"</button>
        <button class="primary" disabled={@doers.is_empty()}>"Log it"</button>
      </footer>
    </form>
  </dialog.Dialog>
}
