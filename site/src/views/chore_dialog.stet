// Adds a chore, or changes one.
import locale
import text_search
import time { Date }
import widgets/combobox { MultiSelect, Option }
import widgets/dialog
import ../asking { is_sure, problem_saving, show_refusal }
import ../clock
import ../rules/agenda { triggers_of }
import ../rules/chores { Chore, ChoreId, Effort, Interval, Room, first_due_after_saving }
import ../rules/names { read_name }
import ../rules/set_days { Draft, SetDays }
import ../state
import ./set_days_fields { SetDaysFields }

const usual_interval = 7

table Timing   | label: Str {
  days_between | "Days between"
  set_days     | "Set days"
}

fn draft_of(saved: SetDays?) -> Draft {
  days = saved
    else return Draft { weekdays: Set(), weeks: 1, start: Date.from_day_number(clock.today) }
  Draft { weekdays: days.weekdays, weeks: days.weeks, start: Date.from_day_number(days.start) }
}

// `original` is none for a new chore.
pub view ChoreDialog(original: Chore?, on.close) {
  var name: Text = original?.name else ""
  var room = original?.room else Room.kitchen
  var effort: Effort? = original?.effort else 3
  var interval: Interval? = original?.interval else usual_interval
  var timing: Timing = if original?.set_days is none { :days_between } else { :set_days }
  var draft = draft_of(original?.set_days)
  var leads_to = original?.leads_to else Set<ChoreId>()
  var problem: Text? = none

  live triggers = if original is some(chore) { triggers_of(state.house, chore.id) } else { [] }
  live is_follow_on = not @triggers.is_empty()
  live shows_set_days = not @is_follow_on and @timing == :set_days

  // A follow-on's form doesn't show its set days, so it keeps them.
  fn chosen_set_days() -> SetDays? {
    if @is_follow_on { return original?.set_days }
    if @timing == :days_between { return none }
    days = @draft.read()
    days.check_start(original?.set_days, clock.today)
    days
  }

  fn filled_in(set_days: SetDays?) -> Chore? {
    // A chore with set days keeps its days between, whatever was typed before they were hidden.
    days = if @shows_set_days { original?.interval else usual_interval } else { try @interval }
    Chore {
      id: original?.id else state.house.next_chore_id(),
      name: try read_name(@name),
      room: @room,
      effort: try @effort,
      interval: days,
      first_due: first_due_after_saving(original?.first_due, days, clock.today),
      set_days,
      leads_to: @leads_to,
    }
  }

  fn store(chore: Chore) {
    if original is some(seen) { state.change_chore(seen, chore) } else { state.add_chore(chore) }
  }

  fn save() {
    set_days = chosen_set_days() catch mistake {
      @problem = mistake.message
      return
    }

    chore = filled_in(set_days) else {
      @problem = "A chore needs a name, its points and its days."
      return
    }

    @problem = problem_saving(() => store(chore))
    if @problem is none { on.close() }
  }

  action ask_to_retire(chore: Chore) {
    skip if running

    detail = "It won't come up any more. The points that it has earned stay in the log."
    if await is_sure("Retire “{chore.name}”?", detail, "Retire") {
      state.retire_chore(chore.id) catch refusal { show_refusal(refusal) }
      await on.close()
    }
  }

  <dialog.Dialog aria-label="Chore" on.close={on.close()}>
    <form on.submit={save()}>
      <h2>
        if original is none { "A new chore" } else { "Change this chore" }
      </h2>
      <div class="pair">
        <label>"Name" <input value={edit @name} autocomplete="off"/></label>
        <label>
          "Where"
          <select value={edit @room}>
            for choice in Room.all { <option value={choice.name}>{choice.label}</option> }
          </select>
        </label>
        <label>
          "Effort in points"
          <input inputmode="numeric" aria-label="Effort in points" value={edit @effort}/>
          <small>"A point is about five minutes."</small>
        </label>
        if not @is_follow_on {
          <label>
            "How often"
            <select value={edit @timing}>
              for choice in Timing.all { <option value={choice.name}>{choice.label}</option> }
            </select>
          </label>
        }
        if not @shows_set_days {
          <label>
            if @is_follow_on { "Days it can wait" } else { "Days between" }
            <input inputmode="numeric" value={edit @interval}/>
            if @is_follow_on {
              <small>"It comes up after {locale.list(@triggers.map(it => "“{it.name}”"))}."</small>
            }
          </label>
        }
      </div>
      if @shows_set_days { <SetDaysFields draft={edit @draft}/> }
      <FollowOnPicker of={original?.id} chosen={edit @leads_to}/>
      if @problem is some(message) { <p class="alert danger" role="alert">{message}</p> }
      <footer>
        if original is some(chore) {
          <button type="button" class="ghost danger aside" on.click={ask_to_retire(chore)}>
            "Retire it"
          </button>
        }
        <button type="button" on.click={on.close()}>"Cancel"</button>
        <button class="primary">"Save"</button>
      </footer>
    </form>
  </dialog.Dialog>
}

fn option_for(chore: Chore) -> Option { Option { value: "{Int(chore.id)}", label: chore.name } }

view FollowOnPicker(of: ChoreId?, edit chosen: Set<ChoreId>) {
  var typed = ""
  live others = state.house.active_chores().filter(chore => of != chore.id)

  fn choose(options: [Option]) {
    @chosen = Set.of(@others.filter(chore => options.has(option_for(chore))).map(chore => chore.id))
  }

  <div class="stack picker">
    <label for="leads-to">"Leads to"</label>
    <MultiSelect
      id="leads-to"
      chosen={@others.filter(chore => @chosen.has(chore.id)).map(option_for)}
      options={@others.filter(chore => text_search.contains(chore.name, @typed)).map(option_for)}
      on.search={@typed = value}
      on.change={choose(value)}
    />
    <small class="muted">
      "These come up once each time this chore is done, and not by the calendar."
    </small>
  </div>
}
