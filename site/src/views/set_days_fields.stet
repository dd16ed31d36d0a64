// The part of the chore form that chooses set days.
import locale
import ../clock
import ../rules/calendar { Day }
import ../rules/set_days { Draft, Weekday }
import ../words

// This is none until the draft makes a pattern, and for days that are off the end of the calendar.
fn preview(draft: Draft) -> Text? {
  days = draft.read() catch _ { return none }
  var dates = List<Text>()
  for day in days.next_three(clock.today) {
    dates.push(words.weekday_and_date(try Day.of(day), clock.today))
  }

  dates.join(" · ")
}

pub view SetDaysFields(edit draft: Draft) {
  fn tick(weekday: Weekday, is_ticked: Bool) {
    if is_ticked { @draft.weekdays.add(weekday) } else { @draft.weekdays.swap_remove(weekday) }
  }

  <div class="weekdays" role="group" aria-label="Weekdays">
    for weekday in 1..=7 {
      <label>
        {locale.weekday_name(weekday, short: true)}
        <input
          type="checkbox"
          aria-label={locale.weekday_name(weekday)}
          checked={@draft.weekdays.has(weekday)}
          on.change={tick(weekday, checked)}
        />
      </label>
    }
  </div>
  <div class="pair">
    <label>"Weeks between" <input inputmode="numeric" value={edit @draft.weeks}/></label>
    <label>"Starting" <input type="date" value={edit @draft.start}/></label>
  </div>
  <p class="preview" role="status">
    if preview(@draft) is some(dates) {
      "Next: {dates}"
    } else {
      "Choose the weekdays, 1 to 4 weeks and a start to see the next set days."
    }
  </p>
}
