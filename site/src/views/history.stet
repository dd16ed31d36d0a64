// The log, as a table to search and to correct.
import fields
import icons { Icon }
import time
import viewport
import extra/data_table { DataTable, Query }
import ../asking { is_sure, show_refusal }
import ../clock
import ../rules/entries { Entry }
import ../state
import ../words
import ./line_dialog { LineDialog }
import ./marks { tint }
import ./typed_dates { TypedDate, dates_in }

// In pixels. The table would stack each line as a card on an upright tablet, as it does on a phone.
const narrowest_tablet = 720

// A line sorts by its `date`, and the search also reads `when`.
data Line { id: Int, chore: Text, room: Text, date: time.Date, when: Text, who: Text, points: Int }
Line is fields.Fields

fn line_for(entry: Entry, when: Str) -> Line {
  chore = state.house.chore(entry.chore)
  names = entry.doers.map(id => "{state.house.person(id).name}")
  Line {
    id: entry.id,
    chore: chore.name,
    room: chore.room.label,
    date: time.Date.from_day_number(entry.day),
    when,
    who: if entry.is_skipped() { "Skipped" } else { names.join(", ") },
    points: if entry.is_skipped() { 0 } else { entry.effort },
  }
}

// The table looks for each word by itself, and would find the 2 of "Feb 2" in any line of 2027. So
// it's only given the lines of that date, each with the words for it to find.
fn lines_on(dates: [TypedDate], lines: [Line]) -> List<Line> {
  typed = dates.map(date => date.words).join(" ")
  lines
    .filter(line => dates.all(date => date.is_on(line.date)))
    .map(line => Line { ..line, when: "{line.when} {typed}" })
}

fn entry_for(line: Line) -> Entry? { state.house.log.last_where(entry => entry.id == line.id) }

action ask_to_remove(line: Line) {
  skip if running

  entry = entry_for(line) else return
  question = "Remove “{line.chore}” from the log?"
  detail = "Everything will be worked out as if it hadn't been logged."
  if await is_sure(question, detail, "Remove") {
    state.remove_entry(entry) catch refusal { show_refusal(refusal) }
  }
}

pub view History() {
  var in_dialog: Entry? = none
  var query = Query {}

  // Wording a day is slow, so it's done once for all of that day's lines.
  live days = Set.of(state.house.log.map(entry => entry.day)).keys()
  live whens = Map.of(@days, day => (day, words.day(day, clock.today)))
  live lines = state.house.log.reversed().map(entry => line_for(entry, @whens[entry.day]))
  live dates = dates_in(@query.search)
  live rows = if @dates.is_empty() { @lines } else { lines_on(@dates, @lines) }
  live columns = [
    data_table.column("chore", "Chore", cell_class: "log-chore"),
    data_table.column("date", "When", cell_class: "log-date", also_shows: ["when"]),
    data_table.column("who", "Who", cell_class: "log-who"),
    data_table.column("room", "Room", filter: true),
    data_table.column("points", "Points"),
    data_table.actions_column("Corrections", width: 88),
  ]
  live table = data_table.table(
    @rows,
    line => "{line.id}",
    @columns,
    @query,
    default_sort: "-date",
    on.query: @query = value,
  )

  <section>
    <hgroup>
      <h2>"Who did what"</h2>
      <p>"If the wrong name was tapped, or a helper was forgotten, change its line here."</p>
    </hgroup>
    <div class="panel padded">
      <DataTable
        table={@table}
        label="Chores done"
        empty="Nothing has been logged yet."
        cards={viewport.width < narrowest_tablet}
      >
        view cell(line, field) {
          match field {
            "date" => "{words.day(line.date.day_number(), clock.today)}"
            "who" => if entry_for(line) is some(entry) { <Doers entry={entry}/> }
            "actions" => <div class="corrections">
              <button
                class="ghost icon"
                aria-label="Change {line.chore}, {line.who}"
                on.click={@in_dialog = entry_for(line)}
              >
                <Icon name={icons.pencil}/>
              </button>
              <button
                class="ghost icon"
                aria-label="Remove {line.chore}, {line.who}"
                on.click={ask_to_remove(line)}
              >
                <Icon name={icons.trash_2}/>
              </button>
            </div>
            else => "{@table.cell_text(line, field)}"
          }
        }
      </DataTable>
    </div>
    if @in_dialog is some(entry) {
      <LineDialog key={entry.id} original={entry} on.close={@in_dialog = none}/>
    }
  </section>
}

view Doers(entry: Entry) {
  if entry.is_skipped() { <span class="muted">"Skipped"</span> }
  for i, part in entry.earned() key i {
    <span class="doer tint-{tint(part.person)}">
      {state.house.person(part.person).name}
      if entry.doers.size > 1 { <small>" {words.amount(part.amount)}"</small> }
    </span>
  }
}
