// The table of the household's chores.
import fields
import icons { Icon }
import locale
import extra/data_table
import ../rules/agenda { triggers_of }
import ../rules/chores { Chore, ChoreId }
import ../state
import ../words
import ./chore_dialog { ChoreDialog }

data Line { id: Int, name: Text, room: Text, points: Int, timing: Text }
Line is fields.Fields

fn line_for(chore: Chore) -> Line {
  Line {
    id: Int(chore.id),
    name: chore.name,
    room: chore.room.label,
    points: chore.effort,
    timing: timing(chore),
  }
}

fn timing(chore: Chore) -> Text {
  triggers = triggers_of(state.house, chore.id).map(trigger => "“{trigger.name}”")
  if triggers.is_empty() {
    if chore.set_days is some(days) { return words.pattern(days) }
    return if chore.interval == 1 { "Every day" } else { "Every {chore.interval} days" }
  }

  "Within {chore.interval.with_noun("day", "days")} of {locale.list(triggers, :disjunction)}"
}

type Editing = nothing | new_chore | chore(Chore)

pub view ChoreList() {
  var editing = Editing.nothing

  live lines = state.house.active_chores().map(chore => line_for(chore))
  live columns = [
    data_table.column("name", "Chore"),
    data_table.column("room", "Room"),
    data_table.column("timing", "How often", sortable: false, cell_class: "wrap"),
    data_table.column("points", "Points"),
    data_table.actions_column("Changes"),
  ]
  live table = data_table.table(@lines, line => "{line.id}", @columns, default_sort: "room")

  <section>
    <header>
      <h2>"Chores"</h2>
      <button on.click={@editing = :new_chore}><Icon name={icons.plus}/>"Add a chore"</button>
    </header>
    <div class="panel padded">
      <data_table.Table table={@table} label="Chores" empty="There are no chores yet.">
        view cell(line, field) {
          if field == "actions" {
            <button
              class="ghost icon"
              aria-label="Change {line.name}"
              on.click={@editing = :chore(state.house.chore(ChoreId(line.id)))}
            >
              <Icon name={icons.pencil}/>
            </button>
          } else {
            "{@table.cell_text(line, field)}"
          }
        }
      </data_table.Table>
      if @table.page_count > 1 { <data_table.Footer table={@table}/> }
    </div>
    match @editing {
      :nothing => {}
      :new_chore => <ChoreDialog key="new" original={none} on.close={@editing = :nothing}/>
      :chore(chore) => <ChoreDialog key={chore.id} original={chore} on.close={@editing = :nothing}/>
    }
  </section>
}
