// Where housemates move in, are renamed and move out.
import icons { Icon }
import widgets/dialog
import ../asking { is_sure, problem_saving, show_refusal }
import ../clock
import ../rules/names { Name, read_name }
import ../rules/people { Person }
import ../state
import ./marks { Face }

type Editing = nobody | newcomer | resident(Person)

pub view Residents() {
  var editing = Editing.nobody

  <section>
    <header>
      <h2>"Housemates"</h2>
      <button on.click={@editing = :newcomer}><Icon name={icons.plus}/>"Add a housemate"</button>
    </header>
    <div class="row">
      for person in state.house.residents() {
        <button
          class="plain panel resident"
          aria-label="Change {person.name}"
          on.click={@editing = :resident(person)}
        >
          <Face person={person}/>
          <b>{person.name}</b>
          <Icon name={icons.pencil}/>
        </button>
      }
    </div>
    match @editing {
      :nobody => {}
      :newcomer => <PersonDialog key="new" original={none} on.close={@editing = :nobody}/>
      :resident(person) => <PersonDialog
        key={person.id}
        original={person}
        on.close={@editing = :nobody}
      />
    }
  </section>
}

view PersonDialog(original: Person?, on.close) {
  var typed: Text = original?.name else ""
  var problem: Text? = none

  fn store(name: Name) {
    if original is some(person) { state.rename(person, name) } else { state.move_in(name) }
  }

  fn save() {
    name = read_name(@typed) else return
    @problem = problem_saving(() => store(name))
    if @problem is none { on.close() }
  }

  action ask_to_move_out(person: Person) {
    skip if running

    detail = "They'll owe nothing from today on, and what they did stays in the log."
    if await is_sure("Has {person.name} moved out?", detail, "Yes, moved out") {
      state.change_person(person.id, :move_out(clock.today)) catch refusal { show_refusal(refusal) }
      await on.close()
    }
  }

  <dialog.Dialog aria-label="Housemate" on.close={on.close()}>
    <form on.submit={save()}>
      <hgroup>
        <h2>{original?.name else "A new housemate"}</h2>
        if original is none { <p>"They owe nothing for the days before today."</p> }
      </hgroup>
      <label>"Name" <input value={edit @typed} autocomplete="off"/></label>
      if @problem is some(message) { <p class="alert danger" role="alert">{message}</p> }
      <footer>
        if original is some(person) and state.house.residents().size > 1 {
          <button type="button" class="ghost danger aside" on.click={ask_to_move_out(person)}>
            "Move out"
          </button>
        }
        <button type="button" on.click={on.close()}>"Cancel"</button>
        <button class="primary" disabled={read_name(@typed) is none}>"Save"</button>
      </footer>
    </form>
  </dialog.Dialog>
}
