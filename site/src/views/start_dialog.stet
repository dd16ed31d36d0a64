// Starts a household from its names.
import widgets/dialog
import ../clock
import ../replacing { replace_household }
import ../rules/names { read_name }
import ../rules/starter { new_household }
import ../state { Saved }

pub view StartDialog(on.close) {
  var typed: List<Text> = ["", "", "", ""]
  var has_usual_chores = true
  var problem: Text? = none

  live housemates = @typed.filter_map(name => read_name(name))

  action start() {
    skip if running

    house = new_household(@housemates, @has_usual_chores, clock.today) catch _ {
      @problem = "Give each of you a different name."
      return
    }

    if await replace_household(Saved { house }) { await on.close() }
  }

  <dialog.Dialog aria-label="Who lives here?" on.close={on.close()}>
    <form on.submit={start()}>
      <hgroup>
        <h2>"Who lives here?"</h2>
        <p>"Leave a name blank if there are fewer of you. You can add more later."</p>
      </hgroup>
      <div class="pair">
        for i in 0..@typed.size {
          <label>"Housemate {i + 1}" <input value={edit @typed[i]} autocomplete="off"/></label>
        }
      </div>
      <label>
        <input type="checkbox" checked={edit @has_usual_chores}/>"Start with the usual chores"
      </label>
      if @problem is some(message) { <p class="alert danger" role="alert">{message}</p> }
      <footer>
        <button type="button" on.click={on.close()}>"Cancel"</button>
        <button class="primary" disabled={@housemates.is_empty()}>"Move in"</button>
      </footer>
    </form>
  </dialog.Dialog>
}
