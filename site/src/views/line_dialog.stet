// Changes who did a line of the log.
import widgets/dialog
import ../asking { show_refusal }
import ../clock
import ../rules/entries { Entry }
import ../state
import ../words
import ./doer_picker { DoerPicker }

// `original` is the line as it was when the form was opened.
pub view LineDialog(original: Entry, on.close) {
  var ticked = Set.of(original.doers)

  live chore = state.house.chore(original.chore)
  live doers = state.house.ticked_doers(original, @ticked)

  fn save() {
    state.change_doers(original, @doers) catch refusal { show_refusal(refusal) }
    on.close()
  }

  <dialog.Dialog aria-label={@chore.name} on.close={on.close()}>
    <form on.submit={save()}>
      <hgroup>
        <h2>{@chore.name}</h2>
        <p>{words.day(original.day, clock.today)}</p>
      </hgroup>
      <DoerPicker listed={state.house.possible_doers(original)} ticked={edit @ticked}/>
      <footer>
        <button type="button" on.click={on.close()}>"Cancel"</button>
        <button class="primary">
          if @doers.is_empty() { "Save as skipped" } else { "Save" }
        </button>
      </footer>
    </form>
  </dialog.Dialog>
}
