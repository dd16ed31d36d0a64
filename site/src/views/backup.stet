// Takes the household off this device as a file, brings it back, or starts over.
import browser
import icons { Icon }
import time
import uploads
import widgets/toasts
import ../clock
import ../replacing { replace_household }
import ../state
import ./start_dialog { StartDialog }

fn download() {
  name = "chores-{time.Date.from_day_number(clock.today)}.json"
  Files.download(File([state.backup_text()], name))
}

action restore(file: File) {
  skip if running

  text = await Files.read_text(file)
  if text is some(contents) and state.read_backup(contents) is some(saved) {
    if await replace_household(saved) { toasts.show("The backup is restored.", kind: :success) }
  } else {
    toasts.show("That file isn't a backup of a household.", kind: :error)
  }
}

pub view Backup() {
  var is_starting = false

  <section>
    <hgroup>
      <h2>"Safekeeping"</h2>
      <p>
        "Everything is kept in this browser and nowhere else, so download a backup now and then."
      </p>
    </hgroup>
    <div class="row">
      <button on.click={download()}><Icon name={icons.download}/>"Download a backup"</button>
      <uploads.FileButton
        accept=".json"
        multiple={false}
        on.files={for file in value { restore(file) }}
      >
        <Icon name={icons.upload}/>"Restore a backup"
      </uploads.FileButton>
      <button class="ghost danger" on.click={@is_starting = true}>"Start a new household"</button>
    </div>
    if @is_starting { <StartDialog on.close={@is_starting = false}/> }
  </section>
}
