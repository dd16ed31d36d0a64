// What has to be said above every screen.
import widgets/toasts
import ../state
import ./hold
import ./start_dialog { StartDialog }

// This stays until it's dismissed, since the tab may be out of sight when it happens.
task tell_of_a_loss {
  restart on state.losses

  message = "Another tab saved first, so the changes that this tab hadn't saved are lost."
  if state.losses > 0 { toasts.show(message, kind: :warning, duration: 0s) }
}

pub view Notices() {
  var is_starting = false

  // This comes and goes at once, but only takes or gives up its room when the list moves on.
  if state.has_save_failed or hold.top.has_save_failed {
    <p
      class="alert danger"
      class.floating={not hold.top.has_save_failed}
      class.over={not state.has_save_failed}
      role="alert"
    >
      "This browser couldn't save your last change. Its storage may be full."
    </p>
  }
  if state.is_unreadable {
    <p class="alert danger" role="alert">
      "The household that was saved here couldn't be read, so this is an example. Under Setup you can download what was saved, restore a backup or start a new household."
    </p>
  } else if state.is_example {
    <aside class="example">
      <p><b>"This is an example household."</b>" Tap a few names to see how it works."</p>
      <button class="primary" on.click={@is_starting = true}>"Set up your own"</button>
    </aside>
  }
  if @is_starting { <StartDialog on.close={@is_starting = false}/> }
}
