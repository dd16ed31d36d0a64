import ./asking { is_sure, show_refusal }
import ./state { Saved }

// This can't be undone, so it asks first, even for the example once that has been changed. People
// may have renamed its housemates and made it their own.
pub fn replace_household(next: Saved) -> Bool {
  detail = "Its people, its chores and its whole log will be erased from this device."
  if state.has_saved_anything()
      and not await is_sure("Replace this household?", detail, "Replace") {
    return false
  }

  state.replace_everything(next) catch refusal {
    show_refusal(refusal)
    return false
  }

  true
}
