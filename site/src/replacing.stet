import widgets/dialog
import ./finishing
import ./state { Saved }

// This can't be undone, so it asks first, even for the example once that has been changed. People
// may have renamed its housemates and made it their own.
pub fn replace_household(next: Saved) -> Bool {
  if state.has_saved_anything and not await is_sure() { return false }

  // The Undo that's on offer belongs to the old household.
  finishing.withdraw_undo()
  state.replace_everything(next)
  true
}

fn is_sure() -> Bool {
  detail = "Its people, its chores and its whole log will be erased from this device."
  await dialog.confirm(
    "Replace this household?",
    detail: detail,
    accept: "Replace",
    is_destructive: true,
  )
}
