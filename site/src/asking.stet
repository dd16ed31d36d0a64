// What the page asks before a change that can't be undone, and says when one is refused.
import widgets/dialog
import widgets/toasts
import ./rules/household { Refusal }
import ./state

// The question is about this household, so it's withdrawn if another tab replaces that.
pub fn is_sure(question: Str, detail: Str, accept: Str) -> Bool {
  asked_of = state.edition
  await race(
    () => await dialog.confirm(question, detail: detail, accept: accept, is_destructive: true),
    () => {
      await until state.edition != asked_of
      false
    },
  )
}

pub fn show_refusal(refusal: Refusal) { toasts.show(refusal.message, kind: :error) }
