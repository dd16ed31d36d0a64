// What the page asks before a change that can't be undone, and says when one is refused.
import widgets/dialog
import widgets/toasts
import ./rules/household { Refusal }
import ./state

// A question is about this household and its lines, so it's withdrawn if another tab's take their
// place.
pub fn while_it_stands(ask: fn() -> Bool) -> Bool {
  asked_of = state.numbering(:lines)
  await race(
    () => await ask(),
    () => {
      await until state.numbering(:lines) != asked_of
      false
    },
  )
}

pub fn is_sure(question: Str, detail: Str, accept: Str) -> Bool {
  await while_it_stands(
    () => await dialog.confirm(question, detail: detail, accept: accept, is_destructive: true)
  )
}

pub fn show_refusal(refusal: Refusal) { toasts.show(refusal.message, kind: :error) }

// Makes a form's change, and returns what's wrong with it, for the form to show. A form that's out
// of date can't be put right, so that's said in a toast, and the form can close as if it had saved.
pub fn problem_saving(make_change: fn() fails Refusal) -> Text? {
  make_change() catch refusal {
    if refusal != :out_of_date { return refusal.message }
    show_refusal(refusal)
  }

  none
}
