// Questions that keep a dialog's work from being thrown away by accident.
import router
import widgets/dialog

// Asks before Back or a reload, for as long as the task that awaits it runs.
pub fn guard() { await router.ask_before_leaving("Leave without saving?") }

pub fn confirm_discard() -> Bool {
  await dialog.confirm("Discard your changes?", accept: "Discard", decline: "Keep editing")
}
