// Makes every ActionId that the page sends. share/action_id.stet says what they're for. A form
// takes its id from `form_action`, and a button or a confirmation takes one from `afresh`.
import calls { CallError }
import page
import ../../share/action_id { ActionId }

// A form is one action while it's open, so pressing again after a lost reply saves only once.
//
// That one id also serves for save after save in a form that stays open. Stet only compares a call
// with one that's still unanswered, so once a save has had its reply, an equal one is a new save.
pub helper form_action() {
  var current: ActionId = page.uuid()
  pub live id = @current

  // For a view that outlasts its form, each time that it opens the form.
  pub fn start_another() { @current = page.uuid() }
}

// Each press of a button is a new action.
pub fn afresh<T: Owned>(send: fn(ActionId) -> T fails CallError) -> T {
  await send(page.uuid()) catch refusal {
    if is_stopped_for_a_saved_try(refusal) {
      fail calls.invalid("{refusal.message} If you still want it done, press again.")
    }

    fail refusal
  }
}

// Stet stops the first press after one that went unanswered. If that one turns out to have been
// saved, its message doesn't say what to do next. The refusal has no code, so only those words
// tell it apart, and src/lost_replies.tests fails if they change.
fn is_stopped_for_a_saved_try(refusal: CallError) -> Bool {
  refusal.message.starts_with("Your earlier try was saved")
}
