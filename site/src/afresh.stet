// Sending what a button or a confirmation asks for, where each press is a new action.
import calls { CallError }
import page
import ../../share/action_id { ActionId }

pub fn afresh<T: Owned>(send: fn(ActionId) -> T fails CallError) -> T {
  await send(page.uuid()) catch refusal {
    // Stet stops the first press after one that went unanswered, and may not say what to do next.
    if refusal.kind is :invalid
        and refusal.status is none
        and not refusal.message.contains("again") {
      fail calls.invalid("{refusal.message} If you still want it done, press again.")
    }

    fail refusal
  }
}
