// The question that the form for a movement asks, once the server has refused it as a lookalike.
import time
import ../../share/stock { Kind, Moved, Reference }
import ../../src/shop_clock { ClockTime }

// What's in the form for a movement.
pub data Typed { item_id: Text, kind: Kind, quantity: Moved, at: ClockTime?, reference: Reference }

// Any change to the form withdraws the question, even one that's then taken back. The movement
// that it was about is remembered until something is saved, or another item or kind is sent.
type Question = unasked | asking(Typed) | withdrawn(Typed)

// `earlier_day` is the form's choice between “Just now” and “Earlier”.
pub helper lookalike_question(earlier_day: time.Date?) {
  var question = Question.unasked
  pub live is_asking = @question is :asking(_)

  pub live subject: Typed? = match @question {
    :unasked => none
    :asking(typed) | :withdrawn(typed) => typed
  }

  pub fn ask(typed: Typed) { @question = :asking(typed) }
  pub fn forget() { @question = :unasked }

  pub fn withdraw() {
    if @question is :asking(typed) { @question = :withdrawn(typed) }
  }

  // That choice changes the movement, but sends no event from a field.
  task withdraw_at_a_new_choice {
    restart on earlier_day

    withdraw()
  }
}

// The children are the movement's fields. The box is named is_ticked, and its tick goes with it.
pub view QuestionedFields(question: lookalike_question, children: view()) {
  <div class="stack" on.input={question.withdraw()} on.change={question.withdraw()}>children()</div>
  if question.is_asking {
    <label><input type="checkbox" name="is_ticked"/>"It's a separate one, so log it too"</label>
  }
}
