// The forms for a count and for a movement.
import widgets/dialog { Dialog }
import widgets/toasts
import ../../share/stock
import ../../share/stock { Counted, Kind }
import ../../src/entries
import ../../src/results { Line }
import ../../src/shop_clock { ClockTime }
import ../../src/stocktakes { Heading }
import ./action_ids { form_action }
import ./entry_time { WhenFields, timing }
import ./layout { Field }
import ./lookalike_question { QuestionedFields, Typed, lookalike_question }
import ./parts { amount }

pub view CountDialog(heading: Heading, line: Line, on.save, on.close) {
  live this_form = form_action()
  live when = timing(heading.zone)

  fn count(quantity: Counted, at: ClockTime?) {
    saved = await @when.send(
      () => await Server.entries.count(heading.id, line.id, quantity, at, @this_form.id)
    )
    announce("Count saved.", saved)
  }

  <Dialog aria-label="Count" on.close={on.close()}>
    <form
      key={line.id}
      on.submit={
        @when.check_is_fresh()  // The time is asked for even if a field doesn't fit.

        // allow(unchecked-edit): This only adds an entry, and suggests today for its day.
        await count(form)
        on.save()
      }
    >
      <hgroup>
        <h2>"Count {line.name}"</h2>
        <p>"Count all that the shop has, on the shelves and in the back."</p>
      </hgroup>
      if not line.recount_reason.is_blank() { <p class="alert warning">{line.recount_reason}</p> }
      <Field
        label="How many are there?"
        name="quantity"
        class="big"
        inputmode="numeric"
        autocomplete="off"
        required
        autofocus
      />
      <WhenFields question="When did you count them?" zone={heading.zone} when={@when}/>
      <footer>
        <button type="button" on.click={on.close()}>"Cancel"</button>
        <button class="primary">"Save the count"</button>
      </footer>
    </form>
  </Dialog>
}

pub view MovementDialog(heading: Heading, line: Line, on.close) {
  <Dialog aria-label="Log a movement" on.close={on.close()}>
    <MovementForm key={line.id} heading={heading} on.save={on.close()}>
      view item() {
        <h2>{line.name}</h2>
        <input type="hidden" name="item_id" value={line.id}/>
      }
      view buttons() {
        <button type="button" on.click={on.close()}>"Cancel"</button>
      }
    </MovementForm>
  </Dialog>
}

// `item` has to draw a field that's named item_id.
pub view MovementForm(heading: Heading, item: view(), buttons: view(), on.save) {
  live this_form = form_action()
  live when = timing(heading.zone)
  live question = lookalike_question(@when.earlier_day)

  fn log(typed: Typed, is_ticked: Bool = false) {
    Typed { item_id, kind, quantity, at, reference } = typed

    // With another item or kind, they've dropped the one that was questioned.
    if @question.subject is some(earlier) and (earlier.item_id != item_id or earlier.kind != kind) {
      @question.forget()
      @when.start_over()
    }

    saved = await @when.send(
      () => await Server.entries.log(
        heading.id,
        item_id,
        kind,
        quantity,
        at,
        reference,
        is_separate: is_ticked and typed == @question.subject,
        _action_id: @this_form.id,
      )
    ) catch refusal {
      if refusal.code == stock.looks_logged { @question.ask(typed) }
      fail refusal
    }

    @question.forget()
    announce("Logged.", saved)
  }

  <form
    on.submit={
      // allow(unchecked-edit): This only adds an entry, and suggests today for its day.
      await log(form)
      form.reset()
      on.save()
    }
  >
    <QuestionedFields question={@question}>
      item()
      <MovementFields/>
      <WhenFields question="When did it happen?" zone={heading.zone} when={@when}/>
    </QuestionedFields>
    <footer>
      buttons()
      <button class="primary">"Log it"</button>
    </footer>
  </form>
}

view MovementFields() {
  <fieldset class="choices">
    <legend>"What happened?"</legend>
    for kind in Kind.all {
      <label>
        <input type="radio" name="kind" value={kind.name} checked={kind is :sale}/>{kind.label}
      </label>
    }
  </fieldset>
  <div class="field-row">
    <Field label="How many?" name="quantity" inputmode="numeric" autocomplete="off" required/>
    <Field label="Receipt or note no." name="reference" autocomplete="off" placeholder="Optional"/>
  </div>
}

// Tells whoever made an entry what has come of it.
pub fn announce(done: Str, line: Line) {
  match (line.status, line.figure) {
    (:clash, _) =>
      warn("{done} {line.name} moved in the minute it was counted, so it needs a recount.")
    (:below_zero, _) =>
      warn("{done} {line.name} works out below zero, so an entry is wrong or missing.")
    (:sent_back, _) =>
      warn("{done} {line.name} is back with the supervisor, as its result has changed.")
    (_, some(figure)) =>
      toasts.show("{done} {line.name}: {amount(figure)} at the official moment.", kind: :success)
    else => toasts.show("{done} {line.name} is waiting to be counted.", kind: :success)
  }
}

fn warn(text: Str) { toasts.show(text, kind: :warning, duration: 12s) }
