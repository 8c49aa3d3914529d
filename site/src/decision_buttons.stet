// A supervisor's two choices about a result.
import calls
import widgets/dialog
import widgets/dialog { Dialog }
import ../../src/decisions
import ../../src/results { Line }
import ./action_ids { afresh, form_action }
import ./layout { Field }
import ./parts { closeness }
import ./steadiness

pub view DecisionButtons(id: Int, line: Line, is_small: Bool = false) {
  live accepting = calls.deciding_on(List.filled(1, line))
  live refusing = calls.deciding_on(line)
  var is_asking = false
  live recount_form = form_action()

  fn accept() {
    steadiness.check_has_stayed(line)
    if closeness(line) is some(nearest) {
      detail = "{nearest}. If either time is a little out, so is the result."
      if not await dialog.confirm("Accept a close call?", detail, accept: "Accept anyway") {
        return
      }
    }

    await afresh(it => await Server.decisions.accept(id, @accepting.seen, it))
  }

  fn open_recount_form() {
    @is_asking = true
    @recount_form.start_another()
  }

  if not line.status.waits_for_staff() {
    <button
      class.small={is_small}
      class.ghost={is_small}
      aria-label="Ask for a recount of {line.name}"
      on.click={open_recount_form()}
    >
      if is_small { "Recount" } else { "Ask for a recount" }
    </button>
  }
  if line.status.can_be_accepted() {
    <button
      class={if is_small { "small" } else { "primary" }}
      aria-label="Accept {line.name}"
      data-accepts={line.id}
      on.click={await accept()}
    >
      "Accept"
    </button>
  }
  if @is_asking {
    <Dialog aria-label="Ask for a recount" class="recount" on.close={@is_asking = false}>
      <form
        on.submit={
          await Server.decisions.ask_for_recount(
            id,
            @refusing.seen,
            form,
            _action_id: @recount_form.id,
          )
          @is_asking = false
        }
      >
        <hgroup>
          <h2>"Have {line.name} counted again"</h2>
          <p>"It goes to the top of everyone's list."</p>
        </hgroup>
        <Field
          label="Note for staff"
          name="reason"
          placeholder="Optional, such as “Check the stockroom”"
          autofocus
        />
        <footer>
          <button type="button" on.click={@is_asking = false}>"Cancel"</button>
          <button class="primary">"Ask for the recount"</button>
        </footer>
      </form>
    </Dialog>
  }
}
