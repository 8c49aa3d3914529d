// Takes the till's export, and saves it once the supervisor has seen what it will do.
import calls
import widgets/toasts
import ../../src/paste_plan { Preview, Question }
import ../../src/pastes
import ../../src/stocktakes { Heading }
import ./action_ids { form_action }
import ./till_paste_preview { EffectsList, Questions, Totals }

pub view TillPasteForm(heading: Heading) {
  var text = ""

  // This isn't a live query, which would send all the rows again whenever anyone made an entry.
  var preview: Preview? = none
  var has_changed = false
  live saving_form = form_action()
  live unanswered =
    @preview.map(it => it.questions.count(question => question.choice is none)) else 0

  // The rows can be edited while this waits, and the preview is then of something else.
  fn show_preview() {
    sent = copy @text
    reply = await Server.pastes.preview(heading.id, sent)
    if @text != sent { return }
    @preview = reply
    @saving_form.start_another()
  }

  action refresh() {
    restart if running

    answered = @preview?.questions else return
    @preview = await Server.pastes.preview(heading.id, @text, answered)
  }

  fn answer(questions: List<Question>) {
    shown = @preview else return
    @preview = Preview { ..shown, questions, effects: none }
    if @unanswered == 0 { refresh() }
  }

  fn back_to_rows() {
    refresh.stop()
    (@preview, @has_changed) = (none, false)
  }

  fn save(seen: Preview) {
    // allow(unchecked-edit): The preview only changes in answer to something that they do.
    await Server.pastes.save(
      heading.id,
      @text,
      calls.Seen.of(seen),
      _action_id: @saving_form.id,
    ) catch refusal {
      if refusal.code != "changed_elsewhere" { fail refusal }
      @has_changed = true
      answer(seen.questions)
      return
    }

    toasts.show("Saved {seen.new.with_noun("movement", "movements")}.", kind: :success)
    @text = ""
    back_to_rows()
  }

  if @preview is some(preview) {
    <form class="card" on.submit={await save(preview)}>
      <h2>"Before it's saved"</h2>
      <Totals preview={preview}/>
      if not preview.questions.is_empty() {
        <Questions heading={heading} questions={preview.questions} on.answer={answer(value)}/>
      }
      <div class="stack" role="status">
        if @has_changed {
          <p class="alert warning">
            "Something changed while you were looking, so nothing was saved. Please check this again."
          </p>
        }
        if preview.effects is some(effects) {
          <EffectsList effects={effects}/>
        } else if @unanswered > 0 {
          <p class="muted">
            "Make {@unanswered.with_noun("more choice", "more choices")} to see which results are affected."
          </p>
        }
      </div>
      <footer>
        <button type="button" on.click={back_to_rows()}>"Back to the rows"</button>
        if preview.effects is none and @unanswered == 0 and not refresh.running {
          <button type="button" on.click={refresh()}>"Preview again"</button>
        }
        <button class="primary" disabled={preview.effects is none or preview.new == 0}>
          "Save"
        </button>
      </footer>
    </form>
  } else {
    <form class="card" on.submit={await show_preview()}>
      <hgroup>
        <h2>"Paste the till's export"</h2>
        <p>
          "Begin with a row of headings: Receipt, Day, Time, Code and Quantity. Other columns are ignored."
        </p>
      </hgroup>
      <textarea
        class="pasted"
        aria-label="Rows"
        value={edit @text}
        placeholder="Receipt,Day,Time,Code,Quantity\nR1041,2027-03-01,17:05,5000101,2"
        spellcheck="false"
        data-never-store=""
        required
      ></textarea>
      <small class="muted">
        "A quantity below zero is a return. Exports may overlap, since what's already there is left out."
      </small>
      <footer><button class="primary">"Preview"</button></footer>
    </form>
  }
}
