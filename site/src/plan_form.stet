// The forms in which a supervisor names a stock count and its official moment.
import editing { Draft }
import locale
import text_search
import widgets/combobox
import widgets/dialog { Dialog }
import ../../share/book_choice { needs_book_choice }
import ../../src/shop_clock { ClockTime }
import ../../src/stocktakes { Plan }
import ./action_ids { form_action }
import ./layout { Field }
import ./times

pub view OpeningForm(on.open: Int) {
  live this_form = form_action()
  var today = times.today("")
  var draft = Draft<Plan>.blank().preset((edit plan) => {
    plan.zone.set(locale.zone_name() else "UTC")
    plan.moment.date.set(@today)
  })

  <form
    class="card short-form"
    edits={edit @draft}
    key={1}
    on.submit={
      id = await Server.stocktakes.open(form, _action_id: @this_form.id)
      await on.open(id)
    }
  >
    <h2>"Open a stock count"</h2>
    <PlanFields plan={edit @draft}/>
    <footer><button class="primary">"Open the count"</button></footer>
  </form>
}

pub view ReplanDialog(id: Int, plan: Plan, has_books: Bool, on.close) {
  var draft = Draft.of(plan)
  live this_form = form_action()

  // The server may know of book figures that this screen hasn't heard about.
  var questioned: ClockTime? = none
  live needs_choice = @draft.moment.value() is some(moment)
    and (moment == @questioned
      or (has_books and (moment.date != plan.moment.date or moment.time != plan.moment.time)))

  <Dialog aria-label="Change the details" on.close={on.close()}>
    <form
      edits={edit @draft}
      key={id}
      on.submit={
        await Server.stocktakes.replan(id, form, _action_id: @this_form.id) catch refusal {
          if refusal.code == needs_book_choice { @questioned = @draft.moment.value() }
          fail refusal
        }
        on.close()
      }
    >
      <hgroup>
        <h2>"Change the details"</h2>
        <p>"A new moment sends back any accepted result that it alters."</p>
      </hgroup>
      <PlanFields plan={edit @draft}/>
      if @needs_choice {
        // A choice is forgotten if someone else moves the moment.
        <BookChoiceFields key={plan.moment}/>
      }
      <footer>
        <button type="button" on.click={on.close()}>"Cancel"</button>
        <button class="primary">"Save"</button>
      </footer>
    </form>
  </Dialog>
}

view BookChoiceFields() {
  <fieldset>
    <legend>"The book figures were for the old moment"</legend>
    <label><input type="radio" name="books" value="clear"/>"Clear them all"</label>
    <label>
      <input type="radio" name="books" value="keep"/>"Keep them, as the time was only mistyped"
    </label>
  </fieldset>
}

view PlanFields(edit plan: Draft<Plan>) {
  live zones = Server.stocktakes.zones()
  live zone = @plan.zone.text()
  live matches =
    (@zones else []).filter(name => text_search.contains(name, @zone.replace(" ", "_")))

  <Field label="Name" value={edit @plan.name} placeholder="Spring count" required/>
  <fieldset>
    <legend>"Official moment"</legend>
    <div class="field-row">
      <Field label="Day" type="date" value={edit @plan.moment.date} required/>
      <Field label="Time" type="time" value={edit @plan.moment.time} required/>
    </div>
    if times.clocks_go_back(@plan.moment.date.value(), @zone) {
      <label>
        "The clocks go back that day"
        <select value={edit @plan.moment.showing}><times.ShowingOptions/></select>
      </label>
    }
    <small class="muted">"Every count is rolled backward or forward to this moment."</small>
  </fieldset>
  <div class="field-row long-labels">
    <div>
      <label for="zone">"The shop's time zone"</label>
      <combobox.Combobox
        id="zone"
        text={@zone}
        options={@matches[..min(@matches.size, 50)]}
        on.input={@plan.zone.set(value)}
        on.pick={@plan.zone.set(value)}
      >
        view row(name) { {name} }
      </combobox.Combobox>
    </div>
    <Field
      label="Close-call margin, in minutes"
      inputmode="numeric"
      value={edit @plan.margin}
      required
    />
  </div>
  <small class="muted">
    "A count within the margin of a sale or delivery is flagged for you. One in the same minute always has to be made again."
  </small>
}
