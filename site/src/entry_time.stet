// The part of a form that says when a count was made, or when something moved.
import calls { CallError }
import time
import ../../share/minutes
import ./layout { Field }
import ./times

// The choice outlasts a reset of its form, for someone who is typing up a page of notes.
pub helper timing(zone: Str) {
  var chosen_day: time.Date? = none
  var first_failure: Moment? = none
  pub live earlier_day = @chosen_day  // This is none for "just now".

  pub fn choose_now() { (@chosen_day, @first_failure) = (none, none) }
  pub fn choose_earlier() { @chosen_day = times.today(zone) }

  // The form now has another entry, which is on its first try.
  pub fn start_over() { @first_failure = none }

  // Makes one try at saving the entry, unless its time has to be asked for first.
  pub fn send<T: Owned>(save: fn() -> T fails CallError) -> T {
    sent = Clock.now()
    check_is_fresh()
    saved = await save() catch refusal {
      @first_failure = @first_failure else sent
      fail refusal
    }

    start_over()
    saved
  }

  // The server gives "just now" the minute in which it arrives, which is wrong for an entry that
  // has been waiting. The time is asked for and not filled in, since they may have counted again.
  pub fn check_is_fresh() {
    if @chosen_day is none and @first_failure is some(first) and Clock.now() - first >= 1m {
      @chosen_day = times.date_at(first, zone)
      clock = times.clock(minutes.containing(first), zone)
      fail calls.invalid(
        "You first tried to save this at {clock}. Enter its time, or choose “Just now”."
      )
    }
  }
}

pub view WhenFields(question: Str, zone: Str, when: timing) {
  <fieldset>
    <legend>{question}</legend>
    <div class="segmented">
      <button type="button" aria-pressed={when.earlier_day is none} on.click={when.choose_now()}>
        "Just now"
      </button>
      <button
        type="button"
        aria-pressed={when.earlier_day is not none}
        on.click={when.choose_earlier()}
      >
        "Earlier"
      </button>
    </div>
    if when.earlier_day is some(day) { <EarlierFields first_day={day} zone={zone}/> }
  </fieldset>
}

view EarlierFields(first_day: time.Date, zone: Str) {
  var day = first_day

  <div class="field-row">
    <Field label="Time" name="at.time" type="time" required/>
    <Field label="Day" name="at.date" type="date" value={@day} on.change={@day = value} required/>
  </div>
  if times.clocks_go_back(@day, zone) {
    <label>
      "The clocks go back that day" <select name="at.showing"><times.ShowingOptions/></select>
    </label>
  }
}
