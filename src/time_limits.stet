// Which times are too early, too late or too far away.
import calls
import ../share/minutes
import ../share/minutes { Minute }

// Nobody logs a shop's every sale by hand for longer than this, so a time that's further off has a
// mistyped month or year.
const reach_in_days = 21

fn is_within_reach(one: Minute, other: Minute) -> Bool {
  (one - other).abs() <= reach_in_days * 24 * 60
}

// `near` is the present for a new stocktake, and otherwise the moment that it had.
pub fn check_official_moment(moment: Minute, near: Minute) {
  if not is_within_reach(moment, near) {
    fail calls.invalid("That moment is over {reach_in_days} days away. Check the date.")
  }
}

// For the time of a count or a movement, whether it was typed or pasted.
pub fn check_entry_time(minute: Minute, moment: Minute, now: Minute) {
  claim if succeeds { minute <= now }

  if minute > now {
    fail calls.invalid("That time hasn't come yet. Check the day and the time.")
  }

  if not is_within_reach(minute, moment) {
    fail calls.invalid("That's over {reach_in_days} days from the official moment. Check the day.")
  }
}

// Until its moment, an accepted result isn't final.
pub fn check_has_come(moment: Minute, now: Moment) {
  if minutes.containing(now) < moment {
    fail calls.invalid("The official moment hasn't come yet, so a sale could still alter a result.")
  }
}
