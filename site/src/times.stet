// Every time is shown on the shop's clock, whatever zone the reader's device is in.
import locale
import time
import ../../share/minutes
import ../../share/minutes { Minute }
import ../../src/stocktakes { Heading }

pub fn clock(minute: Minute, zone: Str) -> Text {
  locale.moment_time(minutes.start_of(minute), zone: zone)
}

pub fn official_moment(heading: Heading) -> Text {
  day = locale.moment_date(minutes.start_of(heading.moment), zone: heading.zone)
  "{clock(heading.moment, heading.zone)} on {day}"
}

// The day is left out if it's the official moment's.
pub fn in_count(minute: Minute, heading: Heading) -> Text {
  (day, shown) = (day_of(minute, heading.zone), clock(minute, heading.zone))
  if day == day_of(heading.moment, heading.zone) { shown } else { "{shown}, {day}" }
}

fn day_of(minute: Minute, zone: Str) -> Text {
  locale.moment_date(minutes.start_of(minute), :month_and_day, zone)
}

pub fn span(length_in_minutes: Int) -> Text {
  match (length_in_minutes / 60, length_in_minutes % 60) {
    (0, rest) => "{rest} min"
    (hours, 0) => "{hours} h"
    (hours, rest) => "{hours} h {rest} min"
  }
}

pub fn today(zone: Str) -> time.Date { date_at(Clock.now(), zone) }

pub fn date_at(moment: Moment, zone: Str) -> time.Date {
  locale.local_date(moment, zone) else time.date(moment)
}

pub fn clocks_go_back(day: time.Date?, zone: Str) -> Bool {
  if day is some(first)
      and first.plus_days(1) is some(next)
      and start_of(first, zone) is some(start)
      and start_of(next, zone) is some(end) {
    return end - start > 24h
  }

  false
}

fn start_of(day: time.Date, zone: Str) -> Moment? {
  locale.moment_at(day, time.TimeOfDay.from_ms_since_midnight(0), zone)
}

// The choices for a time on the day when the clocks go back.
pub view ShowingOptions() {
  <option value="">"It isn't in the repeated hour"</option>
  <option value="first">"Before they went back"</option>
  <option value="second">"After they went back"</option>
}
