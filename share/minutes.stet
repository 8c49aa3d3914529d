// People note times to the minute, so the whole app counts in whole minutes.

const last_minute = 4_223_371_679  // The end of the year 9999.

// The number of minutes since 1970 began in UTC.
pub type Minute = Int where 0 <= it <= last_minute

pub fn containing(moment: Moment) -> Minute { (moment.ms() / 60_000).clamp(0, last_minute) }

pub fn start_of(minute: Minute) -> Moment { Moment.from_ms(minute * 60_000) }

expect containing(start_of(7) + 59_999ms) == 7
expect containing(start_of(7) + 1m) == 8
