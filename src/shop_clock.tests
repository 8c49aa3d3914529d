// A scene starts just after 09:00 on the day that's the default here.
pub fn at(clock: Str, day: Str = "2027-03-01") -> ClockTime {
  ClockTime {
    date: time.Date.parse(day) else panic("not a date"),
    time: time.TimeOfDay.parse(clock) else panic("not a time"),
  }
}

test "a time is read on the shop's clock, and its seconds are dropped" {
  expect at("10:00:59").minute_in(load("Europe/Berlin")) == at("09:00").minute_in(load("UTC"))
}

test "a time that the clocks skip is refused" {
  expect at("01:30", "2027-03-28").minute_in(load("Europe/London")) fails e
    and e.message.contains("skip that time")
}

test "a time that the clocks show twice has to say which it is" {
  (london, twice) = (load("Europe/London"), at("01:30", "2027-10-31"))
  expect twice.minute_in(london) fails e and e.message.contains("Say which")
  first = ClockTime { ..twice, showing: Showing.first }.minute_in(london)
  expect ClockTime { ..twice, showing: Showing.second }.minute_in(london) == first + 60
}

test "every minute of the night when the clocks go back reads back as itself" {
  london = load("Europe/London")
  midnight = at("00:00", "2027-10-31").minute_in(london)
  for minute in midnight..midnight + 240 {
    expect time_at(minute, london).minute_in(london) == minute
  }
}

test "a minute is written as the shop's clock showed it, with no seconds" {
  (minute, kolkata) = (at("19:35").minute_in(load("UTC")), load("Asia/Kolkata"))
  expect clock_text(minute, kolkata) == "01:05" and "{day_at(minute, kolkata)}" == "2027-03-02"
  expect day_and_clock_text(minute, kolkata) == "2027-03-02 01:05"
}
