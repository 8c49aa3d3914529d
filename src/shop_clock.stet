// Turns what the shop's clock showed into the minute that it stands for, and back.
import calls
import time
import tzdata
import zone { LocalTime, Zone }
import ../share/minutes
import ../share/minutes { Minute }

// When the clocks go back, they show some times twice.
pub type Showing = first | second

pub data ClockTime { date: time.Date, time: time.TimeOfDay, showing: Showing? = none }

// A time can be repeated in one zone and not in another, so `showing` only counts if both have one.
pub fn ClockTime.differs_from(self, other: ClockTime) -> Bool {
  @date != other.date
    or @time != other.time
    or (@showing is not none and other.showing is not none and @showing != other.showing)
}

pub fn load(zone_name: Str) -> Zone {
  tzdata.load(zone_name) else fail calls.invalid("Choose one of the time zones in the list.")
}

pub fn ClockTime.minute_in(self, shop_zone: Zone) -> Minute {
  minutes.containing(match shop_zone.to_moment(LocalTime { date: @date, time: @time }) {
    :unique(moment) => moment
    :skipped(_, _) => fail calls.invalid("The clocks go forward that day, and skip that time.")
    :ambiguous(first, second) => match @showing {
      some(:first) => first
      some(:second) => second
      none => fail calls.invalid("The clocks show that time twice that day. Say which you mean.")
    }
  })
}

pub fn ClockTime.is_repeated_in(self, shop_zone: Zone) -> Bool {
  shop_zone.to_moment(LocalTime { date: @date, time: @time }) is :ambiguous(_, _)
}

pub fn time_at(minute: Minute, shop_zone: Zone) -> ClockTime {
  moment = minutes.start_of(minute)
  local = shop_zone.to_local(moment)
  showing: Showing? = match shop_zone.to_moment(local) {
    :ambiguous(first, _) => if moment == first { Showing.first } else { Showing.second }
    else => none
  }

  ClockTime { date: local.date, time: local.time, showing }
}

// ## Writing a minute down

pub fn day_at(minute: Minute, shop_zone: Zone) -> time.Date {
  shop_zone.to_local(minutes.start_of(minute)).date
}

// This is like 17:05.
pub fn clock_text(minute: Minute, shop_zone: Zone) -> Text {
  shop_zone.format("%H:%M", minutes.start_of(minute))
}

// This is like 2027-03-01 17:05.
pub fn day_and_clock_text(minute: Minute, shop_zone: Zone) -> Text {
  shop_zone.format("%F %H:%M", minutes.start_of(minute))
}
