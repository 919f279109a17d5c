// Dates and times on the local clock.
import time

// The sun's position is only worked out well enough for these years.
pub type Date = time.Date where 1950 <= it.year <= 2100, "must be from 1950 to 2100"

pub const minutes_per_day = 24 * 60

// A day is cut into steps of this many minutes.
pub type Step = Int where 1 <= it <= 60 and 60 % it == 0, "must be a number that divides 60"

// From 00:00 to 24:00. That's the end of the day, which is printed but never read.
pub data ClockTime { minutes: Int where 0 <= it <= minutes_per_day }

pub ClockTime is Shown {
  fn text(self) -> Text {
    "{(@minutes / 60).zero_pad(2)}:{(@minutes % 60).zero_pad(2)}"
  }
}

pub ClockTime is FromText {
  misfit = "must be HH:MM, from 00:00 to 23:59"

  fn read(text: Str) -> ClockTime? {
    if text.size != "HH:MM".size { return none }
    clock = try time.TimeOfDay.parse(text)
    ClockTime { minutes: clock.hour * 60 + clock.minute }
  }
}

// How far the local clock is ahead of UTC.
pub data UtcOffset { minutes: Int where -12 * 60 <= it <= 14 * 60 }

pub UtcOffset is Shown {
  fn text(self) -> Text {
    sign = if @minutes < 0 { "-" } else { "+" }
    "{sign}{ClockTime { minutes: @minutes.abs() }}"
  }
}

pub UtcOffset is FromText {
  misfit = "must be +HH:MM or -HH:MM, from -12:00 to +14:00"

  fn read(text: Str) -> UtcOffset? {
    minutes = if text.strip_prefix("-") is some(behind) {
      -(try ClockTime.read(behind)).minutes
    } else {
      (try ClockTime.read(try text.strip_prefix("+"))).minutes
    }

    if -12 * 60 <= minutes <= 14 * 60 { UtcOffset { minutes } } else { none }
  }
}
