// Every made-up month is a June.
import ../engine/purchase { Time }

pub const minute = 60
pub const hour = 60 * minute
pub const day = 24 * hour
pub const days_in_month = 30

// Days are numbered from 0.
pub fn day_of(at: Time) -> Int { at / day }

pub fn day_name(number: Int) -> Text { "Jun {number + 1}" }

pub fn clock_time(at: Time) -> Text {
  "{(at % day / hour).zero_pad(2)}:{(at % hour / minute).zero_pad(2)}"
}

pub fn moment_name(at: Time) -> Text { "{day_name(day_of(at))}, {clock_time(at)}" }

// A length of time, rounded down.
pub fn span_name(seconds: Int) -> Text {
  if seconds < hour {
    return "{seconds / minute}m {(seconds % minute).zero_pad(2)}s"
  }

  if seconds < day {
    return "{seconds / hour}h {(seconds % hour / minute).zero_pad(2)}m"
  }

  "{seconds / day}d {seconds % day / hour}h"
}

expect [3_599, 3_600, 90_000].map(span_name) == ["59m 59s", "1h 00m", "1d 1h"]
expect moment_name(0) == "Jun 1, 00:00"
expect moment_name(30 * 86_400 - 1) == "Jun 30, 23:59"
