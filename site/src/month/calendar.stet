// Every made-up month is a June that begins on a Monday.
import ../engine/purchase { Time }

pub const minute = 60
pub const hour = 60 * minute
pub const day = 24 * hour
pub const days_in_month = 30

// Days are numbered from 0.
pub fn day_of(at: Time) -> Int { at / day }

pub fn day_name(number: Int) -> Text { "Jun {number + 1}" }

pub fn clock_time(at: Time) -> Text {
  "{(at % day / hour).zero_pad(2)}:{(at % hour / minute).zero_pad(2)}"
}

pub fn moment_name(at: Time) -> Text { "{day_name(day_of(at))}, {clock_time(at)}" }

expect moment_name(0) == "Jun 1, 00:00"
expect moment_name(30 * 86_400 - 1) == "Jun 30, 23:59"
