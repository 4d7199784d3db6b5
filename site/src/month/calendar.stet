// The days that are being replayed, and how their times are written.
import time { Date }
import ../engine/purchase { Time }

pub const minute = 60
pub const hour = 60 * minute
pub const day = 24 * hour
pub const days_in_month = 30
pub const most_days = 92

pub type DayCount = Int where 1 <= it <= most_days

// A purchase's Time counts from the midnight at which `first` begins.
pub data Calendar { first: Date, days: DayCount }

// Every made-up month is this one.
pub const june = Calendar { first: Date { year: 2026, month: 6, day: 1 }, days: days_in_month }

// Days are numbered from 0.
pub fn day_of(at: Time) -> Int { at / day }

pub fn Calendar.date(self, number: Int) -> Date {
  Date.from_day_number(@first.day_number() + number)
}

pub fn Calendar.day_name(self, number: Int) -> Text {
  date = @date(number)
  "{time.month_names[date.month - 1].first_bytes(3)} {date.day}"
}

pub fn Calendar.dates(self) -> Text {
  last = @days - 1
  ending = "{@day_name(last)}, {@date(last).year}"
  if last == 0 { return ending }
  if @first.year == @date(last).year { return "{@day_name(0)} to {ending}" }
  "{@day_name(0)}, {@first.year} to {ending}"
}

pub fn clock_time(at: Time) -> Text {
  "{(at % day / hour).zero_pad(2)}:{(at % hour / minute).zero_pad(2)}"
}

pub fn Calendar.moment_name(self, at: Time) -> Text { "{@day_name(day_of(at))}, {clock_time(at)}" }

// A length of time, rounded down.
pub fn span_name(seconds: Int) -> Text {
  if seconds < hour {
    return "{seconds / minute}m {(seconds % minute).zero_pad(2)}s"
  }

  if seconds < day {
    return "{seconds / hour}h {(seconds % hour / minute).zero_pad(2)}m"
  }

  "{seconds / day}d {seconds % day / hour}h"
}

expect [3_599, 3_600, 90_000].map(span_name) == ["59m 59s", "1h 00m", "1d 1h"]
expect june.moment_name(0) == "Jun 1, 00:00"
expect june.moment_name(30 * 86_400 - 1) == "Jun 30, 23:59"

test "days have their real names, over a leap day" {
  calendar = Calendar { first: Date { year: 2023, month: 12, day: 3 }, days: 92 }
  expect [0, 29, 88, 91].map(it => calendar.day_name(it)) == ["Dec 3", "Jan 1", "Feb 29", "Mar 3"]
  expect calendar.dates() == "Dec 3, 2023 to Mar 3, 2024"
  expect Calendar { ..calendar, days: 2 }.dates() == "Dec 3 to Dec 4, 2023"
  expect Calendar { ..calendar, days: 1 }.dates() == "Dec 3, 2023"
}
