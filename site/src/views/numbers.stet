// How figures are written.

// Rounds half up. Nothing divided by nothing is 0, as in a month with no fraud.
fn rounded(amount: Int, divisor: Int) -> Int {
  if divisor == 0 { 0 } else { (2 * amount + divisor) / (2 * divisor) }
}

// To the nearest dollar.
pub fn dollars(cents: Int) -> Text {
  whole = rounded(cents.abs(), 100)
  if cents < 0 and whole > 0 { "−${whole.with_commas()}" } else { "${whole.with_commas()}" }
}

const billion = 1_000_000_000 * 100

// For a label with little room.
pub fn short_dollars(cents: Int) -> Text {
  if cents.abs() < 100_000 { return dollars(cents) }
  (unit, letter) = if cents.abs() < billion { (100_000, "k") } else { (billion, "B") }
  "{if cents < 0 { "−" } else { "" }}${average(cents.abs(), unit)}{letter}"
}

pub fn exact_dollars(cents: Int) -> Text {
  sign = if cents < 0 { "−" } else { "" }
  "{sign}${(cents.abs() / 100).with_commas()}.{(cents.abs() % 100).zero_pad(2)}"
}

pub fn percent(part: Int, whole: Int) -> Text { "{rounded(part * 100, whole)}%" }

// To one decimal place.
pub fn average(total: Int, count: Int) -> Text {
  tenths = rounded(total * 10, count)
  "{tenths / 10}.{tenths % 10}"
}

// A length for a drawing, as a percentage of the room that there is.
pub fn share(part: Int, whole: Int) -> F64 { F64(rounded(part * 1000, whole)) / 10.0 }

expect dollars(123_449) == "$1,234" and dollars(123_450) == "$1,235"
expect dollars(-150) == "−$2" and dollars(-49) == "$0"
expect exact_dollars(123_405) == "$1,234.05" and exact_dollars(-5) == "−$0.05"
expect short_dollars(-1_106_085) == "−$11.1k" and short_dollars(41_750) == "$418"
expect short_dollars(-1_771_119_301_500) == "−$17.7B"
expect percent(2, 3) == "67%" and percent(0, 0) == "0%"
expect average(50, 30) == "1.7"
