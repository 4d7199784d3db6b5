// The letters that tag the rules, and that tell apart card numbers which end alike.

// Letters a position as a spreadsheet does its columns.
pub fn letter(position: Size) -> Text {
  claim result.bytes.all(it => 'A' <= it <= 'Z')
  claim position_of(result.bytes) == position

  last = "{Char(u8(65 + position % 26))}"
  if position < 26 { last } else { letter(position / 26 - 1) + last }
}

// Letters can be read back, so no two positions have the same ones.
pub spec fn position_of(letters: [u8]) -> Int {
  last = letters.last() else return -1
  (position_of(letters[..letters.size - 1]) + 1) * 26 + last - 65
}

expect letter(0) == "A" and letter(25) == "Z" and letter(26) == "AA"
