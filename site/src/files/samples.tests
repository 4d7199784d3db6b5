// Files for the tests to load.

// The small file is short enough to score by hand. K1 and K3 are robbed, K2 is honest, and its five
// days take in a leap day.
pub const small_lines: List<Text> = [
  "card,time,amount,shop,place,category,label",
  "K1,2024-02-29 00:20:00,400,GadgetHut,online,luxury,fraud",
  "K1,2024-02-28 23:55:00,1.00,Tunes,online,other,fraud",
  "K1,2024-02-28 23:58:00,2.5,Arcade,online,other,fraud",
  "K1,2024-02-29 00:05:00,3.00,Books,online,other,fraud",
  `K2,2024-03-03 09:00:00,4.00,"Bean, Inc.",US,other,honest`,
  `K2,2024-03-03 09:02:00,5.00,"Bean, Inc.",us,gift_cards,honest`,
  `K2,2024-03-03 09:04:00,6.00,"Bean, Inc.",online,other,honest`,
  "K2,2024-03-03 09:30:00,180.00,Maple Sports,CA,other,honest",
  "K3,2024-02-28 12:00:00,700.00,Gold Row,FR,luxury,fraud",
]

pub const small_file = small_lines.join("\n") + "\n"

// The same purchases, with a number for each card.
pub const numbered_file = small_file
  .replace("K1", "4111111111111234")
  .replace("K2", "5500 0000 0000 0004")
  .replace("K3", "3782-822463-10005")

// One theft, with its card's number written in another way on each row.
pub const theft_file = file_of([
  "'4111111111111234,2026-03-07 14:00:00,1,Tunes,online,other,fraud",
  `"=""4111111111111234""",2026-03-07 14:02:00,2,Arcade,online,other,fraud`,
  "4111111111111234.0,2026-03-07 14:04:00,3,Books,online,other,fraud",
  "4111–1111–1111–1234,2026-03-07 14:10:00,400,GadgetHut,online,luxury,fraud",
])

// Each change is a line's number, some text on it, and what takes that text's place.
pub fn small_file_with(changes: [(Int, Str, Str)]) -> Text {
  var lines = copy small_lines
  for (line, before, after) in changes { lines[line - 1] = lines[line - 1].replace(before, after) }

  lines.join("\n")
}

pub fn file_of(rows: [Text]) -> Text { "{small_lines[0]}\n{rows.join("\n")}" }

// It has a byte order mark, CR LF line ends, a header in capitals and an extra column.
pub fn small_file_from_a_spreadsheet() -> Text {
  rows = small_lines[1..].map(line => "{line},\"a \"\"note\"\"\"\r\n")
  "\u{feff}{small_lines[0].upper_ascii()},NOTE\r\n{rows.join("")}"
}
