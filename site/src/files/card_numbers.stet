// Renames the cards that are card numbers, so that no later part of the page has a number to show.
import ../scoring/alphabet { letter }
import ./row { Row }

pub fn with_numbers_hidden(rows: [Row]) -> List<Row> {
  // Nothing changes but the names of the cards that are card numbers.
  claim result.size == rows.size
  claim every i, row in rows {
    result[i] == Row { ..row, holder: result[i].holder }
      and if is_card_number(row.holder) {
        hides(result[i].holder, number_in(row.holder))
      } else {
        result[i].holder == row.holder
      }
  }

  // No two cards become one, and no card becomes two.
  claim every i, one in rows {
    every j, other in rows {
      (result[i].holder == result[j].holder) == is_same_card(one.holder, other.holder)
    }
  }

  claim every row in result { not is_card_number(row.holder) }

  masks = masks_of(rows)
  rows.map(row => if is_card_number(row.holder) {
    Row { ..row, holder: masks.get(digits_of(row.holder)) else panic("each number has a name") }
  } else {
    row
  })
}

// A cell's digits, less those of a .0 or a .00 that ends it.
spec fn number_in(cell: Str) -> [u8] {
  tail = if cell.bytes.ends_with(".0") { 2 } else if cell.bytes.ends_with(".00") { 3 } else { 0 }
  cell.bytes[..cell.size - tail].filter(it => '0' <= it <= '9')
}

spec fn is_same_card(one: Text, other: Text) -> Bool {
  one == other
    or (is_card_number(one) and is_card_number(other) and number_in(one) == number_in(other))
}

// The name begins with **** and the number's last four digits, and has no other digit in it.
spec fn hides(name: Text, digits: [u8]) -> Bool {
  digits.size >= 4
    and name.size >= 8
    and name.bytes[..4] == "****".bytes
    and name.bytes[4..8] == digits[digits.size - 4..]
    and name.bytes.count(it => '0' <= it <= '9') == 4
}

// Gives each number, by its digits, a name that no other card has, or a download would load two
// cards as one.
fn masks_of(rows: [Row]) -> Map<Text, Text> {
  claim every row in rows {
    not is_card_number(row.holder) or result.has(digits_of(row.holder))
  }

  claim every number, name in result {
    hides(name, number.bytes) and rows.all(row => row.holder != name)
  }

  claim every one, name in result {
    every other, other_name in result { one == other or name != other_name }
  }

  // Names break ties between reviews, so they're given out by time. The numbers' own order would
  // give away hidden digits, and the file's would let a later purchase rename an earlier one.
  numbered = rows.filter(row => is_card_number(row.holder)).sorted_by(row => (row.day, row.second))

  var masks = Map<Text, Text>(), taken = Set.of(rows.map(row => row.holder))
  var ranks = Map<Text, Size>()
  for row in numbered {
    invariant rows.all(it => taken.has(it.holder))
    invariant every number, name in masks {
      hides(name, number.bytes) and taken.has(name) and rows.all(it => it.holder != name)
    }

    invariant every one, name in masks {
      every other, other_name in masks { one == other or name != other_name }
    }

    digits = digits_of(row.holder)
    if masks.has(digits) { continue }
    ending = digits[digits.size - 4..]
    edit rank = ranks.get_or_insert(ending, 0)
    while taken.has(mask(ending, rank)) { rank += 1 }

    name = mask(ending, rank)
    taken.add(name)
    masks[digits] = name
  }

  masks
}

// Cards that end alike get letters, since more digits could be taken for part of the number.
fn mask(ending: Str, rank: Size) -> Text {
  claim result.bytes.starts_with("****") and appears_at(result.bytes, ending.bytes, 4)
  claim result.bytes.count(it => '0' <= it <= '9') == ending.bytes.count(it => '0' <= it <= '9')

  if rank == 0 { "****{ending}" } else { "****{ending} ({letter(rank)})" }
}

pub fn is_card_number(cell: Str) -> Bool {
  claim result
    == (13 <= number_in(cell).size <= 19
      and not cell.bytes.any(it => 'A' <= it <= 'Z' or 'a' <= it <= 'z'))

  not cell.bytes.any(it => it is 'A'..='Z' | 'a'..='z') and 13 <= digits_of(cell).size <= 19
}

// A spreadsheet may add .0 or .00 to a whole number.
fn digits_of(cell: Str) -> Text {
  claim result.bytes == number_in(cell)

  whole = cell.strip_suffix(".0") else cell.trim_suffix(".00")
  whole.bytes.filter(it => it.is_digit()).utf8() else panic("digits are text")
}
