// Renames the cards that are card numbers, so that no later part of the page has a number to show.
import ../letters { letter, position_of }
import ./refusal { Refusal }
import ./row { Row }

pub fn with_numbers_hidden(rows: [Row]) -> List<Row> {
  claim fails == is_ambiguous(rows)

  // Nothing changes but the names of the cards that are card numbers.
  claim if succeeds {
    result.size == rows.size and every i, row in rows {
      result[i] == Row { ..row, holder: result[i].holder }
        and if is_card_number(row.holder) {
          hides(result[i].holder, number_in(row.holder))
        } else {
          result[i].holder == row.holder
        }
    }
  }

  // No two cards become one, and no card becomes two.
  claim if succeeds {
    every i, one in rows {
      every j, other in rows {
        (result[i].holder == result[j].holder) == is_same_card(one.holder, other.holder)
      }
    }
  }

  claim if succeeds {
    every row in result { not is_card_number(row.holder) }
  }

  if ambiguous_name(rows) is some(name) { fail Refusal.hidden_and_full(name) }

  masks = masks_of(rows)
  rows.map(row => if is_card_number(row.holder) {
    Row { ..row, holder: masks.get(digits_of(row.holder)) else panic("each number has a name") }
  } else {
    row
  })
}

// A cell's digits, less those of a .0 or a .00 that ends it.
spec fn number_in(cell: Str) -> [u8] {
  tail = if cell.bytes.ends_with(".0") { 2 } else if cell.bytes.ends_with(".00") { 3 } else { 0 }
  cell.bytes[..cell.size - tail].filter(it => '0' <= it <= '9')
}

spec fn is_same_card(one: Text, other: Text) -> Bool {
  one == other
    or (is_card_number(one) and is_card_number(other) and number_in(one) == number_in(other))
}

// The name begins with **** and the number's last four digits.
spec fn begins_as(name: Text, digits: [u8]) -> Bool {
  digits.size >= 4
    and name.size >= 8
    and name.bytes[..4] == "****".bytes
    and name.bytes[4..8] == digits[digits.size - 4..]
}

// It also has no other digit in it.
spec fn hides(name: Text, digits: [u8]) -> Bool {
  begins_as(name, digits) and name.bytes.count(it => '0' <= it <= '9') == 4
}

// A card that keeps its name could be one of the numbers.
spec fn is_ambiguous(rows: [Row]) -> Bool {
  any one in rows {
    is_card_number(one.holder) and any other in rows {
      not is_card_number(other.holder) and begins_as(other.holder, number_in(one.holder))
    }
  }
}

// Finds a name such as ****1234 that's a number's, and also begins one that's already in the file.
fn ambiguous_name(rows: [Row]) -> Text? {
  claim (result is not none) == is_ambiguous(rows)

  hidden = Set.of(rows.filter_map(row => hidden_ending(row.holder)))
  if hidden.is_empty() { return none }

  for row in rows {
    if not is_card_number(row.holder) { continue }
    ending = digits_of(row.holder).last_bytes(4)
    if hidden.has(ending.bytes) { return mask(ending, 0) }
  }

  none
}

// What a card that keeps its name has after ****, where a number's name has its last four digits.
fn hidden_ending(cell: Str) -> List<u8>? {
  if cell.size < 8 or not cell.starts_with("****") or is_card_number(cell) { return none }
  cell.bytes[4..8]
}

// Gives each number, by its digits, a name of its own, or a download would load two cards as one.
fn masks_of(rows: [Row]) -> Map<Text, Text> {
  claim every row in rows {
    not is_card_number(row.holder) or result.has(digits_of(row.holder))
  }

  claim every number, name in result { hides(name, number.bytes) }
  claim every one, name in result {
    every other, other_name in result { one == other or name != other_name }
  }

  // Names break ties between reviews, so they're given out by time. The numbers' own order would
  // give away hidden digits, and the file's would let a later purchase rename an earlier one.
  numbered = rows.filter(row => is_card_number(row.holder)).sorted_by(row => (row.day, row.second))

  var masks = Map<Text, Text>(), ranks = Map<Text, Size>()
  for row in numbered {
    invariant every number, name in masks {
      hides(name, number.bytes) and every ending: Text {
        name.bytes[4..8] != ending.bytes or rank_in(name) < (ranks.get(ending) else 0)
      }
    }

    invariant every one, name in masks {
      every other, other_name in masks { one == other or name != other_name }
    }

    digits = digits_of(row.holder)
    if masks.has(digits) { continue }
    ending = digits.last_bytes(4)
    edit rank = ranks.get_or_insert(ending, 0)
    masks[digits] = mask(ending, rank)
    rank += 1
  }

  masks
}

// Cards that end alike get letters, since more digits could be taken for part of the number.
fn mask(ending: Str, rank: Size) -> Text {
  claim result.bytes.starts_with("****") and appears_at(result.bytes, ending.bytes, 4)
  claim result.bytes.count(it => '0' <= it <= '9') == ending.bytes.count(it => '0' <= it <= '9')
  claim if ending.size == 4 { rank_in(result) == rank }

  if rank == 0 { "****{ending}" } else { "****{ending} ({letter(rank)})" }
}

spec fn rank_in(name: Text) -> Int {
  if name.size < 12 { 0 } else { position_of(name.bytes[10..name.size - 1]) }
}

pub fn is_card_number(cell: Str) -> Bool {
  claim result
    == (13 <= number_in(cell).size <= 19
      and not cell.bytes.any(it => 'A' <= it <= 'Z' or 'a' <= it <= 'z'))

  not cell.bytes.any(it => it is 'A'..='Z' | 'a'..='z') and 13 <= digits_of(cell).size <= 19
}

// A spreadsheet may add .0 or .00 to a whole number.
fn digits_of(cell: Str) -> Text {
  claim result.bytes == number_in(cell)

  whole = cell.strip_suffix(".0") else cell.trim_suffix(".00")
  whole.bytes.filter(it => it.is_digit()).utf8() else panic("digits are text")
}
