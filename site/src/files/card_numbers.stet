// Replaces each card number by an alias, so that no later part of the page has a number to show.
import ./aliases { alias_for, ending_in, ending_size, rank_in }
import ./refusal { Refusal }
import ./row { Row }

pub fn with_aliases(rows: [Row]) -> List<Row> {
  claim fails == is_ambiguous(rows)

  // Nothing changes but the names of the cards that are card numbers.
  claim if succeeds {
    result.size == rows.size and every i, row in rows {
      result[i] == Row { ..row, holder: result[i].holder }
        and if is_card_number(row.holder) {
          is_alias_of(result[i].holder, number_in(row.holder))
        } else {
          result[i].holder == row.holder
        }
    }
  }

  // No two cards become one, and no card becomes two.
  claim if succeeds {
    every i, one in rows {
      every j, other in rows {
        (result[i].holder == result[j].holder) == is_same_card(one.holder, other.holder)
      }
    }
  }

  claim if succeeds {
    every row in result { not is_card_number(row.holder) }
  }

  if ambiguous_alias(rows) is some(alias) { fail Refusal.ambiguous_alias(alias) }

  aliases = aliases_of(rows)
  rows.map(row => if is_card_number(row.holder) {
    Row { ..row, holder: aliases.get(digits_of(row.holder)) else panic("each number has an alias") }
  } else {
    row
  })
}

// A cell's digits, less those of a .0 or a .00 that ends it.
spec fn number_in(cell: Str) -> [u8] {
  tail = if cell.bytes.ends_with(".0") { 2 } else if cell.bytes.ends_with(".00") { 3 } else { 0 }
  cell.bytes[..cell.size - tail].filter(it => '0' <= it <= '9')
}

spec fn is_same_card(one: Text, other: Text) -> Bool {
  one == other
    or (is_card_number(one) and is_card_number(other) and number_in(one) == number_in(other))
}

// The name begins with **** and the number's last four digits.
spec fn begins_as(name: Text, digits: [u8]) -> Bool {
  digits.size >= 4
    and name.size >= 8
    and name.bytes[..4] == "****".bytes
    and name.bytes[4..8] == digits[digits.size - 4..]
}

// An alias begins that way, and has no other digit in it.
spec fn is_alias_of(name: Text, digits: [u8]) -> Bool {
  begins_as(name, digits) and name.bytes.count(it => '0' <= it <= '9') == 4
}

// A card that keeps its name could be one of the numbers.
spec fn is_ambiguous(rows: [Row]) -> Bool {
  any one in rows {
    is_card_number(one.holder) and any other in rows {
      not is_card_number(other.holder) and begins_as(other.holder, number_in(one.holder))
    }
  }
}

// Finds an alias such as ****1234 that's a number's, and also begins another card's name.
fn ambiguous_alias(rows: [Row]) -> Text? {
  claim (result is not none) == is_ambiguous(rows)

  taken = Set.of(rows.filter_map(row => taken_ending(row.holder)))
  if taken.is_empty() { return none }

  for row in rows {
    if not is_card_number(row.holder) { continue }
    ending = digits_of(row.holder).last_bytes(ending_size)
    if taken.has(ending.bytes) { return alias_for(ending, 0) }
  }

  none
}

// A card that keeps its name may look like an alias, as it does in a download.
fn taken_ending(cell: Str) -> List<u8>? {
  ending = try ending_in(cell)
  if is_card_number(cell) { none } else { ending }
}

// Gives each number, by its digits, an alias of its own, or a download would load two cards as one.
fn aliases_of(rows: [Row]) -> Map<Text, Text> {
  claim every row in rows {
    not is_card_number(row.holder) or result.has(digits_of(row.holder))
  }

  claim every number, alias in result { is_alias_of(alias, number.bytes) }
  claim every one, alias in result {
    every other, other_alias in result { one == other or alias != other_alias }
  }

  // Aliases break ties between reviews, so they're given out by time. The numbers' own order would
  // give away hidden digits, and the file's would let a later purchase rename an earlier one.
  numbered = rows.filter(row => is_card_number(row.holder)).sorted_by(row => (row.day, row.second))

  var aliases = Map<Text, Text>(), ranks = Map<Text, Size>()
  for row in numbered {
    invariant every number, alias in aliases {
      is_alias_of(alias, number.bytes) and every ending: Text {
        ending_in(alias) != ending.bytes or rank_in(alias) < (ranks.get(ending) else 0)
      }
    }

    invariant every one, alias in aliases {
      every other, other_alias in aliases { one == other or alias != other_alias }
    }

    digits = digits_of(row.holder)
    if aliases.has(digits) { continue }
    ending = digits.last_bytes(ending_size)
    edit rank = ranks.get_or_insert(ending, 0)
    aliases[digits] = alias_for(ending, rank)
    rank += 1
  }

  aliases
}

pub fn is_card_number(cell: Str) -> Bool {
  claim result
    == (13 <= number_in(cell).size <= 19
      and not cell.bytes.any(it => 'A' <= it <= 'Z' or 'a' <= it <= 'z'))

  not cell.bytes.any(it => it is 'A'..='Z' | 'a'..='z') and 13 <= digits_of(cell).size <= 19
}

// A spreadsheet may add .0 or .00 to a whole number.
fn digits_of(cell: Str) -> Text {
  claim result.bytes == number_in(cell)

  whole = cell.strip_suffix(".0") else cell.trim_suffix(".00")
  whole.bytes.filter(it => it.is_digit()).utf8() else panic("digits are text")
}
