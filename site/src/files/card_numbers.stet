// Renames the cards that are card numbers, so that no later part of the page has a number to show.
import ../scoring/alphabet { letter }
import ./row { Row }

pub fn with_numbers_hidden(rows: [Row]) -> List<Row> {
  masks = masks_of(rows)
  rows.map(row => Row { ..row, holder: masks.get(row.holder) else row.holder })
}

// Gives each number a name that no other card has, or a download would load two cards as one.
fn masks_of(rows: [Row]) -> Map<Text, Text> {
  // Names break ties between reviews, so they're given out by time. The numbers' own order would
  // give away hidden digits, and the file's would let a later purchase rename an earlier one.
  numbered = rows.filter(row => is_card_number(row.holder)).sorted_by(row => (row.day, row.second))

  var masks = Map<Text, Text>(), taken = Set.of(rows.map(row => row.holder))
  var ranks = Map<Text, Size>()
  for row in numbered {
    if masks.has(row.holder) { continue }
    ending = last_four(row.holder)
    edit rank = ranks.get_or_insert(ending, 0)
    while taken.has(mask(ending, rank)) { rank += 1 }

    taken.add(mask(ending, rank))
    masks[row.holder] = mask(ending, rank)
  }

  masks
}

// Cards that end alike get letters, since more digits could be taken for part of the number.
fn mask(ending: Str, rank: Size) -> Text {
  if rank == 0 { "****{ending}" } else { "****{ending} ({letter(rank)})" }
}

pub fn is_card_number(name: Str) -> Bool {
  13 <= digits_of(name).size <= 19 and name.chars.all(it => it.is_digit() or is_separator(it))
}

// A typeset space or hyphen looks just like a plain one.
fn is_separator(char: Char) -> Bool {
  char is ' ' | '\u{a0}' | '\u{2000}'..='\u{200a}' | '\u{202f}' | '\u{205f}' | '\u{3000}'
    or char is '-' | '\u{2010}' | '\u{2011}'
}

fn digits_of(name: Str) -> List<u8> { name.bytes.filter(it => it.is_digit()) }

fn last_four(number: Str) -> Text {
  digits = digits_of(number)
  digits[digits.size - 4..].utf8() else panic("digits are text")
}
