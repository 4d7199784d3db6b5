import ../desk/ideas { starting_rules }
import ../engine/amount_limit { limit_rule }
import ../engine/clause { Clause }
import ../engine/rule { Rule }
import ../scoring/balance { Estimates }
import ./download { download_header }
import ./reading { read_batch }
import ./refusal { Refusal }
import ./round_trip { downloaded, expect_round_trip }
import ./samples { file_of, numbered_file, small_file }
import ./sheet { read_rows }

fn names_in(text: Str) -> List<Text> { with_aliases(read_rows(text)).map(row => row.holder) }

// What each card is called, in a file where they all buy in one second.
fn shown(cards: [Text]) -> List<Text> {
  names_in(file_of(cards.map(card => "{card},2026-03-07 14:05:09,100,Volt,US,other,honest")))
}

test "a card number is called by its last four digits" {
  (number, name) = each(
    ("4222222222222", "****2222"),
    ("6011000000000000019", "****0019"),
    ("4111-1111-1111-56 78", "****5678"),
    (" -4111111111115 - 6  7-8- ", "****5678"),
    ("4111\u{a0}1111\u{202f}1111\u{2010}56\u{2011}78", "****5678"),
    ("0000000000000", "****0000"),
    ("\u{200b}4111111111111234", "****1234"),
    ("6011000000000000019.00", "****0019"),
    ("4111.1111.1111.0000", "****0000"),
    ("'4111111111114321", "****4321"),
    ("+4111111111114321", "****4321"),
    ("4111\t1111\t1111\t4321", "****4321"),
    ("4111–1111–1111–4321", "****4321"),
    ("411111111111432١", "****1432"),
    ("№ 4111111111114321 é", "****4321"),
    ("4111111111111230.0", "****1230"),
    ("4111111111111234.000", "****4000"),
    ("4111111111111234.0.00", "****2340"),
  )
  expect shown([number]) == [name]
}

type Digit = Int where 0 <= it <= 9
type Number = List<Digit> where 13 <= it.size <= 19
type Tail = bare | one_zero | two_zeros

// One way to write a number: what goes before its digits, between them and after them.
data Spelling { fillers: List<Text>, tail: Tail }

fn spelled(number: Number) -> Text { number.map(digit => "{digit}").join("") }

// A cell in quotes, with any characters but letters from A to Z around the number's digits.
fn cell_of(number: Number, spelling: Spelling) -> Text {
  var cell = ""
  for i in 0..=number.size {
    for char in (spelling.fillers.get(i) else "").chars {
      if char is not '0'..='9' | 'A'..='Z' | 'a'..='z' { cell.push_char(char) }
    }

    if i < number.size { cell.add("{number[i]}") }
  }

  cell += match spelling.tail {
    // The number's own last zeros mustn't look like a tail.
    :bare => if number.last() == 0 { "'" } else { "" }
    :one_zero => ".0"
    :two_zeros => ".00"
  }

  "\"{cell.replace("\"", "\"\"")}\""
}

test "whatever else is in its cell, a number shows only its last four digits" (
  number: Number,
  spelling: Spelling,
) {
  expect shown([cell_of(number, spelling)]) == ["****{spelled(number).last_bytes(4)}"]
}

test "how each row writes its number changes no card's name" (
  number: Number,
  rows: List<(Digit, Spelling)>,
) {
  // These numbers all end alike, and differ at most in their first digit.
  numbered = rows.map(((first, spelling)) => {
    var digits = copy number
    digits[0] = first
    (spelled(digits), cell_of(digits, spelling))
  })

  expect shown(numbered.map(it => it.1)) == shown(numbered.map(it => it.0))
}

// A number as a spreadsheet writes it, with only its first few digits.
fn rounded(number: Number, kept: Int, has_comma: Bool, has_capital: Bool) -> Text {
  digits = spelled(number).first_bytes(kept)
  point = if kept == 1 { "" } else if has_comma { "," } else { "." }
  "\"{digits[..1]}{point}{digits[1..]}{if has_capital { "E" } else { "e" }}+{number.size - 1}\""
}

// The only digit in the fault is its line's number.
test "no rounded number becomes a card, however many digits it has kept" (
  number: Number,
  has_comma: Bool,
  has_capital: Bool,
) {
  for kept in 1..=number.size {
    cell = rounded(number, kept, has_comma, has_capital)
    expect shown(["K1", cell]) fails Refusal.bad_rows(1, [bad])
      and bad.text().bytes.filter(it => it.is_digit()) == "3".bytes
  }
}

test "any other card keeps its name" {
  names: List<Text> = [
    "123456789012", "1234 5678 9012", "12345678901234567890", "K4111111111114321",
    "4111111111114321K", "4111111111114321z", "411111111111١", "-------------", "****4321",
    "123456789012.0", "123456789012.00", "411111******5678",
  ]
  expect shown(names) == names
}

test "a shop keeps its name" {
  row = "4000000000008888,2026-03-07 14:05:09,1,4000000000008888,US,other,fraud"
  expect read_batch(file_of([row])).cards.map(it => (it.holder, it.purchases()[0].shop.name))
    == [("****8888", "4000000000008888")]
}

test "a number is hidden once a download's mark is off it" {
  row = "'-4111111111111234,2026-03-07 14:05:09,100.00,Volt,US,other,honest,approved,"
  expect names_in("{download_header.join(",")}\n{row}") == ["****1234"]
}

test "cards that end alike stay apart, and a number that's written two ways is one card" {
  expect shown([
    "5500000000001234",
    "4111111111111234",
    "4000000000009999",
    "5500000000001234",
    "4111 1111 1111 1234",
  ]) == ["****1234", "****1234 (B)", "****9999", "****1234", "****1234 (B)"]
}

test "any other card is told apart as it's written" {
  names: List<Text> = ["123456789012", "1234 5678 9012", "123456789012.0", "K 1", "K1", "k1"]
  expect shown(names) == names
}

test "letters go by each card's first purchase, wherever that is in the file" {
  rows = [
    ("4000000000001234", "08 09:00:00"), ("5000000000001234", "09 09:00:00"),
    ("6000000000001234", "07 14:05:10"), ("5000 0000 0000 1234", "07 14:05:09"),
  ].map(((card, time)) => "{card},2026-03-{time},100,Volt,US,other,honest")
  expect names_in(file_of(rows)) == ["****1234 (C)", "****1234", "****1234 (B)", "****1234"]
}

test "a number is refused beside a name that begins as its own would, and no more is quoted" {
  name = each("****1234", "****1234 (C)", "****12345", "****1234é", "****1234 K4111111111111234")
  cards: List<Text> = ["4000000000009999", "4111111111111234.0", "****0005", name]
  expect shown(each(cards, cards.reversed())) fails Refusal.ambiguous_alias("****1234")
}

test "a name that's only like a number's is no bar to it" {
  name = each("****9999", "***1234", "*****1234", "****123", "****123é", "K****1234", "1234")
  expect shown([name, "4111111111111234"]) == [name, "****1234"]
}

test "a number that's written with stars is just a number" {
  expect shown(["****1234 0000 0000 5678", "4111111111111234", "****5678 1111 1111 5678"])
    == ["****5678", "****1234", "****5678 (B)"]
}

test "each of two cards that end alike may have 1,000 purchases" {
  rows =
    List.filled_by(2_000, i => "{4 + i % 2}000000000001234,2026-03-07 14:05:09,1,V,US,other,fraud")
  expect read_batch(file_of(rows)).cards.map(card => card.history.size) == [1_000, 1_000]
}

test "100,000 cards can end alike" {
  set_time_limit(120s)
  names = shown(List.filled_by(100_000, i => "4{i.zero_pad(11)}1234"))
  expect Set.of(names).size == 100_000
  expect names[25..27] == ["****1234 (Z)", "****1234 (AA)"] and names[99_999] == "****1234 (EQXD)"
}

test "the numbered file's download is the small file's, under the cards' last four digits" {
  expect downloaded(starting_rules, read_batch(numbered_file))
    == downloaded(starting_rules, read_batch(small_file))
      .replace("K1", "****1234")
      .replace("K2", "****0004")
      .replace("K3", "****0005")
}

// Few choices, so that cards often end alike and their reviews often tie.
type Choice = Int where 0 <= it < 3

data Sale { card: Choice, is_numbered: Bool, ending: Bool, second: Choice, is_fraud: Bool }

const spaced_digits = ["411111111", "5500 0000 0000 ", "6011-0000-0000-000"]

// A card that isn't numbered has a name that a numbered one might have been given.
fn file_of_sales(sales: [Sale], hidden_digits: [Str]) -> Text {
  rows = sales.map(sale => {
    ending = if sale.ending { "1234" } else { "0005" }
    card = if sale.is_numbered {
      "{hidden_digits[sale.card]}{ending}"
    } else {
      "****{ending}{["", " (B)", " (b)"][sale.card]}"
    }

    label = if sale.is_fraud { "fraud" } else { "honest" }
    "{card},2026-03-07 14:05:0{sale.second},100,Volt,US,other,{label}"
  })

  file_of(rows)
}

test "hidden digits change nothing in a download, and it loads to the same decisions" (
  drawn: List<Sale>,
) {
  // The first sale with each ending settles whether its cards are numbered, since a mix is refused.
  sales = drawn.filter(
    sale => drawn.first_where(it => it.ending == sale.ending)?.is_numbered == sale.is_numbered
  )
  if sales != drawn {
    expect read_batch(file_of_sales(drawn, spaced_digits)) fails Refusal.ambiguous_alias(_)
  }

  if sales.is_empty() { return }
  rules = [
    limit_rule(1, :review),
    Rule {
      name: "Third",
      clauses: [Clause { measure: :attempts, threshold: 3 }],
      action: :decline,
    },
  ]
  batch = read_batch(file_of_sales(sales, spaced_digits))
  other = read_batch(file_of_sales(sales, ["999999999999", "222222222222", "777777777777"]))

  expect batch.cards.size == Set.of(sales.map(it => (it.card, it.is_numbered, it.ending))).size
  expect downloaded(rules, batch, 1) == downloaded(rules, other, 1)
  expect_round_trip(rules, batch, Estimates { reviews_a_day: 1 })
}

// Each kind of card that could affect another's name.
const rival_cards: List<Text> = [
  "4111111111111234", "4111 1111 1111 1234", "5500000000001234", "4000000000009999", "****1234",
  "****1234 (B)", "****1234 (C)", "****9999", "K1234",
]

test "in any file that loads, a later row changes no earlier name or check" {
  rules = [limit_rule(1, :review)]
  tied = [
    "{each(rival_cards)},2026-03-07 14:05:09,100,Volt,US,other,fraud",
    "{each(rival_cards)},2026-03-07 14:05:09,100,Volt,US,other,honest",
  ]
  later = "{each(rival_cards)},2026-03-07 14:05:10,200,Volt,US,other,honest"
  whole = read_batch(file_of(each([later] + tied, tied + [later]))) catch :ambiguous_alias(_) {
    return
  }

  expect downloaded(rules, whole, 1).lines()[..3]
    == downloaded(rules, read_batch(file_of(tied)), 1).lines()
}
