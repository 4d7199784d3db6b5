import unicode
import ../desk/ideas { more_ideas, starting_rules }
import ../engine/amount_limit { limit_rule }
import ../engine/clause { Clause }
import ../month/calendar { DayCount, june }
import ../month/month { make_month }
import ../scoring/balance { Balance, Estimates, Score }
import ../scoring/case { backtest }
import ../scoring/drawn { draw_cards, draw_rules }
import ../scoring/plain_report
import ../scoring/workload { Backlog }
import ./batch { Batch }
import ./reading { read_batch }
import ./refusal { Refusal }
import ./samples { file_of, numbered_file, small_file }
import ./sheet { read_rows }

fn download(rules: [Rule], batch: Batch, capacity: Int = 5) -> Text {
  cases = backtest(rules, batch.cards)
  decisions_csv(rules, cases, Backlog.of(cases, Score.of(cases).queue, capacity), batch.calendar)
}

fn net(rules: [Rule], batch: Batch, estimates: Estimates) -> Int {
  Balance.of(Score.of(backtest(rules, batch.cards)), estimates).net()
}

// A download has every decision, so the same text means the same decisions.
fn expect_round_trip(rules: [Rule], batch: Batch, estimates: Estimates) {
  text = download(rules, batch, estimates.reviews_a_day)
  loaded = read_batch(text)
  expect download(rules, loaded, estimates.reviews_a_day) == text
  expect net(rules, loaded, estimates) == net(rules, batch, estimates)
}

test "the small file's download" {
  expect download(starting_rules, read_batch(small_file)).split_text("\r\n").list() == [
    "\u{feff}card,time,amount,shop,place,category,label,decision,rules",
    "K3,2024-02-28 12:00:00,700.00,Gold Row,FR,luxury,fraud,approved,",
    "K1,2024-02-28 23:55:00,1.00,Tunes,online,other,fraud,approved,",
    "K1,2024-02-28 23:58:00,2.50,Arcade,online,other,fraud,approved,",
    "K1,2024-02-29 00:05:00,3.00,Books,online,other,fraud,approved,",
    `K1,2024-02-29 00:20:00,400.00,GadgetHut,online,luxury,fraud,declined,"Three small, then big; Out of character"`,
    `K2,2024-03-03 09:00:00,4.00,"Bean, Inc.",US,other,honest,approved,`,
    `K2,2024-03-03 09:02:00,5.00,"Bean, Inc.",US,gift_cards,honest,approved,`,
    `K2,2024-03-03 09:04:00,6.00,"Bean, Inc.",online,other,honest,approved,`,
    "K2,2024-03-03 09:30:00,180.00,Maple Sports,CA,other,honest,review_checked,Out of character",
    "",
  ]
}

test "the numbered file's download is the small file's, under the cards' last four digits" {
  expect download(starting_rules, read_batch(numbered_file))
    == download(starting_rules, read_batch(small_file))
      .replace("K1", "****1234")
      .replace("K2", "****0004")
      .replace("K3", "****0005")
}

test "rows in one second go by card, and then by the card's own order" {
  rows = [("Zoe", 1), ("ann", 2), ("Émile", 3), ("Ann", 4), ("ann", 9), ("ann", 5)].map(
    ((card, dollars)) => "{card},2026-12-31 23:59:59,{dollars},Volt,US,other,honest"
  )
  expect read_rows(download([], read_batch(file_of(rows)))).map(row => row.cents / 100)
    == [4, 2, 9, 5, 3, 1]
}

test "a download has a plain version's decisions, and loads to the same ones" (
  seed: u32,
  days: DayCount,
) {
  (rules, cards) = (draw_rules(seed), draw_cards(seed, days))
  (batch, rows) =
    (Batch { cards, calendar: Calendar { ..june, days } }, plain_report.rows_of(rules, cards))
  if rows.is_empty() { return }

  ordered = rows.sorted_by(it => (it.attempt.purchase.at, it.holder.lower_ascii(), it.holder[..]))
  for reviews_a_day in [0, 1, 3] {
    expect_round_trip(rules, batch, Estimates { reviews_a_day })

    checked = plain_report.checked(rows, reviews_a_day)
    written = csv.rows(download(rules, batch, reviews_a_day), ',')[1..]
    expect written.map(cells => cells[0]) == ordered.map(row => row.holder)
    for i, row in ordered {
      expect written[i][7] == match row.attempt.outcome {
        :reviewed if checked.has(row) => "review_checked"
        :reviewed => "review_unchecked"
        other => other.name
      }

      expect written[i][8] == row.attempt.fired.map(position => "Rule {position + 1}").join("; ")
    }
  }
}

test "a sample month's download loads to the same decisions, under all the ready-made rules" {
  batch = Batch { cards: make_month(each(1, 2)), calendar: june }
  expect_round_trip(starting_rules + more_ideas, batch, Estimates {})
  expect Set.of(csv.rows(download([], batch), ',')[1..].map(cells => cells[4])).keys().sorted()
    == ["JP", "MX", "PT", "US", "online"]
}

// A file in which each name is a card's and its shop's.
fn file_with_names(names: [Text]) -> Text {
  var sheet = csv.Writer.for_programs(',')
  sheet.write_row(download_header[..7])
  for name in names {
    sheet.write_row([name, "2026-12-31 23:59:59", "1", name, "US", "other", "fraud"])
  }

  sheet.take_text()
}

fn expect_same_names(names: [Text]) {
  batch = read_batch(file_with_names(names))
  loaded = read_batch(download([], batch))
  expect loaded.cards.sorted_by(it => it.holder[..]) == batch.cards.sorted_by(it => it.holder[..])
}

test "no name runs as a formula, and each comes back as it was" {
  names: List<Text> = ["=1+1", "'=1+1", "''=1+1", "@Home", "+Plus", "-x", "a;=b", "'tis", "007"]
  batch = read_batch(file_with_names(names))
  expect batch.cards.map(card => card.holder) == names

  rule = Rule { ..limit_rule(1, :review), name: "=Rule" }
  for cells in csv.rows(download([rule], batch), ',') {
    expect cells.all(cell => cell.bytes.first() is not some('=' | '@' | '+' | '-'))
  }

  expect_same_names(names)
}

const pieces = [
  "a",
  "é",
  "1",
  "'",
  "\"",
  "=",
  "+",
  "-",
  "@",
  ",",
  ";",
  " ",
  "\t",
  "\r",
  "\n",
  "\u{feff}",
  "\0",
]

type Piece = Int where 0 <= it < pieces.size

test "any names come back as they were" (spellings: List<List<Piece>>) {
  names = spellings.map(it => it.map(piece => pieces[piece]).join(""))
  expect_same_names(names.filter(name => not unicode.trim(name).is_empty()) + ["K1"])
}

// Few choices, so that cards often end alike and their reviews often tie.
type Choice = Int where 0 <= it < 3

data Sale { card: Choice, is_numbered: Bool, ending: Bool, second: Choice, is_fraud: Bool }

const spaced_digits = ["411111111", "5500 0000 0000 ", "6011-0000-0000-000"]

// A card that isn't numbered has a name that a numbered one might have been given.
fn file_of_sales(sales: [Sale], hidden_digits: [Str]) -> Text {
  rows = sales.map(sale => {
    ending = if sale.ending { "1234" } else { "0005" }
    card = if sale.is_numbered {
      "{hidden_digits[sale.card]}{ending}"
    } else {
      "****{ending}{["", " (B)", " (b)"][sale.card]}"
    }

    label = if sale.is_fraud { "fraud" } else { "honest" }
    "{card},2026-03-07 14:05:0{sale.second},100,Volt,US,other,{label}"
  })

  file_of(rows)
}

test "hidden digits change nothing in a download, and it loads to the same decisions" (
  drawn: List<Sale>,
) {
  // The first sale with each ending settles whether its cards are numbered, since a mix is refused.
  sales = drawn.filter(
    sale => drawn.first_where(it => it.ending == sale.ending)?.is_numbered == sale.is_numbered
  )
  if sales != drawn {
    expect read_batch(file_of_sales(drawn, spaced_digits)) fails Refusal.ambiguous_alias(_)
  }

  if sales.is_empty() { return }
  rules = [
    limit_rule(1, :review),
    Rule {
      name: "Third",
      clauses: [Clause { measure: :attempts, threshold: 3 }],
      action: :decline,
    },
  ]
  batch = read_batch(file_of_sales(sales, spaced_digits))
  other = read_batch(file_of_sales(sales, ["999999999999", "222222222222", "777777777777"]))

  expect batch.cards.size == Set.of(sales.map(it => (it.card, it.is_numbered, it.ending))).size
  expect download(rules, batch, 1) == download(rules, other, 1)
  expect_round_trip(rules, batch, Estimates { reviews_a_day: 1 })
}

// Each kind of card that could affect another's name.
const rival_cards: List<Text> = [
  "4111111111111234", "4111 1111 1111 1234", "5500000000001234", "4000000000009999", "****1234",
  "****1234 (B)", "****1234 (C)", "****9999", "K1234",
]

test "in any file that loads, a later row changes no earlier name or check" {
  rules = [limit_rule(1, :review)]
  tied = [
    "{each(rival_cards)},2026-03-07 14:05:09,100,Volt,US,other,fraud",
    "{each(rival_cards)},2026-03-07 14:05:09,100,Volt,US,other,honest",
  ]
  later = "{each(rival_cards)},2026-03-07 14:05:10,200,Volt,US,other,honest"
  whole = read_batch(file_of(each([later] + tied, tied + [later]))) catch :ambiguous_alias(_) {
    return
  }

  expect download(rules, whole, 1).lines()[..3]
    == download(rules, read_batch(file_of(tied)), 1).lines()
}
