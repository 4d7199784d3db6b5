import unicode
import ../desk/ideas { more_ideas, starting_rules }
import ../engine/amount_limit { limit_rule }
import ../month/calendar { DayCount, june }
import ../month/month { make_month }
import ../scoring/balance { Estimates }
import ../scoring/drawn { draw_cards, draw_rules }
import ../scoring/plain_report
import ./batch { Batch }
import ./reading { read_batch }
import ./round_trip { downloaded, expect_round_trip }
import ./samples { file_of, small_file }
import ./sheet { read_rows }

test "the small file's download" {
  expect downloaded(starting_rules, read_batch(small_file)).split_text("\r\n").list() == [
    "\u{feff}card,time,amount,shop,place,category,label,decision,rules",
    "K3,2024-02-28 12:00:00,700.00,Gold Row,FR,luxury,fraud,approved,",
    "K1,2024-02-28 23:55:00,1.00,Tunes,online,other,fraud,approved,",
    "K1,2024-02-28 23:58:00,2.50,Arcade,online,other,fraud,approved,",
    "K1,2024-02-29 00:05:00,3.00,Books,online,other,fraud,approved,",
    `K1,2024-02-29 00:20:00,400.00,GadgetHut,online,luxury,fraud,declined,"Three small, then big; Out of character"`,
    `K2,2024-03-03 09:00:00,4.00,"Bean, Inc.",US,other,honest,approved,`,
    `K2,2024-03-03 09:02:00,5.00,"Bean, Inc.",US,gift_cards,honest,approved,`,
    `K2,2024-03-03 09:04:00,6.00,"Bean, Inc.",online,other,honest,approved,`,
    "K2,2024-03-03 09:30:00,180.00,Maple Sports,CA,other,honest,review_checked,Out of character",
    "",
  ]
}

test "rows in one second go by card, and then by the card's own order" {
  rows = [("Zoe", 1), ("ann", 2), ("Émile", 3), ("Ann", 4), ("ann", 9), ("ann", 5)].map(
    ((card, dollars)) => "{card},2026-12-31 23:59:59,{dollars},Volt,US,other,honest"
  )
  expect read_rows(downloaded([], read_batch(file_of(rows)))).map(row => row.cents / 100)
    == [4, 2, 9, 5, 3, 1]
}

test "a download has a plain version's decisions, and loads to the same ones" (
  seed: u32,
  days: DayCount,
) {
  (rules, cards) = (draw_rules(seed), draw_cards(seed, days))
  (batch, rows) =
    (Batch { cards, calendar: Calendar { ..june, days } }, plain_report.rows_of(rules, cards))
  if rows.is_empty() { return }

  ordered = rows.sorted_by(it => (it.attempt.purchase.at, it.holder.lower_ascii(), it.holder[..]))
  for reviews_a_day in [0, 1, 3] {
    expect_round_trip(rules, batch, Estimates { reviews_a_day })

    checked = plain_report.checked(rows, reviews_a_day)
    written = csv.rows(downloaded(rules, batch, reviews_a_day), ',')[1..]
    expect written.map(cells => cells[0]) == ordered.map(row => row.holder)
    for i, row in ordered {
      expect written[i][7] == match row.attempt.outcome {
        :reviewed if checked.has(row) => "review_checked"
        :reviewed => "review_unchecked"
        other => other.name
      }

      expect written[i][8] == row.attempt.fired.map(position => "Rule {position + 1}").join("; ")
    }
  }
}

test "a sample month's download loads to the same decisions, under all the ready-made rules" {
  batch = Batch { cards: make_month(each(1, 2)), calendar: june }
  expect_round_trip(starting_rules + more_ideas, batch, Estimates {})
  expect Set.of(csv.rows(downloaded([], batch), ',')[1..].map(cells => cells[4])).keys().sorted()
    == ["JP", "MX", "PT", "US", "online"]
}

// A file in which each name is a card's and its shop's.
fn file_with_names(names: [Text]) -> Text {
  var sheet = csv.Writer.for_programs(',')
  sheet.write_row(download_header[..7])
  for name in names {
    sheet.write_row([name, "2026-12-31 23:59:59", "1", name, "US", "other", "fraud"])
  }

  sheet.take_text()
}

fn expect_same_names(names: [Text]) {
  batch = read_batch(file_with_names(names))
  loaded = read_batch(downloaded([], batch))
  expect loaded.cards.sorted_by(it => it.holder[..]) == batch.cards.sorted_by(it => it.holder[..])
}

test "no name runs as a formula, and each comes back as it was" {
  names: List<Text> = ["=1+1", "'=1+1", "''=1+1", "@Home", "+Plus", "-x", "a;=b", "'tis", "007"]
  batch = read_batch(file_with_names(names))
  expect batch.cards.map(card => card.holder) == names

  rule = Rule { ..limit_rule(1, :review), name: "=Rule" }
  for cells in csv.rows(downloaded([rule], batch), ',') {
    expect cells.all(cell => cell.bytes.first() is not some('=' | '@' | '+' | '-'))
  }

  expect_same_names(names)
}

const pieces = [
  "a",
  "é",
  "1",
  "'",
  "\"",
  "=",
  "+",
  "-",
  "@",
  ",",
  ";",
  " ",
  "\t",
  "\r",
  "\n",
  "\u{feff}",
  "\0",
]

type Piece = Int where 0 <= it < pieces.size

test "any names come back as they were" (spellings: List<List<Piece>>) {
  names = spellings.map(it => it.map(piece => pieces[piece]).join(""))
  expect_same_names(names.filter(name => not unicode.trim(name).is_empty()) + ["K1"])
}
