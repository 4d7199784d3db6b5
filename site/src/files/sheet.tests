import ./reading { read_batch }
import ./samples {
  file_of, small_file, small_file_from_a_spreadsheet, small_file_with, small_lines,
}

// What the page says of a file that's refused.
fn complaints(text: Str) -> List<Text> {
  _ = read_rows(text) catch refusal {
    listed: List<Text> = if refusal is :bad_rows(_, first) {
      first.map(it => it.text())
    } else {
      []
    }

    return [refusal.text()] + listed
  }

  []
}

test "a file reads the same however a spreadsheet saves it" {
  rows = read_rows(small_file)
  expect rows.map(row => row.cents) == [40_000, 100, 250, 300, 400, 500, 600, 18_000, 70_000]
  expect rows[4].shop.name == "Bean, Inc."

  expect read_rows(small_file_from_a_spreadsheet()) == rows
  expect read_rows(small_lines.join("\r")) == rows
  expect read_rows("\n,,\n" + small_lines.join("\n\n \t\n,,,,,,\r\n")) == rows
  expect read_rows(small_file.replace(",", " ,\t").replace("Bean ,\t", "Bean,")) == rows
  expect read_rows("\u{feff}\"card\"" + small_file.replace("card,", ",")) == rows
}

test "columns come in any order, and the others may repeat, have no name or be left off" {
  text = """
    note,Label, place ,shop,note,category,amount,time,card,,last
    x,fraud,online,GadgetHut,y,luxury,400,2024-02-29 00:20:00,K1
    """
  expect read_rows(text) == read_rows(small_file)[..1]
}

test "a name may have quotes, commas and line breaks in it" {
  rows = read_rows(file_of([
    "\"O'Neil, \"\"Jo\"\"\r\n\r\nJr\",2024-02-29 00:20:00,1,\"\u{a0}5\"\" Records \",US,other,honest",
  ]))
  expect rows.map(it => (it.holder, it.shop.name)) == [("O'Neil, \"Jo\"\r\n\r\nJr", "5\" Records")]
}

test "each bad row is given by its line and its column" {
  text = small_file_with([(3, "1.00", "-1.00"), (6, "03-03", "02-30"), (10, "fraud", "chargeback")])
  expect complaints(text) == [
    "It has 3 bad rows.",
    "Line 3: amount isn't from 0.01 to 1000000, with at most two decimals and no sign or commas.",
    "Line 6: time isn't a real date and time, written as 2026-03-07 14:05:09.",
    "Line 10: label isn't fraud or honest.",
  ]
}

const rounded = "card is a number that a spreadsheet has rounded, so export that column as text"

test "a rounded card number makes a bad row, and hides no other fault" {
  text = small_file_with([
    (2, "K1", "4E+15"),
    (3, "K1", `"4,11111e+15"`),
    (10, "K3", " 3.8E+14 "),
    (10, "FR", "France"),
  ])
  expect complaints(text) == [
    "It has 3 bad rows.",
    "Line 2: {rounded}.",
    "Line 3: {rounded}.",
    "Line 10: {rounded}; place isn't online or a country's two letters.",
  ]
}

test "a card that's only like a rounded number keeps its name, and so does any shop" {
  card = each(
    "4E15",
    "4E-15",
    "41E+15",
    "4.E+15",
    ".4E+15",
    "E+15",
    "4E+",
    "4E++15",
    "4E+1.5",
    "4E+15K",
    "K4E+15",
    "-4E+15",
    "4.1.1E+15",
    "4 1E+15",
    "4F+15",
  )
  batch = read_batch(file_of(["{card},2026-03-07 14:00:00,250,4.11111E+15,US,other,honest"]))
  expect batch.cards.map(it => (it.holder, it.purchases()[0].shop.name)) == [(card, "4.11111E+15")]
}

test "lines are counted through blank ones and line breaks in a cell, and a row is bad once" {
  text = small_file_with([
    (1, "card", "\ncard"), (2, "GadgetHut", "\"Gadget\nHut\""), (3, "K1", "\n"), (3, "Tunes", " "),
  ])
  expect complaints(text) == ["It has 1 bad row.", "Line 6: card is empty; shop is empty."]
}

test "all the bad rows are counted, and the first ten are listed" {
  said = complaints(file_of(List.filled(12, small_lines[1].replace("fraud", ""))))
  expect said[0] == "It has 12 bad rows. These are the first 10."
  expect said[1..] == List.filled_by(10, i => "Line {i + 2}: label isn't fraud or honest.")
}

test "a stray comma or quote is a bad row, and hides no other" {
  text = small_file_with([
    (2, "400", "1,400"), (3, "Tunes", "\"Tunes"), (4, ",fraud", ""), (10, "Gold", "\"Gold"),
  ])
  said = complaints(text)
  expect said[0] == "It has 4 bad rows."
  expect said[1..].map(it => it.cut(':').0) == ["Line 2", "Line 3", "Line 4", "Line 10"]

  amount_last =
    "card,time,shop,place,category,label,amount\nK,2024-02-29 00:20:00,S,US,other,fraud,1,400"
  expect complaints(amount_last)[1].starts_with("Line 2: it has more cells than the header")
}

test "a header has to name each column once" {
  expect complaints(small_file.replace(",label", ""))
    == ["Its first row has no column for “label”."]
  expect complaints(small_file.replace(",label", ",label, Shop"))
    == ["Its first row has more than one column for “shop”."]
  expect complaints("card,\"time") == ["Its first row can't be read. Line 1: a quote isn't closed."]
}

test "a file may have 100,000 rows, and no more" {
  expect read_rows(file_of(List.filled(100_000, small_lines[1]))).size == 100_000
  expect read_rows(file_of(List.filled(100_001, small_lines[1]))) fails Refusal.too_many_purchases
}
