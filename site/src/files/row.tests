const good: List<Text> = ["K1", "1970-01-02 00:01:05", "2.5", "Tunes", "fr", "Gift_Cards", "FRAUD"]

fn with_cell(column: Column, cell: Str) -> List<Text> {
  var cells = copy good
  cells[Int(column)] = cell
  cells
}

test "capitals matter only in card and shop" {
  expect Row.read(good) == Row {
    holder: "K1",
    day: 1,
    second: 65,
    cents: 250,
    shop: Shop { name: "Tunes", place: :abroad("FR") },
    category: :gift_cards,
    is_fraud: true,
  }

  expect ["us", "Us", "OnLine"].map(read_place) == [some(Place.home), some(:home), some(:online)]
  expect not Row.read(with_cell(:label, "Honest")).is_fraud
}

test read_amount {
  "0.01"                      => 1
  "400"                       => 40_000
  "2.5"                       => 250
  "2.05"                      => 205
  ".5"                        => 50
  "7."                        => 700
  "0000000000000000000000007" => 700
  "1000000.00"                => 100_000_000
}

test read_time {
  "1969-12-31 23:59:59" => (-1, 86_399)
  "2024-02-29 00:00:00" => (19_782, 0)
  "2026-03-08 02:30:00" => (20_520, 9_000)
}

fn expect_refused(column: Column, cells: [Str]) {
  for cell in cells {
    expect Row.read(with_cell(column, cell)) fails BadCells { faults: [only] }
      and only.column == column
      and only != :rounded_card
  }
}

test "a cell that breaks the form is named by its column" {
  for column in Column.all { expect_refused(column, [""]) }

  expect_refused(:amount, [
    "0", "0.00", ".", "1000000.01", "1.001", "1.000", "-1.00", "+1", "1.-5", "1,000", "$5", "1e3",
    "1 0", "1..", "1.2.", "1_0", "٣", "99999999999999999999999",
  ])
  expect_refused(:time, [
    "2024-02-30 00:00:00", "2023-02-29 00:00:00", "2024-13-01 00:00:00", "2024-02-28 24:00:00",
    "2024-02-28 23:60:00", "2024-02-28 23:59:60", "2024-02-28T23:55:00", "2024-02-28 23:55",
    "2024-02-28", "2024-2-28 23:55:000", "2024-02-28 23:55:00Z", "2024-02-28 +3:55:00",
    "2024/02/28 23:55:00", "2024-02-28 23:55:é",
  ])
  expect_refused(:place, ["USA", "U", "U1", "é", "home"])
  expect_refused(:category, ["gift cards", "groceries"])
  expect_refused(:label, ["chargeback", "1"])
}

test "each bad cell in a row is named" {
  expect Row.read(List.filled(7, "")) fails BadCells { faults }
    and faults.map(fault => fault.column) == Column.all
}
