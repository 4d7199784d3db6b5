import ./reading { read_batch }
import ./samples { file_of, small_file, small_file_with, small_lines }

test "the small file has three cards, each in order of time, over five days" {
  Batch { cards, calendar } = read_batch(small_file)
  expect calendar == Calendar { first: Date { year: 2024, month: 2, day: 28 }, days: 5 }
  expect cards.map(card => (card.holder, card.history.size)) == [("K1", 4), ("K2", 4), ("K3", 1)]
  expect cards[0].purchases().map(it => (it.at, it.cents))
    == [(86_100, 100), (86_280, 250), (86_700, 300), (87_600, 40_000)]
  expect cards.map(card => card.history[0].truth.is_fraud()) == [true, false, true]
}

test "rows in one second keep the file's order, and identical ones are separate purchases" {
  dollars = List.filled_by(200, i => i * 7 % 10 + 1)
  rows = dollars.map(it => "K4,2026-12-31 23:59:59,{it},Volt,US,other,honest")
  [card] = read_batch(file_of(rows + ["K4,2026-12-31 23:59:58,99,Volt,US,other,honest"])).cards
    else panic("there's one card")
  expect card.purchases().map(it => it.cents / 100) == [99] + dollars
}

test "capitals tell two cards apart" {
  expect read_batch(small_file_with([(2, "K1", "k1"), (3, "K1", " K1 ")])).cards
      .map(it => it.holder)
    == ["k1", "K1", "K2", "K3"]
}

test "a file may have 92 days, by their dates and not their hours" {
  expect read_batch(small_file_with([
    (10, "2024-02-28 12:00:00", "2023-12-03 00:00:00"),
  ])).calendar.days == 92
  expect read_batch(small_file_with([
    (10, "2024-02-28 12:00:00", "2023-12-02 23:59:59"),
  ])) fails Refusal.too_many_days(93)
  expect read_batch(small_file_with([
    (2, "2024", "0000"), (3, "2024", "9999"),
  ])) fails Refusal.too_many_days(_)
  expect read_batch(file_of(small_lines[1..2])).calendar.days == 1
}

test "a card may have 1,000 purchases" {
  rows = List.filled(1_000, small_lines[9]) + small_lines[1..9]
  expect read_batch(file_of(rows)).cards[0].history.size == 1_000
  expect read_batch(file_of(rows + small_lines[9..])) fails Refusal.too_many_on_a_card("K3", 1_001)
}

test "a file needs a purchase" {
  expect read_batch(each("", "\n", small_lines[0], file_of([",,,,,,"]))) fails Refusal.no_purchases
}
