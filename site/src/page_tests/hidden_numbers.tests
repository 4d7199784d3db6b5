// Files whose cards are card numbers, under the starting rules unless a test says otherwise.
import test_tabs { BrowserTab, css, open_tab, wait }
import ../app
import ../files/samples { file_of, numbered_file, theft_file }
import ../month/source { MadeUpMonths, Months }
import ./file_page { download, load, mentions, net, refusal, summary }
import ./sample_page { SampleMonths, open_limit, set_capacity, table_rows }

with test_tabs, Months = SampleMonths {}

const hidden_digits = ["4111", "5500", "0000 0", "3782", "822463", "10005"]

fn open_numbered_file() -> BrowserTab {
  tab = open_tab("/")
  load(tab, numbered_file)
  tab
}

test "the numbered file's cards go by their last four digits" {
  set_time_limit(120s)
  tab = open_numbered_file()
  expect summary(tab)[1] == "9 purchases on 3 cards" and net(tab) == "$385.00"
  expect tab.is_visible("****0005: $0 of $700 prevented") and mentions(tab, hidden_digits) == 0

  tab.click("****1234: $400 of $407 prevented")
  expect tab.texts(css(".replay h2")) == ["****1234's card"] and mentions(tab, hidden_digits) == 0
  tab.press("escape")

  tab.click("Purchases")
  expect table_rows(tab)[2]
    == "****0004 | Mar 3, 09:30 | $180.00 Maple Sports | Honest | Sent to review C"
  expect mentions(tab, hidden_digits) == 0
}

test "a declined customer and a rule's own catches go by them too" {
  set_time_limit(120s)
  tab = open_limit(5, :decline)
  load(tab, numbered_file)
  expect tab.is_visible("****0004 was declined") and mentions(tab, hidden_digits) == 0
  tab.click("Rule by rule")
  expect tab.texts(css(".catch")) == ["****1234 $407", "****0005 $700"]
    and mentions(tab, hidden_digits) == 0
}

test "the numbered file's download has no more of a number" {
  text = download(open_numbered_file())
  rows = text.lines()[1..]
  expect rows.size == 9 and not hidden_digits.any(run => text.contains(run))
  expect rows[0] == "****0005,2024-02-28 12:00:00,700.00,Gold Row,FR,luxury,fraud,approved,"
  expect rows[8]
    == "****0004,2024-03-03 09:30:00,180.00,Maple Sports,CA,other,honest,review_checked,Out of character"
}

test "a number is hidden however an export writes it" {
  set_time_limit(120s)
  tab = open_tab("/")
  load(tab, theft_file)
  expect mentions(tab, hidden_digits) == 0
  tab.click("Purchases")
  expect tab.count(css(".row-link")) == 4 and mentions(tab, hidden_digits) == 0
  expect not download(tab).contains("4111")
}

test "the theft file is one card, whose theft is stopped" {
  tab = open_tab("/")
  load(tab, theft_file)
  expect summary(tab)[1] == "4 purchases on 1 card" and net(tab) == "$400.00"
  expect tab.is_visible("****1234: $400 of $406 prevented")
}

// The theft file, with three small purchases on 4111111111111234 and then $400 on this card.
fn open_theft_that_ends_on(last_card: Str) -> BrowserTab {
  rows = theft_file.lines()[1..].map(row => row.cut(',').1 else panic("a row has commas"))
  tab = open_tab("/")
  load(tab, file_of(rows[..3].map(rest => "4111111111111234,{rest}") + ["{last_card},{rows[3]}"]))
  tab
}

test "a number is one card with and without its spaces" {
  tab = open_theft_that_ends_on("4111 1111 1111 1234")
  expect summary(tab)[1] == "4 purchases on 1 card" and net(tab) == "$400.00"
}

test "another number that ends alike is another card, in a download too" {
  tab = open_theft_that_ends_on("5500000000001234")
  for name in ["mine.csv", "again.csv"] {
    expect summary(tab)[..2] == [name, "4 purchases on 2 cards"] and net(tab) == "$0.00"
    expect tab.is_visible("****1234: $0 of $6 prevented")
    expect tab.is_visible("****1234 (B): $0 of $400 prevented")
    load(tab, download(tab), "again.csv")
  }
}

test "a search finds a card by its last four digits, and by no others" {
  set_time_limit(120s)
  tab = open_numbered_file()
  tab.click("Purchases")
  for (digits, found) in [("1234", 4), ("4111", 0), ("****0005", 1), ("822463", 0)] {
    tab.type(css("input[type=search]"), digits)
    wait(1s)
    expect tab.count(css(".row-link")) == found
  }
}

test "a number has one limit however it's written, and a refusal calls it by its last four digits" {
  tab = open_tab("/")
  cards = List.filled(600, "4111111111111234")
    + List.filled(401, each("4111111111111234", "4111 1111 1111 1234"))
  load(tab, file_of(cards.map(card => "{card},2026-03-07 14:05:09,100,Volt,US,other,honest")))
  expect refusal(tab) == [
    "mine.csv wasn't loaded. It has 1,001 purchases on the card “****1234”, and a card may have 1,000.",
  ]
}

test "no other refusal quotes a number" {
  tab = open_tab("/")
  load(
    tab,
    each(
      numbered_file.lines()[1..].join("\n"),
      numbered_file.replace("card,time", "time,card"),
      numbered_file.replace("4111111111111234", "\"4111111111111234"),
    ),
  )
  expect refusal(tab).size > 0 and mentions(tab, hidden_digits) == 0
}

test "a file whose numbers a spreadsheet has rounded is refused" with Months = MadeUpMonths {} {
  set_time_limit(120s)
  tab = open_tab("/")
  load(
    tab,
    file_of(List.filled_by(3, i => "4.11111E+15,2026-03-07 14:0{i}:00,250,Volt,US,other,honest")),
  )
  expect refusal(tab)
    == ["mine.csv wasn't loaded. It has 3 bad rows."] + [2, 3, 4].map(
      line => "Line {line}: card is a number that a spreadsheet has rounded, so export that column as text."
    )
  expect not tab.screen().contains("11111") and net(tab) == "$10,939.73"
}

fn tied_row(card: Str, label: Str) -> Text {
  "{card},2026-03-07 14:05:09,100,Volt,US,other,{label}"
}

// The one rule reviews every purchase of $1 or more, and the team can check one a day. A later
// card spends 50 cents, on another day.
fn open_tied_reviews(tied: [Text], later_card: Str? = none) -> BrowserTab {
  var rows: List<Text> = tied
  if later_card is some(later) {
    rows.push("{later},2026-03-20 09:00:00,0.50,Volt,US,other,honest")
  }

  tab = open_limit(1, :review)
  set_capacity(tab, 1)
  load(tab, file_of(rows))
  tab
}

test "tied reviews and a download go by the name that's shown" {
  tab = open_tied_reviews([
    tied_row("4000000000009999", "honest"), tied_row("5000000000000001", "fraud"),
  ])
  expect net(tab) == "$10.00"
  expect download(tab).lines()[1..] == [
    "****0001,2026-03-07 14:05:09,100.00,Volt,US,other,fraud,review_checked,Limit",
    "****9999,2026-03-07 14:05:09,100.00,Volt,US,other,honest,review_unchecked,Limit",
  ]
}

test "two cards that end alike are still two when their download is loaded" {
  tab = open_tied_reviews([
    tied_row("5000000000001234", "honest"), tied_row("4000000000001234", "fraud"),
  ])
  text = download(tab)
  expect net(tab) == "−$15.00" and tab.is_visible("****1234 (B): $0 of $100 prevented")

  load(tab, text, "again.csv")
  expect summary(tab)[..2] == ["again.csv", "2 purchases on 2 cards"]
  expect net(tab) == "−$15.00" and download(tab) == text
}

test "a file that has a number and an alias with its ending is refused" {
  tied = [tied_row("4111111111111234", "fraud"), tied_row("****1234 (B)", "honest")]
  tab = open_tied_reviews(tied, later_card: each(none, some("****1234")))
  expect refusal(tab) == [
    "mine.csv wasn't loaded. It has a full card number that would be called “****1234”, and a card whose name already begins that way. Nobody can tell whether they're the same card.",
  ]
  expect mentions(tab, hidden_digits) == 0 and summary(tab)[0] == "Sample month 1"
}

test "an alias with another ending loads, and a later number changes no check" {
  later_card: Str? = each(none, some("5500000000001234"))
  tied = [tied_row("4111111111111234", "fraud"), tied_row("****9999", "honest")]
  tab = open_tied_reviews(tied, later_card: later_card)
  rows = download(tab).lines()[1..]
  expect net(tab) == "$10.00"
  expect rows[0] == "****1234,2026-03-07 14:05:09,100.00,Volt,US,other,fraud,review_checked,Limit"
  expect rows[1..].map(row => row.cut(',').0)
    == if later_card is none { ["****9999"] } else { ["****9999", "****1234 (B)"] }
}
