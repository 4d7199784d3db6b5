// The analyst's own files, under the starting rules unless a test says otherwise.
import test_tabs { BrowserTab, TabStorageArea, css, open_tab, wait }
import ../app
import ../engine/amount_limit { limit_rule }
import ../engine/clause { Clause }
import ../engine/rule { Rule }
import ../engine/window { Window }
import ../files/samples {
  file_of, small_file, small_file_from_a_spreadsheet, small_file_with, small_lines,
}
import ../month/source { Months }
import ./file_page { download, load, mentions, net, refusal, summary }
import ./sample_page {
  SampleMonths, figures, open_limit, open_sample, set_capacity, set_field, table_rows,
}

with test_tabs, Months = SampleMonths {}

fn open_small_file() -> BrowserTab {
  tab = open_tab("/")
  load(tab, small_file)
  tab
}

test "the small file nets $385, however it's saved" {
  tab = open_tab("/")
  load(tab, each(small_file, small_file_from_a_spreadsheet()))
  expect summary(tab) == ["mine.csv", "9 purchases on 3 cards", "Feb 28 to Mar 3, 2024 (5 days)"]
  expect figures(tab) == ["$400", "0", "0.2", "$385"] and net(tab) == "$385.00"
  expect tab.is_visible("1 of 2 thefts caught") and tab.count(css(".day")) == 5
  for day in ["Feb 28", "Feb 29", "Mar 1", "Mar 2"] {
    expect tab.is_visible("{day}: 0 fraud, 0 honest")
  }

  expect tab.is_visible("Mar 3: 0 fraud, 1 honest")
}

test "the same shop's name in another country is another shop, and a file replaces its namesake" {
  tab = open_small_file()
  load(tab, small_file_with([(7, ",us,", ",MX,")]))
  expect figures(tab) == ["$400", "1", "0.0", "$150"] and net(tab) == "$150.00"
}

test "place and category go by the row" {
  set_time_limit(120s)
  (clause, reviewed, benefit) = each(
    (
      Clause { measure: :amount, window: Window { scope: :abroad }, threshold: 1 },
      "K3 $700.00 Gold Row, K2 $180.00 Maple Sports",
      "$145.00",
    ),
    (
      Clause { measure: :amount, window: Window { scope: :gift_cards }, threshold: 1 },
      "K2 $5.00 Bean, Inc.",
      "−$15.00",
    ),
    (Clause { measure: :countries, threshold: 2 }, "K2 $180.00 Maple Sports", "−$15.00"),
  )

  tab = open_sample([Rule { name: "Look", clauses: [clause], action: :review }])
  load(tab, small_file)
  expect net(tab) == benefit

  tab.click("Purchases")
  rows = tab.texts(css("tbody td")).chunks(5).filter(cells => cells[4] != "Approved")
  expect rows.map(cells => "{cells[0]} {cells[2]}").join(", ") == reviewed
}

test "a refused file says why, and changes no result" {
  set_time_limit(120s)
  tab = open_small_file()
  before = tab.texts(css(".masthead, .desk"))
  bad_rows =
    small_file_with([(3, "1.00", "-1.00"), (6, "03-03", "02-30"), (10, "fraud", "chargeback")])
  load(tab, bad_rows, "copy.csv")
  expect refusal(tab)[0] == "copy.csv wasn't loaded. It has 3 bad rows."
  expect refusal(tab)[1..].map(it => it.words().list()[..3].join(" "))
    == ["Line 3: amount", "Line 6: time", "Line 10: label"]
  expect tab.texts(css(".masthead, .desk")) == before

  refused: List<(List<u8>, Text)> = [
    (
      small_lines.map(line => line.cut_last(',').0).join("\n").bytes,
      "Its first row has no column for “label”.",
    ),
    (small_lines[0].bytes, "It has no purchases."),
    (
      small_file_with([(10, "2024-02-28", "2023-12-02")]).bytes,
      "It has 93 days, from its earliest date to its latest, and a file may have 92.",
    ),
    (
      file_of(List.filled(1_001, small_lines[1])).bytes,
      "It has 1,001 purchases on the card “K1”, and a card may have 1,000.",
    ),
    (
      concat([small_lines[0], "\nCaf", [0xe9], small_lines[1]]),
      "It can't be read as UTF-8 text. In a spreadsheet, save it as CSV UTF-8.",
    ),
  ]
  for (contents, why) in refused {
    load(tab, contents, "copy.csv")
    expect refusal(tab) == ["copy.csv wasn't loaded. {why}"]
    expect tab.texts(css(".masthead, .desk")) == before and net(tab) == "$385.00"
  }
}

fn honest_row(card: Str, time: Str = "2026-03-07 14:00:00") -> Text {
  "{card},{time},5,Volt,US,other,honest"
}

test "a file with several faults is refused for one at a time, in a fixed order" {
  set_time_limit(120s)
  rows = List.filled(1_001, honest_row("K1")) + [
    honest_row("K2", time: "2026-06-07 14:00:00"),
    honest_row("4111111111111234"),
    honest_row("****1234"),
    honest_row(""),
  ]
  tab = open_tab("/")
  load(tab, file_of(rows))
  expect refusal(tab) == ["mine.csv wasn't loaded. It has 1 bad row.", "Line 1006: card is empty."]

  for (row_count, why) in [
    (
      1_004,
      "It has a full card number that would be called “****1234”, and a card whose name already begins that way. Nobody can tell whether they're the same card.",
    ),
    (1_002, "It has 93 days, from its earliest date to its latest, and a file may have 92."),
    (1_001, "It has 1,001 purchases on the card “K1”, and a card may have 1,000."),
  ] {
    load(tab, file_of(rows[..row_count]))
    expect refusal(tab) == ["mine.csv wasn't loaded. {why}"]
  }
}

test "each of a row's faults is given, in the order of the columns" {
  tab = open_tab("/")
  load(tab, file_of([
    "4E+15,2026-03-07 14:00:00,5,,US,other,maybe",
    ",2026-03-07 14:00:00,5,,US,other,honest",
  ]))
  expect refusal(tab) == [
    "mine.csv wasn't loaded. It has 2 bad rows.",
    "Line 2: card is a number that a spreadsheet has rounded, so export that column as text; shop is empty; label isn't fraud or honest.",
    "Line 3: card is empty; shop is empty.",
  ]
}

test "a refusal stays until it's dismissed or she moves on" {
  tab = open_small_file()
  load(tab, "")
  expect refusal(tab).size == 1
  match each("Dismiss the notice about the file", "Back to the samples", "another file") {
    "another file" => load(tab, small_file)
    button => tab.click(button)
  }

  expect refusal(tab) == []
}

test "each of 92 days has its bar and the team's capacity" {
  tab = open_limit(1, :review)
  longest = small_file_with([(10, "2024-02-28", "2023-12-03")])
  load(tab, longest)
  set_capacity(tab, 1)

  // The team checks $700, $1 and $3 of fraud, and K2's first purchase.
  expect net(tab) == "$116.00" and figures(tab)[2] == "0.1"
  expect tab.is_visible("Dec 3: 1 fraud, 0 honest") and tab.is_visible("Mar 3: 0 fraud, 4 honest")

  starting = open_tab("/", browser: "another")
  load(starting, longest)
  expect starting.count(css(".day")) == 92 and net(starting) == "$385.00"
}

test "a file can run over New Year, and each day has its own capacity" {
  set_time_limit(120s)
  tab = open_sample([Rule { ..limit_rule(50, :review), name: "Watch" }])
  set_capacity(tab, 1)
  load(tab, file_of([
    "5500000000001234,2025-12-31 23:59:59,80,Volt,US,other,honest",
    "4111111111111234,2025-12-31 23:59:59,80,Volt,US,other,fraud",
    "4111 1111 1111 1234,2026-01-01 00:00:00,200.01,Aurum,FR,luxury,fraud",
  ]))
  expect summary(tab)[1..] == ["3 purchases on 2 cards", "Dec 31, 2025 to Jan 1, 2026 (2 days)"]
  expect tab.is_visible("1 review went unchecked in this file, holding $80.00 of fraud.")
  expect net(tab) == "$20.00"

  tab.click("Rule by rule")
  expect tab.texts(css(".catch")) == ["****1234 (B) $280"]
  expect tab.is_visible(
    "A rule's worth is how far the net benefit falls when the file is replayed without it."
  )
  expect download(tab).lines()[1..] == [
    "****1234,2025-12-31 23:59:59,80.00,Volt,US,other,honest,review_checked,Watch",
    "****1234 (B),2025-12-31 23:59:59,80.00,Volt,US,other,fraud,review_unchecked,Watch",
    "****1234 (B),2026-01-01 00:00:00,200.01,Aurum,FR,luxury,fraud,review_checked,Watch",
  ]
}

test "going back returns to the month that she left, and a reload to month 1" {
  tab = open_sample()
  first = tab.texts(css(".masthead, .desk"))
  tab.click("Next month")
  second = tab.texts(css(".masthead, .desk"))
  load(tab, small_file)
  tab.click("Back to the samples")
  expect tab.texts(css(".masthead, .desk")) == second and tab.is_focused("Load my purchases")

  load(tab, small_file)
  expect summary(tab)[0] == "mine.csv"
  tab.reload()
  expect tab.texts(css(".masthead, .desk")) == first and first != second
}

test "her estimates and unsaved edit stay, and each what-if follows the file" {
  set_time_limit(120s)
  tab = open_tab("/")
  set_capacity(tab, 0)
  tab.click("Edit Three small, then big")
  set_field(tab, 2, "threshold", "401")
  tab.click(css("[aria-label='Clause 2'] .tune"))
  load(tab, small_file)
  tab.click("Rule by rule")
  wait(1s)
  expect figures(tab) == ["$0", "0", "0.4", "$0"]
  expect tab.texts(css(".effect .change")) == ["Down $400"]
  expect tab.texts(css(".tuner .net")) == ["$400", "$400", "$400", "$0", "$0", "$0", "$0"]

  tab.click("Back to the samples")
  load(tab, small_file)
  expect tab.value(css("[aria-label='Clause 2'] [name=threshold]")) == "401"
  tab.click("Cancel")
  wait(1s)
  expect tab.texts(css("td strong")) == ["$400", "$0", "$0"]
}

test "a file's thefts form one group, and so do its declined customers" {
  tab = open_limit(5, :decline)
  load(tab, small_file + "K5,2024-03-01 10:00:00,20,Tunes,online,other,honest")
  expect tab.texts(css(".thefts .group > :is(h3, small)"))
    == ["From your file", "2 of 2 caught, $7 missed"]
  expect tab.texts(css(".turned-away :is(h2, h3, small, p)"))
    == ["2 good customers declined", "From your file", "2 people"]

  tab.click("Rule by rule")
  expect tab.texts(css(".catch")) == ["K1 $407", "K3 $700"]
}

test "the purchases and a card's replay have the file's own dates and places" {
  set_time_limit(120s)
  tab = open_small_file()
  set_capacity(tab, 0)
  tab.click("Purchases")
  expect table_rows(tab)[..3] == [
    "K3 | Feb 28, 12:00 | $700.00 Gold Row | Fraud | Approved",
    "K1 | Feb 29, 00:20 | $400.00 GadgetHut | Fraud | Declined A C",
    "K2 | Mar 3, 09:30 | $180.00 Maple Sports | Honest | Sent to review C",
  ]

  tab.click(css("tbody tr:nth-child(3) .row-link"))
  expect tab.texts(css(".verdict p > *, .replay .unchecked")) == [
    "Sent to review: $180.00 at Maple Sports",
    "Mar 3, 09:30 · CA",
    "Really honest",
    "Your file labels it honest.",
    "This review went unchecked. It was number 1 on Mar 3, and your team can check 0 a day.",
  ]
}

const sample_words = ["month", "made-up", "Jun "]

test "nothing calls a file made-up or a month" {
  set_time_limit(120s)
  tab = open_tab("/")
  set_capacity(tab, each(0, 5))
  expect mentions(tab, sample_words) > 3
  load(tab, small_file)
  expect mentions(tab, sample_words) == 0

  tab.click("Edit Out of character")
  set_field(tab, 1, "threshold", "100000")
  expect tab.texts(css(".score .change"))[2] == "Down 1 in the file"
  for control in [
    "Try other thresholds",
    "Rule by rule",
    "Purchases",
    css("tbody tr:first-child .row-link"),
  ] {
    tab.click(control)
    wait(1s)
    expect mentions(tab, sample_words) == 0
  }
}

test "a crowd of cards is drawn a part at a time, and each can be reached" {
  set_time_limit(120s)
  tab = open_limit(5, :decline)
  (report, label, selector) = each(
    ("Overview", "fraud", ".tile"),
    ("Overview", "honest", ".person"),
    ("Rule by rule", "fraud", ".catch"),
  )
  load(
    tab,
    file_of(List.filled_by(1_201, i => "K{i},2024-03-01 10:00:00,20,Tunes,US,other,{label}")),
  )
  tab.click(report)
  expect tab.count(css(selector)) == 600
  tab.click("Show 600 more of 1,201")
  tab.click("Show 1 more of 1,201")
  expect tab.count(css(selector)) == 1_201 and tab.count(css(".more")) == 0
}

fn all_stored(tab: BrowserTab) -> List<Text> {
  TabStorageArea.all.flat_map(
    area => tab.stored_keys(area).map(key => "{key}: {tab.stored(area, key) else ""}")
  )
}

test "a file leaves nothing in the browser's storage or the address" {
  set_time_limit(120s)
  tab = open_tab("/")
  set_capacity(tab, 4)
  before = all_stored(tab)
  expect before.any(it => it.starts_with("estimates: "))

  load(tab, small_file)
  tab.click("Purchases")
  tab.type(css("input[type=search]"), "Gold Row")
  wait(1s)
  tab.click(css(".row-link"))
  tab.press("escape")
  tab.click("Download decisions")
  wait(1m)
  expect all_stored(tab) == before and tab.address() == "/"
  tab.reload()
  expect all_stored(tab) == before
}

test "a file with fewer cards can come in under any report" {
  set_time_limit(120s)
  tab = open_sample()
  tab.click(each("Overview", "Rule by rule", "Purchases"))
  load(tab, file_of(small_lines[9..]))
  wait(1s)
  expect figures(tab) == ["$700", "0", "0.0", "$700"] and tab.count(css("[role=alert]")) == 0
  expect tab.texts(css(".catch, .row-link")).all(it => it == "K3") and tab.browser_messages() == []
}

test "of two files that are chosen in quick succession, the later one stays" {
  tab = open_tab("/")
  tab.add_file("first.csv", "text/csv", each(small_file, ""))
  tab.type(css("input[type=file]"), "first.csv")
  load(tab, file_of(small_lines[9..]), "second.csv")
  wait(1s)
  expect summary(tab) == ["second.csv", "1 purchase on 1 card", "Feb 28, 2024 (1 day)"]
  expect refusal(tab) == []
}
