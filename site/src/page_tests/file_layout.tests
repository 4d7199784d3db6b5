// Measures the page in Chromium, with a file that has the longest of everything.
import json
import test_tabs { BrowserTab, css, wait }
import ../app
import ../engine/rule { Action }
import ../files/samples { file_of }
import ../month/calendar { june }
import ../month/source { Months }
import ../scoring/balance { Estimates }
import ./file_page { load }
import ./layout { expect_apart }
import ./sample_page { SampleMonths, open_limit, open_purchase, set_field }

with test_tabs, Months = SampleMonths {}

const long_name = "Wolfeschlegelsteinhausen".repeat(4)

// The first card has 1,000 purchases over 92 days. With ten others, the fraud comes to $10 billion.
fn extreme_file() -> Text {
  file_of(List.filled_by(11_000, i => {
    amount = if i % 10 == 0 { "9" } else { "1000000" }
    label = if i % 100 == 1 { "honest" } else { "fraud" }
    "{long_name}{i / 1_000},{june.date(i % 92)} 10:00:00,{amount},{long_name},FR,other,{label}"
  }))
}

fn open_extreme(action: Action = :decline) -> BrowserTab {
  tab = open_limit(500, action)
  estimates = Estimates {
    customer_dollars: 1_000_000,
    review_dollars: 1_000_000,
    reviews_a_day: 10_000,
  }

  tab.store(:local, "estimates", json.encode(estimates))
  load(tab, extreme_file(), "{long_name}.csv")
  tab
}

// The page's columns change at 736, 1,024 and 1,184 pixels.
const widths = [360, 600, 650, 700, 740, 1_024, 1_190, 1_280]

fn expect_to_fit(tab: BrowserTab, parts: [Str]) {
  var spills = List<Text>()
  for width in widths {
    tab.resize(width, 800)
    wait(1s)
    for part in parts {
      if tab.overflows_horizontally(css(part)) { spills.push("{part} at {width} px") }
    }
  }

  expect spills.join("; ") == ""
}

test "each report fits, from a small phone up" {
  set_time_limit(180s)
  tab = open_extreme(each(Action.decline, Action.review))
  expect_to_fit(tab, ["html", ".score, .score dd", ".panel"])
  for report in ["Rule by rule", "Purchases"] {
    tab.click(report)
    expect_to_fit(tab, ["html", ".panel", ".data-table", ".data-table td", ".catch, .row-link"])
  }
}

test "a refusal, an edit's change and the threshold chart fit" {
  set_time_limit(180s)
  tab = open_extreme()
  load(
    tab,
    file_of(List.filled(1_001, "{long_name},2026-06-01 10:00:00,1,Volt,US,other,fraud")),
    long_name,
  )
  tab.click("Edit Limit")
  set_field(tab, 1, "comparison", "under")
  tab.click("Try other thresholds")
  expect_to_fit(tab, ["html", ".refusal", ".score, .score dd", ".editor", ".ledger", ".panel"])

  set_field(tab, 1, "comparison", "at least")
  tab.resize(360, 800)
  wait(1s)
  expect tab.texts(css(".tuner .net")).all(label => label == "$9.8B")
  expect_apart(tab.bounding_boxes(css(".tuner .net")), tab.bounding_box(css(".clause")))
}

test "a phone shows each day's bar, and no label runs into another" {
  set_time_limit(180s)
  tab = open_limit(1, :review)
  tab.resize(360, 800)
  for days in [1, 5, 6, 7, 31, 32, 92] {
    load(
      tab,
      file_of(
        List.filled_by(days * 10, i => "K1,{june.date(i % days)} 10:00:00,1,Volt,US,other,fraud")
      ),
    )
    (bars, chart) = (tab.bounding_boxes(css(".day .flagged")), tab.bounding_box(css(".chart")))
    expect bars.size == days and bars.all(bar => bar.width >= 2.0)
    expect tab.count(css(".date")) >= min(days, 3)
    expect_apart(tab.bounding_boxes(css(".date")), chart)
    expect tab.count(css(".count")) == if days <= 31 { days } else { 0 }
    if days <= 31 {
      expect_apart(tab.bounding_boxes(css(".count")), tab.bounding_box(css(".review-load")))
    }
  }
}

test "a busy card's replay fits, and keeps the chosen purchase in view" {
  set_time_limit(180s)
  tab = open_extreme()
  open_purchase(tab, css(".tile:first-child"), 40)
  expect tab.texts(css(".earlier del")).has("$1,000,000.00")
  expect_to_fit(tab, [".replay", ".verdict p", ".data-table, .data-table td"])

  tab.resize(360, 800)
  for _ in 0..50 { tab.press("right") }
  wait(1s)
  chosen = tab.bounding_box(css(".timeline [aria-pressed=true]"))
  expect tab.is_visible("Purchase 90 of 1,000") and chosen.width >= 4.0
  expect_apart([chosen], tab.bounding_box(css(".timeline")))
}
