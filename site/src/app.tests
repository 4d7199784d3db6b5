// These tests open the page on its full month. Those in page_tests/ use one of five cards.
import test_tabs { BrowserTab, css, open_blank_tab, open_tab, role, wait }
import ./engine/purchase { Purchase }
import ./month/month { make_month }
import ./page_tests/file_page { net }
import ./page_tests/sample_page { figures, rule_names }

with test_tabs

// The three starting rules, written out by hand without the engine.
fn ends_a_burst(seen: [Purchase]) -> Bool {
  now = seen[seen.size - 1].at
  Set.of(seen.filter(it => it.cents < 1_000 and now - it.at <= 600).map(it => it.shop)).size >= 3
}

fn is_declined(seen: [Purchase], paid: [Purchase]) -> Bool {
  current = seen[seen.size - 1]
  hour_began = seen.partition_point(it => it.at < current.at - 3_600)
  for i in hour_began..seen.size {
    if current.cents >= 15_000 and ends_a_burst(seen[..i + 1]) { return true }
  }

  spent = paid.filter(it => it.at >= current.at - 3_600).sum(it => it.cents)
  seen.size - hour_began >= 3 and spent + current.cents >= 60_000
}

fn is_reviewed(current: Purchase, paid: [Purchase]) -> Bool {
  paid.size >= 3 and current.cents * paid.size >= 10 * paid.sum(it => it.cents)
}

test "the first screen agrees with a plain version of the starting rules" {
  var prevented = 0, declined = Set<Text>(), reviews = List.filled(30, 0)
  for card in make_month(1) {
    var seen = List<Purchase>(), paid = List<Purchase>()
    for it in card.history {
      seen.push(it.purchase)
      if not is_declined(seen, paid) {
        if is_reviewed(it.purchase, paid) { reviews[it.purchase.at / 86_400] += 1 }
        paid.push(it.purchase)
      } else if it.truth is :told(story) and story.is_fraud {
        prevented += it.purchase.cents
      } else {
        declined.add(card.holder)
      }
    }
  }

  tab = open_tab("/")
  expect prevented > 0 and declined.size > 0 and reviews.sum() > 0
  expect tab.texts(css(".score .figure"))[..2]
    == ["${((prevented + 50) / 100).with_commas()}", "{declined.size}"]
  expect tab.texts(css(".day .count")) == reviews.filter(count => count > 0).map(count => "{count}")
  expect tab.count(css(".tile")) == 50 and tab.count(css(".person")) == declined.size

  crowds = tab.texts(css(".turned-away small")).filter_map(text => text.cut(' ').0.to_int())
  expect crowds.sum() == declined.size and crowds == crowds.sorted().reversed()
}

test "the next month is another one" {
  (first, second) =
    (make_month(1).sum(it => it.history.size), make_month(2).sum(it => it.history.size))
  tab = open_tab("/")
  tab.click("Next month")
  expect first != second and tab.is_visible("{second.with_commas()} made-up purchases")
}

test "months 2 and 3 have their own figures" {
  tab = open_tab("/")
  for (purchases, caught, declined, benefit) in [
    ("14,776", 37, "43", "$9,101.84"), ("14,661", 38, "39", "$13,678.53"),
  ] {
    tab.click("Next month")
    expect tab.is_visible("{purchases} made-up purchases")
    expect tab.is_visible("{caught} of 50 thefts caught")
    expect figures(tab)[1] == declined and net(tab) == benefit
  }
}

fn offered_rules(tab: BrowserTab) -> List<Text> {
  tab.click("Add a rule")
  offered = tab.texts(role(:menuitem))
  tab.press("escape")
  offered
}

test "the menu offers each ready-made rule that she doesn't have" {
  set_time_limit(120s)
  ideas: List<Text> = [
    "Impossible travel",
    "Gift card habit",
    "Back after a decline",
    "Big order at a new shop",
  ]
  tab = open_tab("/")
  expect offered_rules(tab) == ["Start from scratch"] + ideas
  for idea in ideas {
    for control in ["Add a rule", idea, "Save rule"] { tab.click(control) }
  }

  expect tab.is_visible("48 of 50 thefts caught")
  expect figures(tab)[1] == "48" and net(tab) == "$23,578.77"
  expect offered_rules(tab) == ["Start from scratch"]

  tab.click("Delete Spending spree")
  expect offered_rules(tab) == ["Start from scratch", "Spending spree"]
}

test "rules and estimates that an earlier version saved still open" {
  tab = open_blank_tab()
  tab.store(
    :local,
    "rulebook",
    `{"rules":[{"id":7,"name":"Probe","clauses":[{"measure":"shops","window":{"period":"minutes_10","scope":"online","under":10},"comparison":"at_least","threshold":3,"memory":"hours_6"},{"measure":"amount","threshold":150}],"action":"decline","is_on":true}],"next_id":8}`,
  )
  tab.store(
    :local,
    "estimates",
    `{"customer_dollars":100,"review_dollars":5,"recovered_percent":50,"reviews_a_day":2}`,
  )
  tab.visit("/")
  expect tab.count(css(".unreadable")) == 0 and rule_names(tab) == ["Probe"]
  expect tab.is_visible("15 of 50 thefts caught") and figures(tab)[1] == "7"
  expect tab.texts(css(".ledger .amount"))[0] == "$16,977.21" and net(tab) == "$16,277.21"
}

test "following the tip spares honest customers and loses nothing" {
  tab = open_tab("/")
  tab.click("Edit Three small, then big")
  tab.type(css("[aria-label='Clause 1'] [name=scope]"), "online")
  wait(1s)
  changes = tab.texts(css(".score .change"))
  expect changes[0] == "No change" and changes[1].starts_with("Down")
}

test "each report and the editor fit a phone" {
  set_time_limit(120s)
  tab = open_tab("/")
  tab.resize(360, 740)
  for control in [
    "Overview",
    "Rule by rule",
    "Purchases",
    "Edit Out of character",
    "Try other thresholds",
  ] {
    tab.click(control)
    expect not tab.overflows_horizontally(css("html"))
  }
}

test "no column of a table is cut off in a small window" {
  set_time_limit(120s)
  tab = open_tab("/")
  for report in ["Rule by rule", "Purchases"] {
    tab.click(report)
    for width in [800, 1_060, 1_280] {
      tab.resize(width, 800)
      expect tab.bounding_box(css("table")).width
        < tab.bounding_box(css(".card.panel")).width - 40.0
    }
  }
}

test "a phone shows the whole of each amount in a card's replay" {
  set_time_limit(120s)
  tab = open_tab("/")
  tab.resize(390, 800)
  tab.click("Dana Abara: $0 of $2,020 prevented")
  (column, room) = (tab.bounding_box(css("th:last-child")), tab.bounding_box(css(".earlier")))
  expect column.x + column.width <= room.x + room.width
}

test "no table scrolls sideways or cuts a cell short, from a small phone up" {
  set_time_limit(120s)
  tab = open_tab("/")
  match each("Rule by rule", "Purchases", "a replay") {
    "a replay" => {
      // Two purchases on, the table has its widest kind of cell, a declined $1,009.42.
      tab.click("Yuki Chen: $1,332 of $1,338 prevented")
      for _ in 0..2 { tab.click("Next purchase") }
      expect tab.texts(css(".earlier del")).has("$1,009.42")
    }
    report => tab.click(report)
  }

  for width in [360, 390, 600, 880, 1_280] {
    tab.resize(width, 800)
    wait(1s)
    expect not tab.overflows_horizontally(css(".data-table, .data-table td"))
  }
}
