// Opens the page on drawn rules and cards, and reads it back against the plain backtest.
import json
import test_tabs { BrowserTab, css, wait }
import ../app
import ../engine/amount_limit { limit_rule }
import ../engine/clause { Threshold }
import ../engine/rule { Rule }
import ../letters { letter }
import ../month/source { Months }
import ../scoring/balance { Estimates }
import ../scoring/card { Card }
import ../scoring/drawn { draw_cards, draw_rules }
import ../scoring/plain_report { rows_of }
import ../views/numbers { dollars, short_dollars }
import ./sample_page { figures, open_sample, set_field, table_rows }

with test_tabs, Months = DrawnMonth {}

const cards: List<Card> = [1, 2, 3, 4, 5, 6].flat_map(seed => draw_cards(seed))

data DrawnMonth {}

DrawnMonth is Months {
  fn cards(self, number: Int) -> List<Card> { cards }
}

fn net(rules: [Rule], estimates: Estimates = Estimates {}) -> Int {
  plain_report.net(rows_of(rules, cards), estimates)
}

// Here the month is replayed with the rule switched off, where the page takes it out.
fn worth(rules: [Rule], position: Size, estimates: Estimates = Estimates {}) -> Int {
  var others: List<Rule> = rules
  others[position].is_on = false
  net(rules, estimates) - net(others, estimates)
}

fn theft_on(card: Card) -> Text {
  fraud = card.history.filter(it => it.truth.is_fraud())
  :told(story) = fraud[0].truth else panic("a drawn purchase has a story")
  "{card.holder} {story.label}, {dollars(fraud.sum(it => it.purchase.cents))}"
}

test "the overview has a plain version's figures, for drawn rules" {
  set_time_limit(120s)
  rules = draw_rules(each(1..=8))
  rows = rows_of(rules, cards)
  totals = plain_report.totals(rows)

  tab = open_sample(rules)
  [prevented, declined, _, benefit] = figures(tab) else panic("the scoreboard has four figures")
  expect prevented == dollars(totals.prevented) and benefit == dollars(net(rules))
  expect declined == "{totals.customers_declined}"
  expect tab.texts(css(".score .context"))[2] == "{totals.reviews} in the month"
  expect tab.texts(css(".thefts h2")) == ["{totals.caught} of {totals.thefts} thefts caught"]
  expect tab.texts(css(".thefts li"))[1..]
    == ["{dollars(totals.flagged)} only reviewed", "{dollars(totals.missed)} missed"]
  expect tab.count(css(".tile")) == totals.thefts
  expect tab.count(css(".person")) == totals.customers_declined

  loads = plain_report.days(rows).map(day => day.fraud + day.honest)
  expect tab.texts(css(".day .count")) == loads.filter(load => load > 0).map(load => "{load}")
}

test "each rule has a plain version's figures and worth, for drawn rules" {
  set_time_limit(120s)
  seed = each(1..=4)
  rules = draw_rules(seed) + draw_rules(seed + 4)
  rows = rows_of(rules, cards)

  var table = List<Text>(), sole = List<Size>(), remarks = List<Text>()
  for position, rule in rules {
    if not rule.is_on { continue }
    credit = plain_report.credit(rows, rules, position)
    cells: List<Text> = [
      "{letter(position)} {rule.name}", "{credit.caught}", "{credit.caught_alone.size}",
      dollars(credit.prevented), "{credit.customers_declined}", "{credit.reviews}",
      dollars(worth(rules, position)),
    ]
    table.push(cells.join(" | "))
    sole += credit.caught_alone
    if credit.caught == 0 {
      remarks.push("It caught nothing.")
    } else if credit.caught_alone.is_empty() {
      remarks.push("Another rule also caught each of its thefts.")
    }
  }

  tab = open_sample(rules)
  tab.click("Rule by rule")
  wait(1s)
  expect table_rows(tab) == table
  expect tab.texts(css(".catches p")) == remarks
  expect tab.texts(css(".catch")) == sole.map(card => theft_on(cards[card]))

  caught = plain_report.totals(rows).caught
  expect tab.texts(css(".comparison hgroup p"))[0].starts_with(
    "{caught} thefts caught: {sole.size} by one rule alone, and {caught - sole.size} by several."
  )
}

fn decided(tab: BrowserTab) -> List<Text> {
  figures(tab)[..3] + tab.texts(css("td:not(:last-child)"))
}

test "every net benefit follows a change of capacity at once, and no decision does" {
  set_time_limit(120s)
  others = draw_rules(each(1..=3))
  (saved, edited) = ([limit_rule(100, :review)] + others, [limit_rule(10, :review)] + others)
  tab = open_sample(saved)
  tab.click("Edit Limit")
  set_field(tab, 1, "threshold", "10")
  tab.click("Try other thresholds")
  tab.click("Rule by rule")
  wait(1s)

  before = decided(tab)
  for reviews_a_day in [0, 1, 2, 10_000] {
    estimates = Estimates { reviews_a_day }
    tab.store(:local, "estimates", json.encode(estimates))
    expect decided(tab) == before
    expect figures(tab)[3] == dollars(net(edited, estimates))

    gain = net(edited, estimates) - net(saved, estimates)
    change = if gain > 0 { "Up {dollars(gain)}" } else { "Down {dollars(-gain)}" }
    expect tab.texts(css(".effect .change")) == [if gain == 0 { "No change" } else { change }]

    thresholds: List<Threshold> = [1, 2, 5, 10, 20, 50, 75]
    expect tab.texts(css(".tuner .net"))
      == thresholds.map(it => short_dollars(net([limit_rule(it, :review)] + others, estimates)))

    in_use = List.filled_by(edited.size, i => Size(i)).filter(i => edited[i].is_on)
    expect tab.texts(css("td strong")) == in_use.map(i => dollars(worth(edited, i, estimates)))
  }
}
