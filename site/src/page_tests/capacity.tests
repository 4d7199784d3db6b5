// Only the reviews that the team gets to cost or recover anything. These are on sample month 1.
import test_tabs { BrowserTab, css, open_tab, wait }
import ../app
import ../month/source { MadeUpMonths, Months }
import ./sample_page { figures, open_limit, set_capacity }

with test_tabs, Months = MadeUpMonths {}

fn ledger(tab: BrowserTab) -> List<Text> { tab.texts(css(".ledger .amount")) }

test "a team that checks nothing recovers nothing, and a larger one changes no decision" {
  set_time_limit(120s)
  tab = open_tab("/")
  for (capacity, recovered, cost, net) in [
    (0, "$0.00", "$0.00", "$8,185.98"),
    (6, "$4,524.87", "−$1,650.00", "$11,060.85"),
  ] {
    set_capacity(tab, capacity)
    expect ledger(tab) == ["$15,935.98", recovered, "−$7,750.00", cost, net]
    expect tab.is_visible("36 of 50 thefts caught") and figures(tab)[1..3] == ["31", "3.7"]
  }
}

test "the starting rules are paid for 106 of their 110 reviews" {
  set_time_limit(120s)
  tab = open_tab("/")
  expect ledger(tab) == ["$15,935.98", "$4,343.75", "−$7,750.00", "−$1,590.00", "$10,939.73"]
  expect tab.texts(css(".ledger small"))[1..] == ["% of $17,375.01", "31 × $", "106 × $"]
  expect figures(tab) == ["$15,936", "31", "3.7", "$10,940"]
  expect tab.is_visible("110 in the month") and tab.is_visible("$18,100 only reviewed")

  tab.click("Rule by rule")
  wait(1s)
  expect tab.texts(css("td strong")) == ["−$3,227", "$5,005", "$2,754"]
}

test "a threshold that swamps the team is charted as a loss" {
  set_time_limit(120s)
  tab = open_limit(200, :review)
  expect ledger(tab)[3..] == ["−$2,175.00", "$2,144.35"] and tab.is_visible("324 in the month")

  tab.click("Edit Limit")
  tab.click("Try other thresholds")
  wait(1s)
  expect tab.texts(css(".tuner .net"))
    == ["−$1.9k", "−$1.8k", "−$1.2k", "$2.1k", "$5.2k", "$6.1k", "$5.6k"]
}
