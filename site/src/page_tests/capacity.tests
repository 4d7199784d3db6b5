// Only the reviews that the team gets to cost or recover anything. These are on sample month 1.
import test_tabs { BrowserTab, css, open_tab, wait }
import ../app
import ../month/source { MadeUpMonths, Months }
import ./sample_page { figures, open_limit, open_purchase, set_capacity }

with test_tabs, Months = MadeUpMonths {}

fn ledger(tab: BrowserTab) -> List<Text> { tab.texts(css(".ledger .amount")) }

fn unchecked(tab: BrowserTab) -> Text { tab.texts(css(".review-load .unchecked")).join("") }

// Finds a cardholder among the purchases, and reads the verdict on the card's nth.
fn verdict_on(tab: BrowserTab, holder: Str, number: Int) -> List<Text> {
  tab.click("Purchases")
  tab.type(css("input[type=search]"), holder)
  wait(1s)
  open_purchase(tab, css("tbody tr:first-child .row-link"), number)
  lines = tab.texts(css(".verdict p:first-child > *, .replay .unchecked"))
  tab.press("escape")
  lines
}

test "a team that checks nothing recovers nothing, and a larger one changes no decision" {
  set_time_limit(120s)
  tab = open_tab("/")
  for (capacity, recovered, cost, net, left) in [
    (
      0,
      "$0.00",
      "$0.00",
      "$8,185.98",
      "110 reviews went unchecked this month, holding $18,099.51 of fraud.",
    ),
    (6, "$4,524.87", "−$1,650.00", "$11,060.85", "No review went unchecked this month."),
  ] {
    set_capacity(tab, capacity)
    expect ledger(tab) == ["$15,935.98", recovered, "−$7,750.00", cost, net]
    expect unchecked(tab) == left
    expect tab.is_visible("36 of 50 thefts caught") and figures(tab)[1..3] == ["31", "3.7"]
  }
}

test "the starting rules are paid for 106 of their 110 reviews" {
  set_time_limit(120s)
  tab = open_tab("/")
  expect ledger(tab) == ["$15,935.98", "$4,343.75", "−$7,750.00", "−$1,590.00", "$10,939.73"]
  expect tab.texts(css(".ledger small"))[1..] == ["% of $17,375.01", "31 × $", "106 × $"]
  expect figures(tab) == ["$15,936", "31", "3.7", "$10,940"]
  expect tab.is_visible("110 in the month") and tab.is_visible("$18,100 only reviewed")
  expect unchecked(tab) == "4 reviews went unchecked this month, holding $724.50 of fraud."

  tab.click("Rule by rule")
  wait(1s)
  expect tab.texts(css("td strong")) == ["−$3,227", "$5,005", "$2,754"]
}

test "a threshold that swamps the team is charted as a loss" {
  set_time_limit(120s)
  tab = open_limit(200, :review)
  expect ledger(tab)[3..] == ["−$2,175.00", "$2,144.35"] and tab.is_visible("324 in the month")
  expect unchecked(tab) == "179 reviews went unchecked this month, holding $25,092.75 of fraud."

  tab.click("Edit Limit")
  tab.click("Try other thresholds")
  wait(1s)
  expect tab.texts(css(".tuner .net"))
    == ["−$1.9k", "−$1.8k", "−$1.2k", "$2.1k", "$5.2k", "$6.1k", "$5.6k"]
}

test "the replay says that a day's sixth review went unchecked, and not its fifth" {
  set_time_limit(120s)
  tab = open_tab("/")
  expect verdict_on(tab, "Ivan Haddad", 17) == [
    "Sent to review: $724.50 at WatchVault",
    "Jun 20, 20:07 · Online",
    "This review went unchecked. It was number 6 on Jun 20, and your team can check 5 a day.",
  ]
  expect verdict_on(tab, "Zoe Reyes", 16)
    == ["Sent to review: $578.64 at LensLoft Cameras", "Jun 20, 15:30 · Online"]
}

test "of two reviews in the same second, the larger gets the day's last place" {
  set_time_limit(120s)
  tab = open_limit(1, :review)
  set_capacity(tab, 103)
  expect verdict_on(tab, "Nia Ullman", 15)
    == ["Sent to review: $117.07 at GiftNow Cards", "Jun 19, 10:07 · Online"]
  expect verdict_on(tab, "Ada Duarte", 25) == [
    "Sent to review: $95.14 at Parcelly",
    "Jun 19, 10:07 · Online",
    "This review went unchecked. It was number 104 on Jun 19, and your team can check 103 a day.",
  ]
}
