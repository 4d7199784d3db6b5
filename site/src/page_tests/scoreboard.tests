import test_tabs { css }
import ../app
import ../month/source { Months }
import ./sample_page { SampleMonths, figures, open_sample, set_field }

with test_tabs, Months = SampleMonths {}

test "the scoreboard has the month's totals" {
  tab = open_sample()
  expect figures(tab) == ["$900", "2", "0.1", "$418"]
  expect tab.texts(css(".score .context"))
    == ["76% of $1,192 in fraud", "of 5 cardholders", "3 in the month", "by your cost estimates"]
}

test "a rule that's switched off stops counting, and stays off after a reload" {
  tab = open_sample()
  tab.click("Use Large")
  expect figures(tab) == ["$900", "1", "0.1", "$653"]
  tab.reload()
  expect not tab.is_checked("Use Large")
  tab.click("Use Luxury")
  expect figures(tab) == ["$0", "0", "0.2", "$183"]
  tab.click("Use Luxury")
  expect figures(tab) == ["$900", "1", "0.1", "$653"]
}

test "each rule is spelled out" {
  tab = open_sample()
  expect tab.texts(css(".sentence dd")) == [
    "this purchase is $500 or more",
    "Decline",
    "this purchase is $300 or more for luxury goods",
    "Decline",
    "this purchase is $100 or more",
    "Review",
  ]
}

test "the ledger prices the results by the estimates, and keeps them" {
  tab = open_sample()
  expect tab.texts(css(".ledger .amount"))
    == ["$900.00", "$62.50", "−$500.00", "−$45.00", "$417.50"]
  expect tab.texts(css(".ledger small"))[1..] == ["% of $250.00", "2 × $", "3 × $"]
  tab.type("Percent recovered", "10")
  tab.type("Cost of a declined customer", "1000")
  tab.type("Cost of a review", "2")
  tab.press("enter")
  tab.reload()
  expect tab.texts(css(".ledger .amount"))
    == ["$900.00", "$25.00", "−$2,000.00", "−$6.00", "−$1,081.00"]
  expect figures(tab) == ["$900", "2", "0.1", "−$1,081"]
}

test "an estimate that makes no sense is turned down" {
  tab = open_sample()
  tab.type("Percent recovered", each("101", "-1", "half", ""))
  tab.focus("Cost of a review")
  expect figures(tab)[3] == "$418" and tab.value("Percent recovered") == "25"
}

test "another month is replayed under the same rules, with an unsaved edit too" {
  tab = open_sample()
  expect tab.is_disabled("Previous month") and tab.is_visible("10 made-up purchases")
  tab.click("Edit Large")
  set_field(tab, 1, "threshold", "125")
  tab.click("Next month")
  expect tab.is_visible("8 made-up purchases") and figures(tab)[0] == "$130"
  expect tab.texts(css(".score .change"))[0] == "Up $130"
  tab.click("Previous month")
  expect figures(tab)[0] == "$1,030"
}

test "the tip stays away once it's dismissed" {
  tab = open_sample()
  tab.click("Dismiss this tip")
  tab.reload()
  expect not tab.is_visible("Dismiss this tip")
}
