import test_tabs { css }
import ./sample_page { SampleMonths, figures, open_sample }

with test_tabs, Months = SampleMonths {}

test "the scoreboard has the month's totals" {
  tab = open_sample()
  expect figures(tab) == ["$900", "2", "0.1"]
  expect tab.texts(css(".score .context"))
    == ["76% of $1,192 in fraud", "of 5 cardholders", "3 in the month"]
}

test "a rule that's switched off stops counting, and stays off after a reload" {
  tab = open_sample()
  tab.click("Use Large")
  expect figures(tab) == ["$900", "1", "0.1"]
  tab.reload()
  expect not tab.is_checked("Use Large")
  tab.click("Use Luxury")
  expect figures(tab) == ["$0", "0", "0.2"]
}

test "each rule is spelled out" {
  tab = open_sample()
  expect tab.texts(css(".sentence dd")) == [
    "this purchase is $500 or more",
    "Decline",
    "this purchase is $300 or more for luxury goods",
    "Decline",
    "this purchase is $100 or more",
    "Review",
  ]
}
