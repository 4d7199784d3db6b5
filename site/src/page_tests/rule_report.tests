import test_tabs { css, wait }
import ../app
import ../month/source { Months }
import ./sample_page { SampleMonths, open_sample, table_rows }

with test_tabs, Months = SampleMonths {}

test "each rule has its own figures, and is worth what would be lost without it" {
  tab = open_sample()
  tab.click("Rule by rule")
  wait(1s)

  // Without Large, Cat is reviewed for $15 and not declined for $250. Without Luxury, Dev is
  // reviewed twice. Without Watch, $62.50 isn't recovered, and three reviews are saved.
  expect table_rows(tab) == [
    "A Large | 1 | 0 | $900 | 1 | 0 | −$235",
    "B Luxury | 1 | 0 | $900 | 1 | 0 | −$220",
    "C Watch | 2 | 1 | $0 | 0 | 3 | $18",
  ]
  expect tab.has_text(css(".comparison"), "2 thefts caught: 1 by one rule alone, and 1 by several.")
  expect tab.texts(css(".record span")) == [
    "1 theft caught, 0 by it alone", "1 good customer declined",
    "1 theft caught, 0 by it alone", "1 good customer declined",
    "2 thefts caught, 1 by it alone", "3 reviews",
  ]
}

test "a theft becomes one rule's alone once the others that caught it are gone" {
  tab = open_sample()
  tab.click("Rule by rule")
  expect tab.texts(css(".sole:last-child .catch")) == ["Ben Slow drip, $250"]
  expect tab.count(css(".catch")) == 1

  tab.click("Use Large")
  tab.click("Delete Watch")
  wait(1s)
  expect tab.texts(css(".catch")) == ["Ann Card testing, $902"]
  expect table_rows(tab) == ["B Luxury | 1 | 1 | $900 | 1 | 0 | $650"]
  tab.click(css(".catch"))
  expect tab.is_visible("Ann's card")

  tab.click("Close")
  tab.click("Use Luxury")
  expect tab.is_visible("Switch a rule on to see what it catches.")
}

test "a rule's worth is worked out again for another month" {
  tab = open_sample()
  tab.click("Rule by rule")
  wait(1s)
  for _ in 0..3 { tab.click("Next month") }

  // Only Dev and Eve are left.
  wait(1s)
  expect tab.texts(css("td strong")) == ["$0", "−$220", "−$15"]
}
