import test_tabs { css, wait }
import ../app
import ../month/source { Months }
import ./sample_page { SampleMonths, open_sample, table_rows }

with test_tabs, Months = SampleMonths {}

test "every purchase is listed but Eve's, which was honest and approved" {
  tab = open_sample()
  tab.click("Purchases")
  expect table_rows(tab) == [
    "Ann | Jun 1, 10:10 | $900.00 GadgetBarn | Fraud Card testing | Declined A B C",
    "Cat | Jun 3, 11:40 | $600.00 Hatch Hardware | Honest Splurge | Declined A C",
    "Dev | Jun 2, 13:20 | $350.00 Volt Electronics | Honest Shopping day | Declined B C",
    "Dev | Jun 2, 13:50 | $320.00 Aurum Jewelers | Honest Shopping day | Declined B C",
    "Ben | Jun 2, 00:00 | $130.00 GiftNow Cards | Fraud Slow drip | Sent to review C",
    "Ben | Jun 1, 23:59 | $120.00 GiftNow Cards | Fraud Slow drip | Sent to review C",
    "Dev | Jun 2, 15:00 | $110.00 Greenway Market | Honest Everyday | Sent to review C",
    "Cat | Jun 2, 01:00 | $40.00 GiftNow Cards | Fraud Slow drip | Approved",
    "Ann | Jun 1, 10:00 | $2.00 TipJar | Fraud Card testing | Approved",
  ]

  tab.click(css("tbody tr:last-child .row-link"))
  expect tab.texts(css(".verdict strong")) == ["Approved: $2.00 at TipJar", "Really fraud"]
}

test "a purchase can be found by its shop, its amount or its story" {
  tab = open_sample()
  tab.click("Purchases")
  for (words, holder) in [("tipjar", "Ann"), ("130.00", "Ben"), ("splurge", "Cat")] {
    tab.type(css("input[type=search]"), words)
    wait(1s)
    expect tab.texts(css(".row-link")) == [holder]
  }
}

test "an amount can be searched for as it's shown" {
  tab = open_sample()
  tab.click("Purchases")
  tab.type(css("input[type=search]"), "$130.00")
  wait(1s)
  expect tab.texts(css(".row-link")) == ["Ben"]
}

test "whatever a cell says about a purchase finds that purchase" {
  set_time_limit(120s)
  tab = open_sample([])
  tab.click("Purchases")
  for row in table_rows(tab) {
    for cell in row.split_text(" | ") {
      tab.type(css("input[type=search]"), cell)
      wait(1s)
      expect tab.texts(css("tbody td")).has(cell)
    }
  }
}
