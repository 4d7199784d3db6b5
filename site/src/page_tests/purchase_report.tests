import test_tabs { css }
import ../app
import ../month/source { Months }
import ./sample_page { SampleMonths, open_sample, table_rows }

with test_tabs, Months = SampleMonths {}

test "every purchase is listed but Eve's, which was honest and approved" {
  tab = open_sample()
  tab.click("Purchases")
  expect table_rows(tab) == [
    "Ann | Jun 1, 10:10 | GadgetBarn | $900.00 | Fraud Card testing | Declined A B C",
    "Cat | Jun 3, 11:40 | Hatch Hardware | $600.00 | Honest Splurge | Declined A C",
    "Dev | Jun 2, 13:20 | Volt Electronics | $350.00 | Honest Shopping day | Declined B C",
    "Dev | Jun 2, 13:50 | Aurum Jewelers | $320.00 | Honest Shopping day | Declined B C",
    "Ben | Jun 2, 00:00 | GiftNow Cards | $130.00 | Fraud Slow drip | Sent to review C",
    "Ben | Jun 1, 23:59 | GiftNow Cards | $120.00 | Fraud Slow drip | Sent to review C",
    "Dev | Jun 2, 15:00 | Greenway Market | $110.00 | Honest Everyday | Sent to review C",
    "Cat | Jun 2, 01:00 | GiftNow Cards | $40.00 | Fraud Slow drip | Approved",
    "Ann | Jun 1, 10:00 | TipJar | $2.00 | Fraud Card testing | Approved",
  ]

  tab.click(css("tbody tr:last-child .row-link"))
  expect tab.texts(css(".verdict strong")) == ["Approved: $2.00 at TipJar", "Really fraud"]
}
