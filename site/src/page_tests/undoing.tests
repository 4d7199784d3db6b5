// How long Undo is offered. A page test can't freeze the page, so test/undo_time.py does that.
import test_tabs { css, wait }
import ../app
import ../month/source { Months }
import ./sample_page { SampleMonths, open_sample, rule_names }

with test_tabs, Months = SampleMonths {}

test "each deleted rule's Undo has its own ten seconds, and then goes" {
  tab = open_sample()
  tab.click("Delete Luxury")
  wait(6s)
  tab.click("Delete Watch")
  wait(4s)
  expect tab.count(css(".toast")) == 2
  wait(6s)
  expect tab.count(css(".toast")) == 1 and tab.is_visible("Deleted “Watch”")
  wait(1s)
  expect tab.count(css(".toast")) == 0 and rule_names(tab) == ["Large"]
}

test "time in a hidden tab doesn't count" {
  tab = open_sample()
  tab.click("Delete Luxury")
  wait(4s)
  tab.hide()
  wait(1m)
  tab.show()
  wait(6s)
  tab.click("Undo")
  expect rule_names(tab) == ["Large", "Luxury", "Watch"] and tab.count(css(".toast")) == 0
}

test "Undo stays while the pointer or the focus is on it, and for ten seconds after" {
  tab = open_sample()
  tab.click("Delete Luxury")
  wait(6s)
  if each(true, false) { tab.hover("Undo") } else { tab.press("f8") }
  wait(15s)
  tab.click("Rule by rule")
  wait(10s)
  expect tab.count(css(".toast")) == 1
  wait(1s)
  expect tab.count(css(".toast")) == 0
}

test "dismissing Undo leaves the rule deleted" {
  tab = open_sample()
  tab.click("Delete Luxury")
  tab.click("Dismiss")
  expect tab.count(css(".toast")) == 0 and rule_names(tab) == ["Large", "Watch"]
}
