// What Undo brings back, and how long it's offered. A page test can't freeze the page, so
// test/undo_time.py does that.
import test_tabs { css, wait }
import ../app
import ../month/source { Months }
import ./sample_page { SampleMonths, figures, open_sample, rule_names }

with test_tabs, Months = SampleMonths {}

test "Undo puts a deleted rule back in its place, even while a new one is being written" {
  tab = open_sample()
  tab.click("Delete Luxury")
  expect rule_names(tab) == ["Large", "Watch"] and figures(tab)[1] == "1"
  tab.click("Add a rule")
  tab.click("Impossible travel")
  tab.click("Undo")
  tab.click("Save rule")
  expect rule_names(tab) == ["Large", "Luxury", "Watch", "Impossible travel"]
}

test "Undo doesn't switch on a rule that was off" {
  tab = open_sample()
  tab.click("Use Luxury")
  tab.click("Delete Luxury")
  tab.click("Undo")
  expect not tab.is_checked("Use Luxury") and figures(tab)[1] == "1"
}

test "each deleted rule's Undo has its own ten seconds, and then goes" {
  tab = open_sample()
  tab.click("Delete Luxury")
  wait(6s)
  tab.click("Delete Watch")
  wait(4s)
  expect tab.count(css(".toast")) == 2
  wait(6s)
  expect tab.count(css(".toast")) == 1 and tab.is_visible("Deleted “Watch”")
  wait(1s)
  expect tab.count(css(".toast")) == 0 and rule_names(tab) == ["Large"]
}

test "time in a hidden tab doesn't count" {
  tab = open_sample()
  tab.click("Delete Luxury")
  wait(4s)
  tab.hide()
  wait(1m)
  tab.show()
  wait(6s)
  tab.click("Undo")
  expect rule_names(tab) == ["Large", "Luxury", "Watch"] and tab.count(css(".toast")) == 0
}

test "Undo stays while the pointer or the focus is on it, and for ten seconds after" {
  tab = open_sample()
  tab.click("Delete Luxury")
  wait(6s)
  if each(true, false) { tab.hover("Undo") } else { tab.press("f8") }
  wait(15s)
  tab.click("Rule by rule")
  wait(10s)
  expect tab.count(css(".toast")) == 1
  wait(1s)
  expect tab.count(css(".toast")) == 0
}

test "dismissing Undo leaves the rule deleted" {
  tab = open_sample()
  tab.click("Delete Luxury")
  tab.click("Dismiss")
  expect tab.count(css(".toast")) == 0 and rule_names(tab) == ["Large", "Watch"]
}
