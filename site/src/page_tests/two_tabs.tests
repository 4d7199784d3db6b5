// A save in one tab must not undo what another has saved.
import test_tabs { css, open_tab, wait }
import ../app
import ../month/source { Months }
import ./sample_page { SampleMonths, open_sample, set_field }

with test_tabs, Months = SampleMonths {}

test "renaming a rule keeps the threshold that another tab has saved meanwhile" {
  (one, other) = (open_sample(), open_tab("/"))
  one.click("Edit Large")
  other.click("Edit Large")
  set_field(other, 1, "threshold", "800")
  other.click("Save rule")
  wait(1s)
  one.type("Rule name", "Larger")
  one.click("Save rule")
  wait(1s)
  expect other.texts(css(".sentence dd"))[0] == "this purchase is $800 or more"
  expect other.texts(css(".rule h3"))[0] == "Larger"
}
