import test_tabs { css, wait }
import ../app
import ../engine/clause { Clause }
import ../engine/rule { Rule }
import ../month/source { Months }
import ../scoring/samples
import ./sample_page { SampleMonths, drawn_size, figures, open_sample, set_field }

with test_tabs, Months = SampleMonths {}

test "each bar is the net benefit that picking it gives" {
  tab = open_sample(samples.rules[..1])
  tab.click("Edit Large")
  tab.click("Try other thresholds")
  wait(1s)

  // The $900 theft is declined up to $900, Cat up to $600, and Dev up to $350.
  expect tab.texts(css(".threshold")) == ["$200", "$300", "$400", "$500", "$600", "$800", "$1,000"]
  expect tab.texts(css(".tuner .net")) == ["$400", "$400", "$650", "$650", "$650", "$900", "$0"]
  expect drawn_size(tab, ".tuner button:first-child .bar", "height") == 44.4

  tab.click(css(".threshold", text: "$800"))
  wait(1s)
  expect tab.value("Threshold") == "800" and figures(tab)[3] == "$900"
  expect tab.texts(css(".threshold"))[0] == "$200"
}

test "the bars follow a change of measure, and go when their clause does" {
  tab = open_sample(samples.rules[..1])
  tab.click("Edit Large")
  tab.click("Try other thresholds")
  set_field(tab, 1, "measure", "Attempts")
  wait(1s)
  expect tab.texts(css(".threshold")) == ["1", "2", "3", "4", "5", "6", "7"]
  expect tab.texts(css(".tuner .net"))[..3] == ["$442", "$780", "$0"]

  tab.click("Add a clause")
  tab.click(css("[aria-label='Clause 2'] .tune"))
  expect tab.count(css(".tuner")) == 1
  tab.click(css("[aria-label='Clause 2'] .remove"))
  wait(1s)
  expect tab.count(css(".tuner")) == 0
}

test "the bars of a second clause count the other rules, and follow the estimates" {
  (large, watch) = (samples.rules[0], samples.rules[2])
  always_true = Clause { measure: :attempts, threshold: 1 }
  tab = open_sample([Rule { ..large, clauses: [always_true] + large.clauses }, watch])
  tab.click("Edit Large")
  tab.click(css("[aria-label='Clause 2'] .tune"))
  wait(1s)

  // Watch reviews whatever Large lets through, for $15 each, and recovers a quarter of the fraud.
  expect tab.texts(css(".tuner .net")) == ["$418", "$418", "$638", "$638", "$638", "$873", "$183"]
  expect tab.attribute(css(".tuner button:first-child"), "data-tip")
    == "$900 prevented, 2 good customers declined, 3 reviews"

  tab.type("Cost of a declined customer", "500")
  tab.press("enter")
  expect tab.texts(css(".tuner .missed .net")) == ["−$83", "−$83"]

  tab.click(css(".threshold", text: "$800"))
  wait(1s)
  expect tab.texts(css(".readback strong")) == ["1 or more", "$800 or more"]
  expect figures(tab)[3] == "$873"
}
