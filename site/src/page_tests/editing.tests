import test_tabs { css, wait }
import ../app
import ../month/source { Months }
import ./sample_page { SampleMonths, figures, open_sample, rule_names, set_field }

with test_tabs, Months = SampleMonths {}

test "the results follow an edit, and Cancel puts them back" {
  tab = open_sample()
  tab.click("Edit Large")
  set_field(tab, 1, "threshold", "125")
  expect figures(tab)[0] == "$1,030"
  expect tab.texts(css(".score .change")) == ["Up $130", "No change", "Down 1 a month", "Up $113"]
  expect tab.texts(css(".effect .change")) == ["Up $113"]
  expect tab.count(css(".score .success")) == 3
  set_field(tab, 1, "threshold", "5")
  expect tab.texts(css(".score .danger")) == ["Up 1"]
  tab.click("Cancel")
  expect tab.count(css(".change")) == 0
  expect figures(tab)[0] == "$900"
  tab.click("Edit Large")
  expect tab.value("Threshold") == "500"
}

test "Save and Cancel both hold when they come before the results have followed" {
  (button, prevented) = each(("Save rule", "$1,030"), ("Cancel", "$900"))
  tab = open_sample()
  tab.click("Edit Large")
  tab.type("Threshold", "125")
  tab.click(button)
  wait(1s)
  expect figures(tab)[0] == prevented and rule_names(tab).size == 3
}

test "every field of a new rule is saved, and outlasts a reload" {
  tab = open_sample([])
  expect tab.has_text(css(".rules"), "every purchase is approved")
  tab.click("Add a rule")
  tab.click("Start from scratch")
  tab.type("Rule name", "  Probe, then buy ")
  tab.click("Add a clause")
  for (name, value) in [
    ("measure", "Different shops"), ("threshold", "1"), ("period", "2 minutes"), ("under", "5"),
    ("scope", "online"), ("memory", "10 minutes"),
  ] {
    set_field(tab, 2, name, value)
  }

  set_field(tab, 1, "comparison", "under")
  set_field(tab, 1, "threshold", "901")
  tab.click("Decline")
  tab.click("Save rule")
  tab.reload()
  expect rule_names(tab) == ["Probe, then buy"] and figures(tab)[0] == "$902"
  expect tab.texts(css(".sentence dd")) == [
    "this purchase is under $901",
    "attempts under $5 online at 1 or more shops within 2 minutes, now or up to 10 minutes ago",
    "Decline",
  ]
}

test "the browser asks before a reload, only if there's an edit to lose" {
  tab = open_sample()
  tab.click("Edit Large")
  match each(0..5) {
    0 => set_field(tab, 1, "threshold", "125")
    1 => set_field(tab, 1, "threshold", "oops")
    2 => set_field(tab, 1, "measure", "Money already spent")
    3 => tab.click("Add a clause")
    else => tab.click("Review")
  }

  tab.reload()
  expect tab.browser_messages() == ["Leave site?"]

  tab.click("Edit Large")
  tab.reload()
  for button in ["Cancel", "Save rule"] {
    tab.click("Edit Large")
    set_field(tab, 1, "threshold", "125")
    tab.click(button)
    tab.reload()
  }

  expect tab.browser_messages().size == 1
}

test "a threshold that isn't a whole number in range can't be saved" {
  set_time_limit(120s)
  tab = open_sample()
  tab.click("Edit Large")
  set_field(tab, 1, "threshold", each("", "0", "-5", "12.5", "lots", "1000001"))
  tab.click("Save rule")
  expect tab.is_visible("Save rule") and figures(tab)[0] == "$900"
}

test "a rule needs a name and a clause" {
  tab = open_sample()
  tab.click("Edit Large")
  tab.type("Rule name", "  ")
  expect tab.is_disabled("Save rule") and tab.is_disabled("Remove this clause")
}

test "the results follow a rule that has no name yet" {
  tab = open_sample()
  tab.click("Edit Large")
  tab.type("Rule name", "")
  set_field(tab, 1, "threshold", "125")
  expect figures(tab)[0] == "$1,030"
}

test "removing a half-typed clause leaves the next one as it was" {
  tab = open_sample()
  tab.click("Edit Large")
  tab.click("Add a clause")
  set_field(tab, 1, "threshold", "oops")
  tab.click(css("[aria-label='Clause 1'] .remove"))
  tab.click("Save rule")
  expect tab.texts(css(".sentence dd"))[..2] == ["3 or more attempts within 1 hour", "Decline"]
}

test "a threshold is kept for a measure of the same unit, and reset for another" {
  tab = open_sample()
  tab.click("Edit Watch")
  set_field(tab, 1, "measure", "Money already spent")
  expect tab.value("Threshold") == "100"
  set_field(tab, 1, "measure", "Different shops")
  expect tab.value("Threshold") == "3"

  // An hour would seldom have three purchases to compare with.
  set_field(tab, 1, "measure", "Amount against the average")
  expect tab.texts(css(".readback"))
    == ["this purchase is 500% or more of the average one within 30 days"]
}

test "rules that were saved while storage was full are stored once there's room" {
  tab = open_sample()
  tab.set_storage_full(true)
  for idea in ["Impossible travel", "Gift card habit"] {
    tab.click("Add a rule")
    tab.click(idea)
    tab.click("Save rule")
  }

  expect tab.has_text(css("#notices"), "couldn't be saved")
  tab.set_storage_full(false)
  tab.click("Edit Gift card habit")
  tab.type("Rule name", "Gifts")
  tab.click("Save rule")
  tab.reload()
  expect rule_names(tab) == ["Large", "Luxury", "Watch", "Impossible travel", "Gifts"]
}

test "nothing that's clicked or typed at random breaks the page" {
  set_time_limit(120s)
  tab = open_sample()
  tab.run_random_steps(each(40, 90))
  tab.reload()
  tab.click("Add a rule")
  tab.click("Start from scratch")
  tab.click("Try other thresholds")
  tab.click("Add a clause")
  tab.run_random_steps(60)
}
