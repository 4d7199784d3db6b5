// A save in one tab must not undo what another has saved.
import json
import test_tabs { BrowserTab, css, open_tab, wait }
import ../app
import ../desk/rulebook { Rulebook }
import ../engine/rule { Rule }
import ../month/source { Months }
import ../scoring/balance { Estimates }
import ../scoring/samples
import ./sample_page { SampleMonths, open_sample, rule_names, set_field }

with test_tabs, Months = SampleMonths {}

test "two tabs that are each writing a new rule keep both" {
  (one, other) = (open_sample(), open_tab("/"))
  one.click("Add a rule")
  one.click("Impossible travel")
  other.click("Add a rule")
  other.click("Gift card habit")
  expect other.texts(css(".editor .rule-tag")) == ["D"]
  one.click("Save rule")
  other.click("Save rule")
  wait(1s)
  expect rule_names(one) == ["Large", "Luxury", "Watch", "Impossible travel", "Gift card habit"]
  expect rule_names(other) == rule_names(one)
}

test "an edit isn't lost when another tab deletes the rule" {
  tab = open_sample()
  tab.click("Edit Large")
  tab.type("Rule name", "Larger")
  open_tab("/").click("Delete Large")
  wait(1s)
  tab.click("Save rule")
  expect rule_names(tab) == ["Luxury", "Watch", "Larger"]
}

test "renaming a rule keeps the threshold that another tab has saved meanwhile" {
  (one, other) = (open_sample(), open_tab("/"))
  one.click("Edit Large")
  other.click("Edit Large")
  set_field(other, 1, "threshold", "800")
  other.click("Save rule")
  wait(1s)
  one.type("Rule name", "Larger")
  one.click("Save rule")
  wait(1s)
  expect other.texts(css(".sentence dd"))[0] == "this purchase is $800 or more"
  expect other.texts(css(".rule h3"))[0] == "Larger"
}

type Part = name | is_on | action | clauses

fn change_in_editor(tab: BrowserTab, part: Part) {
  match part {
    :name => tab.type("Rule name", "Mine")
    :is_on => tab.click("Use this rule")
    :action => tab.click("Review")
    :clauses => set_field(tab, 1, "threshold", "700")
  }
}

fn changed(take rule: Rule, part: Part, name: Str, threshold: Int) -> Rule {
  match part {
    :name => rule.name = name
    :is_on => rule.is_on = false
    :action => rule.action = :review
    :clauses => rule.clauses[0].threshold = threshold
  }

  rule
}

fn stored_rules(tab: BrowserTab) -> List<Rule>? {
  json.try_decode<Rulebook>(try tab.stored(:local, "rulebook"))?.rules
}

// A tab that's frozen in the background doesn't hear of another's save.
fn save_elsewhere(tab: BrowserTab, rule: Rule, is_heard: Bool = true) {
  tab.store(:local, "rulebook", json.encode(Rulebook([rule])), is_heard: is_heard)
  wait(1s)
}

test "Save stops at a change from another tab, and then keeps both tabs' parts" {
  set_time_limit(120s)
  mine = each(Part.name, Part.is_on, Part.action, Part.clauses)
  theirs = each(Part.name, Part.is_on, Part.action, Part.clauses)
  is_heard = each(true, false)
  if mine == theirs { return }

  tab = open_sample(samples.rules[..1])
  tab.click("Edit Large")
  change_in_editor(tab, mine)
  their_rule = changed(samples.rules[0], theirs, "Theirs", 800)
  save_elsewhere(tab, their_rule, is_heard: is_heard)
  tab.click("Save rule")
  wait(1s)
  expect stored_rules(tab) == [their_rule]

  tab.click("Save rule")
  expect stored_rules(tab) == [changed(their_rule, mine, "Mine", 700)]
}

test "where both tabs have changed the same part, she chooses which to keep" {
  set_time_limit(120s)
  part = each(Part.name, Part.clauses)
  (choice, name, threshold) = each(("Keep mine", "Mine", 700), ("Use theirs", "Theirs", 800))

  tab = open_sample(samples.rules[..1])
  tab.click("Edit Large")
  change_in_editor(tab, part)
  their_rule = changed(samples.rules[0], part, "Theirs", 800)
  save_elsewhere(tab, their_rule, is_heard: each(true, false))
  tab.click("Save rule")
  wait(1s)
  expect stored_rules(tab) == [their_rule]

  tab.click(choice)
  tab.click("Save rule")
  expect stored_rules(tab) == [changed(samples.rules[0], part, name, threshold)]
}

test "the editor follows another tab that removes the clause whose thresholds are charted" {
  large = samples.rules[0]
  tab = open_sample([Rule { ..large, clauses: samples.rules[2].clauses + large.clauses }])
  tab.click("Edit Large")
  tab.click(css("[aria-label='Clause 2'] .tune"))
  save_elsewhere(tab, large)
  expect tab.texts(css(".readback")) == ["this purchase is $500 or more"]
  expect tab.count(css(".tuner")) == 0 and tab.texts(css(".effect .change")) == ["No change"]
}

test "changing one estimate keeps the others, even those from another tab" {
  labels = [
    "Percent recovered",
    "Cost of a declined customer",
    "Cost of a review",
    "Reviews your team can do in a day",
  ]
  tabs = [open_sample(), open_tab("/")]
  for value in ["7", "8"] {
    for i, label in labels {
      var expected = labels.map(other => tabs[0].value(other))
      expected[i] = value
      tabs[i % 2].type(label, value)
      tabs[i % 2].focus("Next month")
      wait(1s)
      for tab in tabs { expect labels.map(other => tab.value(other)) == expected }
    }
  }
}

test "setting an estimate keeps the others, even if this tab hasn't heard that they changed" {
  theirs = Estimates {
    customer_dollars: 1,
    review_dollars: 2,
    recovered_percent: 3,
    reviews_a_day: 4,
  }

  (label, expected) = each(
    ("Cost of a declined customer", Estimates { ..theirs, customer_dollars: 9 }),
    ("Cost of a review", Estimates { ..theirs, review_dollars: 9 }),
    ("Percent recovered", Estimates { ..theirs, recovered_percent: 9 }),
    ("Reviews your team can do in a day", Estimates { ..theirs, reviews_a_day: 9 }),
  )

  tab = open_sample()
  tab.store(:local, "estimates", json.encode(theirs), is_heard: false)
  tab.type(label, "9")
  tab.press("enter")
  expect tab.stored(:local, "estimates") == json.encode(expected)
}
