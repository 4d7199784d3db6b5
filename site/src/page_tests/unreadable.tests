// What the page says when it can't read what was saved.
import test_tabs { BrowserTab, css, open_blank_tab, open_tab, wait }
import ../app
import ../desk/ideas { starting_rules }
import ../month/source { Months }
import ./sample_page { SampleMonths, open_sample, rule_names, set_capacity }

with test_tabs, Months = SampleMonths {}

const about_rules = "Your saved rules couldn't be read, so these are the starting ones."
const about_estimates = "Your saved estimates couldn't be read, so these are the starting ones."

fn open_with(saved: [(Str, Str)]) -> BrowserTab {
  tab = open_blank_tab()
  for (key, text) in saved { tab.store(:local, key, text) }

  tab.visit("/")
  tab
}

fn notices(tab: BrowserTab) -> List<Text> { tab.texts(css(".unreadable p")) }

test "broken rules get a notice, which stays until a rule is saved" {
  broken = `{"rules":[`
  tab = open_with([("rulebook", broken)])
  expect rule_names(tab) == starting_rules.map(rule => rule.name)
  expect notices(tab) == [about_rules]
  wait(1m)
  tab.click("Next month")
  tab.click("Edit Spending spree")
  expect notices(tab) == [about_rules]

  tab.click("Save rule")
  expect notices(tab) == []
  tab.reload()
  expect notices(tab) == [] and tab.stored(:local, "rulebook.unread") == broken
}

table Saved | key: Str    | notice: Str {
  rules     | "rulebook"  | about_rules
  estimates | "estimates" | about_estimates
}

fn other_than(saved: Saved) -> Saved {
  if saved == :rules { :estimates } else { :rules }
}

fn open_with_both_broken() -> BrowserTab { open_with(Saved.all.map(it => (it.key, "broken"))) }

fn dismiss(tab: BrowserTab, saved: Saved) { tab.click("Dismiss the notice about {saved.name}") }

fn save_over(tab: BrowserTab, saved: Saved) {
  match saved {
    :rules => {
      control = each("Use", "Delete", "Edit")
      tab.click("{control} Spending spree")
      if control == "Edit" {
        tab.type("Rule name", each("Spending spree", "Spree"))
        tab.click("Save rule")
      }
    }
    :estimates => {
      tab.type(each("Cost of a review", "Reviews your team can do in a day"), "9")
      tab.press("enter")
    }
  }
}

test "a first visit has no notice, and nor has a later one" {
  set_time_limit(120s)
  tab = open_tab("/")
  expect notices(tab) == []
  tab.reload()
  expect notices(tab) == []
  for saved in Saved.all { save_over(tab, saved) }

  tab.reload()
  expect notices(tab) == []
}

test "whatever is wrong with the text, the starting figures come with just its own notice" {
  set_time_limit(120s)
  saved = each(Saved.rules, Saved.estimates)
  tab = open_sample()
  set_capacity(tab, 7)
  good = tab.stored(:local, saved.key) else panic("both have been saved")

  // The last two are sound JSON, with a number out of range and a value of the wrong kind.
  for text in [
    "",
    "null",
    "[]",
    good[..good.size - 1],
    good.replace(":500", ":0").replace(":250", ":-1"),
    good.replace(":500", ":true").replace(":250", ":true"),
  ] {
    tab.store(:local, saved.key, text, is_heard: false)
    tab.reload()
    expect notices(tab) == [saved.notice] and tab.stored(:local, saved.key) == text
    expect (rule_names(tab)[0] == starting_rules[0].name) == (saved == :rules)
    expect (tab.value("Reviews your team can do in a day") == "5") == (saved == :estimates)
  }
}

test "saving over one takes away only its own notice, in every tab, and keeps the old text" {
  set_time_limit(120s)
  saved = each(Saved.rules, Saved.estimates)
  tabs = [open_with_both_broken(), open_tab("/")]
  for tab in tabs { expect notices(tab) == [about_rules, about_estimates] }

  save_over(tabs[0], saved)
  wait(1s)
  for tab in tabs { expect notices(tab) == [other_than(saved).notice] }

  expect tabs[0].stored(:local, "{saved.key}.unread") == "broken"
}

test "dismissing one leaves the other, and changes nothing that's saved" {
  saved = each(Saved.rules, Saved.estimates)
  tab = open_with_both_broken()
  dismiss(tab, saved)
  tab.click("Next month")
  tab.click("Edit Spending spree")
  tab.click("Cancel")
  wait(1m)
  expect notices(tab) == [other_than(saved).notice]

  // They still can't be read on her next visit.
  tab.reload()
  expect notices(tab) == [about_rules, about_estimates]
  expect Saved.all.all(it => tab.stored(:local, it.key) == "broken")
}

test "text that breaks while the page is open gets a notice, even after one was dismissed" {
  saved = each(Saved.rules, Saved.estimates)
  tab = open_with([(saved.key, "broken")])
  dismiss(tab, saved)
  save_over(tab, saved)
  tab.store(:local, saved.key, "broken again")
  expect notices(tab) == [saved.notice]
}

test "a save that fails doesn't lose the old text" {
  saved = each(Saved.rules, Saved.estimates)
  tab = open_with([(saved.key, "broken")])
  tab.set_storage_full(true)
  save_over(tab, saved)
  expect tab.has_text(css("#notices"), "couldn't be saved")
  expect notices(tab) == [saved.notice]
  tab.reload()
  expect notices(tab) == [saved.notice] and tab.stored(:local, saved.key) == "broken"
}
