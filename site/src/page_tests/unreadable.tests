// What the page says when it can't read what was saved.
import test_tabs { BrowserTab, css, open_blank_tab, wait }
import ../app
import ../desk/ideas { starting_rules }
import ../month/source { Months }
import ./sample_page { SampleMonths, rule_names }

with test_tabs, Months = SampleMonths {}

const about_rules = "Your saved rules couldn't be read, so these are the starting ones."

fn open_with(saved: [(Str, Str)]) -> BrowserTab {
  tab = open_blank_tab()
  for (key, text) in saved { tab.store(:local, key, text) }

  tab.visit("/")
  tab
}

fn notices(tab: BrowserTab) -> List<Text> { tab.texts(css(".unreadable p")) }

test "broken rules get a notice, which stays until a rule is saved" {
  broken = `{"rules":[`
  tab = open_with([("rulebook", broken)])
  expect rule_names(tab) == starting_rules.map(rule => rule.name)
  expect notices(tab) == [about_rules]
  wait(1m)
  tab.click("Next month")
  tab.click("Edit Spending spree")
  expect notices(tab) == [about_rules]

  tab.click("Save rule")
  expect notices(tab) == []
  tab.reload()
  expect notices(tab) == [] and tab.stored(:local, "rulebook.unread") == broken
}
