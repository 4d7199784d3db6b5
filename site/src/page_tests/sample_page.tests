// Opens the page on the month and the rules in scoring/samples.tests.
import json
import test_tabs { BrowserTab, css, open_blank_tab, wait }
import ../desk/rulebook { Rulebook }
import ../engine/amount_limit { limit_rule }
import ../engine/clause { Threshold }
import ../engine/rule { Action, Rule }
import ../month/source { Months }
import ../scoring/card { Card }
import ../scoring/samples

pub data SampleMonths {}

// Each later month has one card fewer.
pub SampleMonths is Months {
  fn cards(self, number: Int) -> List<Card> { samples.cards()[min(number - 1, 5)..] }
}

pub fn open_sample(rules: [Rule] = samples.rules) -> BrowserTab {
  tab = open_blank_tab()
  tab.store(:local, "rulebook", json.encode(Rulebook(rules)))
  tab.visit("/")
  tab
}

pub fn open_limit(threshold: Threshold, action: Action) -> BrowserTab {
  open_sample([limit_rule(threshold, action)])
}

pub fn set_capacity(tab: BrowserTab, capacity: Int) {
  tab.type("Reviews your team can do in a day", "{capacity}")
  tab.press("enter")
}

pub fn figures(tab: BrowserTab) -> List<Text> { tab.texts(css(".score .figure")) }

// Sets a field of the editor's nth clause, and waits for the results to follow.
pub fn set_field(tab: BrowserTab, clause: Int, name: Str, value: Str) {
  tab.type(css("[aria-label='Clause {clause}'] [name={name}]"), value)
  wait(200ms)
}

pub fn rule_names(tab: BrowserTab) -> List<Text> { tab.texts(css(".rule h3")) }

// Opens a card's replay by clicking `opener`, and goes to the card's nth purchase.
pub fn open_purchase(tab: BrowserTab, opener: Str, number: Int) {
  tab.click(opener)
  tab.click(css(".timeline button:nth-child({number})"))
}

// The percentage in an element's style, as for a bar's width.
pub fn drawn_size(tab: BrowserTab, selector: Str, property: Str) -> F64? {
  style = try tab.attribute(css(selector), "style")
  (try style.cut_text("{property}:").1).cut('%').0.trim().to_float()
}

// A table's cells, as a line of text for each row.
pub fn table_rows(tab: BrowserTab) -> List<Text> {
  tab.texts(css("tbody td")).chunks(tab.count(css("thead th"))).map(cells => cells.join(" | "))
}
