// What happens to a number in the editor that its field can't take.
import test_tabs { css, wait }
import ../app
import ../engine/clause { Clause }
import ../engine/rule { Rule }
import ../engine/window { Window }
import ../month/source { Months }
import ./sample_page { SampleMonths, figures, open_sample, set_field }

with test_tabs, Months = SampleMonths {}

// It declines only Ann's $2. Without its limit, it would decline everything.
const small = Rule {
  name: "Small",
  clauses: [
    Clause { measure: :attempts, window: Window { period: :minutes_2, under: 3 }, threshold: 1 },
    Clause { measure: :amount, threshold: 1 },
  ],
  action: :decline,
}

test "a price with cents in Each under isn't taken for any amount" {
  tab = open_sample([small])
  tab.click("Edit Small")
  set_field(tab, 1, "under", "2.99")
  tab.click(css("[aria-label='Clause 2'] .remove"))
  tab.click("Save rule")
  wait(1s)
  expect figures(tab)[..2] == ["$2", "0"]
}

test "a mistyped number stays in its field, and is neither replayed nor saved" {
  set_time_limit(120s)
  name = each("threshold", "under")
  text = each("2.99", "$5", "0", "1000001")
  next_click = each(
    "Review",
    "Add a clause",
    "Dismiss this tip",
    css("[aria-label='Clause 1'] .tune"),
    css("[aria-label='Clause 2'] .remove"),
  )

  tab = open_sample([small])
  (saved, before) = (tab.stored(:local, "rulebook"), figures(tab))
  tab.click("Edit Small")
  set_field(tab, 1, name, text)
  tab.click(next_click)
  tab.click("Save rule")
  wait(1s)
  expect tab.stored(:local, "rulebook") == saved and figures(tab) == before
  expect tab.value(css("[aria-label='Clause 1'] [name={name}]")) == text
  expect tab.has_text(css(".readback"), "The results are waiting for a whole number")

  set_field(tab, 1, name, "7")
  tab.click("Save rule")
  expect tab.texts(css(".sentence dd"))[0].contains("7")
}

test "an Each under that's been cleared means any amount" {
  tab = open_sample([small])
  tab.click("Edit Small")
  set_field(tab, 1, "under", "")
  tab.click("Save rule")
  expect tab.texts(css(".sentence dd"))[0] == "1 or more attempts within 2 minutes"
}

test "a mistake in a field that's no longer drawn doesn't stop a save" {
  tab = open_sample([small])
  tab.click("Edit Small")
  set_field(tab, 1, "under", "2.99")
  set_field(tab, 1, "measure", "This purchase's amount")
  tab.click("Save rule")
  expect tab.texts(css(".sentence dd"))[0] == "this purchase is $500 or more"
}
