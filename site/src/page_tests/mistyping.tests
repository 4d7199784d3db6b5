// What happens to a number in the editor that its field can't take.
import test_tabs { css, wait }
import ../app
import ../engine/clause { Clause }
import ../engine/rule { Rule }
import ../engine/window { Window }
import ../month/source { Months }
import ./sample_page { SampleMonths, figures, open_sample, set_field }

with test_tabs, Months = SampleMonths {}

// It declines only Ann's $2. Without its limit, it would decline everything.
const small = Rule {
  name: "Small",
  clauses: [
    Clause { measure: :attempts, window: Window { period: :minutes_2, under: 3 }, threshold: 1 },
    Clause { measure: :amount, threshold: 1 },
  ],
  action: :decline,
}

test "a price with cents in Each under isn't taken for any amount" {
  tab = open_sample([small])
  tab.click("Edit Small")
  set_field(tab, 1, "under", "2.99")
  tab.click(css("[aria-label='Clause 2'] .remove"))
  tab.click("Save rule")
  wait(1s)
  expect figures(tab)[..2] == ["$2", "0"]
}
