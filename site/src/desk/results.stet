// What the rules make of the purchases.
import ../scoring/balance { Score }
import ../scoring/case { backtest }
import ../scoring/credit { Credit }
import ../scoring/workload { Backlog }
import ./draft
import ./purchases
import ./saved_rules
import ./settings

// The rules that are replayed, which include any unsaved edit.
pub live rules = if draft.rule is some(edited) {
  saved_rules.book.rules_with(edited)
} else {
  saved_rules.book.rules
}

pub live cases = backtest(@rules, purchases.cards)
pub live score = Score.of(@cases)
pub live totals = @score.totals
pub live credits = List.filled_by(@rules.size, i => Credit.of(@cases, i, @rules[i]))
pub live backlog = Backlog.of(@cases, @score.queue, settings.estimates.reviews_a_day)

// While a rule is being edited, this is the score without the edit.
pub live saved_score: Score? = if draft.is_open {
  Score.of(backtest(saved_rules.book.rules, purchases.cards))
} else {
  none
}
