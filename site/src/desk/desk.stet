// What's on the analyst's desk: her rules, the month that they're tried on, and the results.
import storage
import ../month/source { Months }
import ../scoring/case { backtest }
import ../scoring/totals { Totals }
import ./ideas { starting_rules }
import ./rulebook { Rulebook }

live book = storage.slot("rulebook", Rulebook(starting_rules))

pub live rules = @book.value.rules
pub live cards = Months.cards(1)
pub live cases = backtest(@rules, @cards)
pub live totals = Totals.of(@cases)

pub fn switch_rule(id: Int, is_on: Bool) { @book.change(it => it.switch(id, is_on)) }
