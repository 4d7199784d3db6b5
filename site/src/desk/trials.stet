import ../engine/rule { Rule }
import ../scoring/case { backtest }
import ../scoring/totals { Totals }
import ./desk

// Replays the whole month under each set of rules. That's the only honest way to ask "what if",
// since one changed decision changes what the later ones see. The totals arrive one at a time, so
// that the page keeps answering.
pub helper trials(rule_sets: List<List<Rule>>) {
  pub var totals: List<Totals> = []
  pub live is_done = @totals.size == rule_sets.size

  task run {
    restart on rule_sets, desk.cards

    @totals = []
    for rules in rule_sets {
      await sleep(10ms)
      @totals.push(Totals.of(backtest(rules, desk.cards)))
    }
  }
}
