import ../engine/rule { Rule }
import ../scoring/balance { Score }
import ../scoring/case { backtest }
import ./purchases

// Replays the whole month under each set of rules. That's the only honest way to ask "what if",
// since one changed decision changes what the later ones see. The scores arrive one at a time, so
// that the page keeps answering.
pub helper trials(rule_sets: List<List<Rule>>) {
  pub var scores: List<Score> = []
  pub live is_done = @scores.size == rule_sets.size

  task run {
    restart on rule_sets, purchases.cards

    @scores = []
    for rules in rule_sets {
      await sleep(10ms)
      @scores.push(Score.of(backtest(rules, purchases.cards)))
    }
  }
}
