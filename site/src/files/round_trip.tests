// Downloads a batch's decisions, and loads them again.
import ../engine/rule { Rule }
import ../scoring/balance { Balance, Estimates, Score }
import ../scoring/case { backtest }
import ../scoring/workload { Backlog }
import ./batch { Batch }
import ./download { decisions_csv }
import ./reading { read_batch }

pub fn downloaded(rules: [Rule], batch: Batch, capacity: Int = 5) -> Text {
  cases = backtest(rules, batch.cards)
  decisions_csv(rules, cases, Backlog.of(cases, Score.of(cases).queue, capacity), batch.calendar)
}

fn net(rules: [Rule], batch: Batch, estimates: Estimates) -> Int {
  Balance.of(Score.of(backtest(rules, batch.cards)), estimates).net()
}

// A download has every decision, so the same text means the same decisions.
pub fn expect_round_trip(rules: [Rule], batch: Batch, estimates: Estimates) {
  text = downloaded(rules, batch, estimates.reviews_a_day)
  loaded = read_batch(text)
  expect downloaded(rules, loaded, estimates.reviews_a_day) == text
  expect net(rules, loaded, estimates) == net(rules, batch, estimates)
}
