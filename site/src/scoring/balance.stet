// Weighs fraud stopped against its price, by the analyst's own estimates.
import json { Json }
import ./case { Case }
import ./queue { Turn, queue_of }
import ./totals { Totals }
import ./workload { Workload }

pub type Cost = Int where 0 <= it <= 1_000_000, "Enter whole dollars, from 0 to 1,000,000."
pub type Percent = Int where 0 <= it <= 100, "Enter a whole number, from 0 to 100."
pub type Capacity = Int where 0 <= it <= 10_000, "Enter a whole number, from 0 to 10,000."

pub data Estimates {
  customer_dollars: Cost = 250,
  review_dollars: Cost = 15,
  recovered_percent: Percent = 25,
  reviews_a_day: Capacity = 5,
}

pub Estimates is Json

// All that's needed to price a backtest. No estimate goes into it, so none calls for a new replay.
pub data Score { totals: Totals, queue: List<Turn> }

pub fn Score.of(cases: [Case]) -> Score {
  Score { totals: Totals.of(cases), queue: queue_of(cases) }
}

pub fn Score.workload(self, estimates: Estimates) -> Workload {
  Workload.of(@queue, estimates.reviews_a_day)
}

// Money is in cents.
pub data Balance { prevented: Int, recovered: Int, customer_cost: Int, review_cost: Int }

pub fn Balance.of(score: Score, estimates: Estimates) -> Balance {
  spec done = score.queue.filter(turn => turn.ahead < estimates.reviews_a_day)
  claim result.prevented == score.totals.prevented
  claim result.customer_cost == score.totals.customers_declined * (100 * estimates.customer_dollars)
  claim result.review_cost == done.size * (100 * estimates.review_dollars)

  // What's recovered is her share of the fraud in checked reviews, rounded down to a cent.
  spec found = done.sum(turn => turn.fraud_cents)
  claim 0 <= found * estimates.recovered_percent - 100 * result.recovered < 100

  checked = score.workload(estimates).checked
  Balance {
    prevented: score.totals.prevented,
    recovered: checked.fraud_cents * estimates.recovered_percent / 100,
    customer_cost: score.totals.customers_declined * estimates.customer_dollars * 100,
    review_cost: checked.reviews * estimates.review_dollars * 100,
  }
}

pub fn Balance.net(self) -> Int {
  claim result + @customer_cost + @review_cost == @prevented + @recovered

  @prevented + @recovered - @customer_cost - @review_cost
}

// No estimates make the rules look worth more than the fraud that they declined or sent to review.
pub proof fn net_is_at_most_the_fraud_caught(cases: [Case], estimates: Estimates) {
  claim if Score.of(cases) returns score {
    Balance.of(score, estimates).net() <= score.totals.prevented + score.totals.flagged
  }
}

// A team that checks nothing recovers nothing, and costs nothing.
pub proof fn no_team_is_no_gain(score: Score, estimates: Estimates) {
  require estimates.reviews_a_day == 0
  claim if Balance.of(score, estimates) returns balance {
    balance.recovered == 0 and balance.review_cost == 0
  }
}

// Rules never look better for letting fraud go, for declining more customers or for having more
// reviews checked. Fraud has been let go too if it's checked in place of being declined, or left
// unchecked.
pub proof fn doing_worse_never_pays(better: Score, worse: Score, estimates: Estimates) {
  spec best = better.workload(estimates).checked
  spec worst = worse.workload(estimates).checked

  require worse.totals.prevented <= better.totals.prevented
  require worse.totals.prevented + worst.fraud_cents <= better.totals.prevented + best.fraud_cents
  require worse.totals.customers_declined >= better.totals.customers_declined
  require worst.reviews >= best.reviews

  claim if Balance.of(worse, estimates) returns low and Balance.of(better, estimates) returns high {
    if low.net() returns less and high.net() returns more { less <= more }
  }
}
