// Weighs fraud stopped against its price, by the analyst's own estimates.
import json { Json }
import ./case { Case }
import ./totals { Totals }

pub type Cost = Int where 0 <= it <= 1_000_000, "Enter whole dollars, from 0 to 1,000,000."
pub type Percent = Int where 0 <= it <= 100, "Enter a whole number, from 0 to 100."
pub type Capacity = Int where 0 <= it <= 10_000, "Enter a whole number, from 0 to 10,000."

pub data Estimates {
  customer_dollars: Cost = 250,
  review_dollars: Cost = 15,
  recovered_percent: Percent = 25,
  reviews_a_day: Capacity = 5,
}

pub Estimates is Json

// Money is in cents.
pub data Balance { prevented: Int, recovered: Int, customer_cost: Int, review_cost: Int }

pub fn Balance.of(totals: Totals, estimates: Estimates) -> Balance {
  claim result.prevented == totals.prevented
  claim result.customer_cost == totals.customers_declined * (100 * estimates.customer_dollars)
  claim result.review_cost == totals.reviews * (100 * estimates.review_dollars)

  // What's recovered is her share of the reviewed fraud, rounded down to a cent.
  spec hundredths = totals.flagged * estimates.recovered_percent
  claim if totals.flagged >= 0 { 0 <= hundredths - 100 * result.recovered < 100 }

  Balance {
    prevented: totals.prevented,
    recovered: totals.flagged * estimates.recovered_percent / 100,
    customer_cost: totals.customers_declined * estimates.customer_dollars * 100,
    review_cost: totals.reviews * estimates.review_dollars * 100,
  }
}

pub fn Balance.net(self) -> Int {
  claim result + @customer_cost + @review_cost == @prevented + @recovered

  @prevented + @recovered - @customer_cost - @review_cost
}

// No estimates make the rules look worth more than the fraud that they declined or sent to review.
pub proof fn net_is_at_most_the_fraud_caught(cases: [Case], estimates: Estimates) {
  claim if Totals.of(cases) returns totals {
    Balance.of(totals, estimates).net() <= totals.prevented + totals.flagged
  }
}

// Nor do rules look better for letting fraud go, or for bothering more people. Fraud that's
// reviewed in place of being declined has been let go too.
pub proof fn doing_worse_never_pays(better: Totals, worse: Totals, estimates: Estimates) {
  require better.flagged >= 0 and worse.flagged >= 0
  require worse.prevented <= better.prevented
  require worse.prevented + worse.flagged <= better.prevented + better.flagged
  require worse.customers_declined >= better.customers_declined and worse.reviews >= better.reviews
  claim if Balance.of(worse, estimates) returns low and Balance.of(better, estimates) returns high {
    if low.net() returns less and high.net() returns more { less <= more }
  }
}
