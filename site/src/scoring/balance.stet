// Weighs fraud stopped against its price, by the analyst's own estimates.
import json { Json }
import ./totals { Totals }

pub type Cost = Int where 0 <= it <= 1_000_000, "Enter whole dollars, from 0 to 1,000,000."
pub type Percent = Int where 0 <= it <= 100, "Enter a whole number, from 0 to 100."
pub type Capacity = Int where 0 <= it <= 10_000, "Enter a whole number, from 0 to 10,000."

pub data Estimates {
  customer_dollars: Cost = 250,
  review_dollars: Cost = 15,
  recovered_percent: Percent = 25,
  reviews_a_day: Capacity = 5,
}

pub Estimates is Json

// Money is in cents.
pub data Balance { prevented: Int, recovered: Int, customer_cost: Int, review_cost: Int }

pub fn Balance.of(totals: Totals, estimates: Estimates) -> Balance {
  Balance {
    prevented: totals.prevented,
    recovered: totals.flagged * estimates.recovered_percent / 100,
    customer_cost: totals.customers_declined * estimates.customer_dollars * 100,
    review_cost: totals.reviews * estimates.review_dollars * 100,
  }
}

pub fn Balance.net(self) -> Int { @prevented + @recovered - @customer_cost - @review_cost }
