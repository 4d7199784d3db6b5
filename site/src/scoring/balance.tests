test "each line has its own estimate, and part of a cent isn't recovered" {
  totals = Totals {
    prevented: 90_000,
    flagged: 1_999,
    missed: 7,
    customers_declined: 2,
    reviews: 3,
  }

  balance = Balance.of(totals, Estimates { reviews_a_day: each(0, 10_000) })
  expect balance
    == Balance { prevented: 90_000, recovered: 499, customer_cost: 50_000, review_cost: 4_500 }
  expect balance.net() == 35_999
}

test "the highest estimates can price a month in which everyone is bothered" {
  totals = Totals { flagged: 5_000_000, customers_declined: 600, reviews: 20_000 }
  estimates = Estimates {
    customer_dollars: 1_000_000,
    review_dollars: 1_000_000,
    recovered_percent: 100,
  }

  expect Balance.of(totals, estimates).net() == -2_059_995_000_000
}
