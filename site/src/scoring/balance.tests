import ./queue { Review }

// Only a review's place in its day and the fraud in it go into the price.
fn turn(ahead: Int, fraud_cents: Int) -> Turn {
  Turn {
    review: Review { at: 0, cents: 1, holder: "Ann", sort_name: "ann", card: 0, step: 0 },
    ahead,
    fraud_cents,
  }
}

test "each line has its own estimate, and part of a cent isn't recovered" {
  totals = Totals {
    prevented: 90_000,
    flagged: 1_999,
    missed: 7,
    customers_declined: 2,
    reviews: 3,
  }

  // Rounding each review down by itself would recover 498 cents.
  score = Score { totals, queue: [turn(0, 999), turn(1, 3), turn(2, 997)] }
  balance = Balance.of(score, Estimates { reviews_a_day: each(3, 10_000) })
  expect balance
    == Balance { prevented: 90_000, recovered: 499, customer_cost: 50_000, review_cost: 4_500 }
  expect balance.net() == 35_999

  expect Balance.of(score, Estimates { reviews_a_day: 2 })
    == Balance { ..balance, recovered: 250, review_cost: 3_000 }
  expect Balance.of(score, Estimates { reviews_a_day: 0 })
    == Balance { ..balance, recovered: 0, review_cost: 0 }
}

test "the highest estimates can price a month in which everyone is bothered" {
  totals = Totals { flagged: 5_000_000, customers_declined: 600, reviews: 20_000 }
  queue = List.filled_by(20_000, i => turn(i % 1_000, 250))
  estimates = Estimates {
    customer_dollars: 1_000_000,
    review_dollars: 1_000_000,
    recovered_percent: 100,
    reviews_a_day: 10_000,
  }

  expect Balance.of(Score { totals, queue }, estimates).net() == -2_059_995_000_000
}
