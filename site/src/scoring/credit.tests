import ./samples { cards, rules }

test "both rules that declined a theft get its money, and the review rule gets only its reviews" {
  cases = backtest(rules, cards())
  declining = Credit { caught: 1, caught_alone: [], prevented: 90_000, customers_declined: 1 }
  expect Credit.of(cases, 0, rules[0]) == declining
  expect Credit.of(cases, 1, rules[1]) == declining
  expect Credit.of(cases, 2, rules[2]) == Credit { caught: 2, caught_alone: [1], reviews: 3 }
}
