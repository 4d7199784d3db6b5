import ./case { backtest }
import ./samples { cards, rules }

test "a theft that three rules catch counts once, and so does a customer who's declined twice" {
  expect Totals.of(backtest(rules, cards())) == Totals {
    prevented: 90_000,
    flagged: 25_000,
    missed: 4_200,
    thefts: 3,
    caught: 2,
    customers_declined: 2,
    reviews: 3,
  }
}

test "having every rule twice changes no total" {
  expect Totals.of(backtest(rules + rules, cards())) == Totals.of(backtest(rules, cards()))
}

test "with no rules, all the fraud is missed and nobody is bothered" {
  totals = Totals.of(backtest([], cards()))
  expect totals.missed == 119_200 and totals.fraud() == 119_200
  expect (totals.caught, totals.customers_declined, totals.reviews) == (0, 0, 0)
}
