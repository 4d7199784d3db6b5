// Whole backtests, of rules that nobody chose.
import ../desk/ideas { more_ideas, starting_rules }
import ../month/calendar { DayCount }
import ../month/month { make_month }
import ./balance { Balance, Estimates, Score }
import ./breakdown { daily_reviews }
import ./credit { Credit }
import ./drawn { draw_cards, draw_rules }
import ./plain_report
import ./queue { queue_of }
import ./totals { Totals }
import ./workload { Backlog, Pile, Workload }

fn attempts_in(cases: [Case]) -> List<Attempt> {
  cases.flat_map(case => case.lines.map(line => line.attempt))
}

fn outcomes(rules: [Rule], cards: [Card]) -> List<Outcome> {
  attempts_in(backtest(rules, cards)).map(attempt => attempt.outcome)
}

fn expect_plain_report(rules: [Rule], cards: [Card], estimates: Estimates, days: DayCount = 30) {
  (cases, rows) = (backtest(rules, cards), plain_report.rows_of(rules, cards))
  expect attempts_in(cases) == rows.map(row => row.attempt)
  expect cases.map(case => case.holder) == cards.map(card => card.holder)
  expect Totals.of(cases) == plain_report.totals(rows)
  expect daily_reviews(cases, days) == plain_report.days(rows, days)
  expect Balance.of(Score.of(cases), estimates).net() == plain_report.net(rows, estimates)

  checked = plain_report.checked(rows, estimates.reviews_a_day)
  (all, done) = (plain_report.totals(rows), plain_report.totals(checked))
  expect Score.of(cases).workload(estimates) == Workload {
    checked: Pile { reviews: done.reviews, fraud_cents: done.flagged },
    unchecked: Pile {
      reviews: all.reviews - done.reviews,
      fraud_cents: all.flagged - done.flagged,
    },
  }

  turns = queue_of(cases).filter(turn => turn.is_checked(estimates.reviews_a_day))
  expect turns.map(it => (it.review.card, it.review.step)) == checked.map(it => (it.card, it.step))

  backlog = Backlog.of(cases, queue_of(cases), estimates.reviews_a_day)
  expect rows.filter(it => backlog.ahead_of(it.card, it.step) is not none)
    == rows.filter(it => it.attempt.outcome == :reviewed and not checked.has(it))

  for position, rule in rules {
    expect Credit.of(cases, position, rule) == plain_report.credit(rows, rules, position)
  }
}

test "any rules on any cards get a plain version's decisions and figures" (
  seed: u32,
  estimates: Estimates,
) {
  expect_plain_report(draw_rules(seed), draw_cards(seed), estimates)
}

test "so they do with a team that's too small for its reviews" (seed: u32) {
  for reviews_a_day in 0..5 {
    expect_plain_report(draw_rules(seed), draw_cards(seed), Estimates { reviews_a_day })
  }
}

test "so they do over any number of days" (seed: u32, days: DayCount) {
  expect_plain_report(
    draw_rules(seed),
    draw_cards(seed, days),
    Estimates { reviews_a_day: 2 },
    days,
  )
}

test "so do all the ready-made rules together, on full months" {
  expect_plain_report(starting_rules + more_ideas, make_month(each(1, 2)), Estimates {})
}

test "so do drawn rules, on full months" {
  number = each(1..=8)
  expect_plain_report(draw_rules(number), make_month(number), Estimates {})
}

test "no decision depends on the order of the rules, a repeated rule, or one that's off" (
  seed: u32,
) {
  (rules, cards) = (draw_rules(seed), draw_cards(seed))
  decided = outcomes(rules, cards)
  expect outcomes(rules.reversed(), cards) == decided
  expect outcomes(rules[1..] + rules, cards) == decided
  expect outcomes(rules.filter(rule => rule.is_on), cards) == decided
}

test "the drawn rules fire by every measure, both ways, so the comparisons aren't of nothing" {
  var kinds = Set<(Text, Text)>()
  for seed in 0..200 {
    rules = draw_rules(seed)
    for position in attempts_in(backtest(rules, draw_cards(seed))).flat_map(it => it.fired) {
      for clause in rules[position].clauses {
        kinds.add((clause.measure.name, clause.comparison.name))
      }
    }
  }

  expect kinds.size == 9 * 2
}
