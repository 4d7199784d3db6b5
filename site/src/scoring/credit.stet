// What each rule did. A rule is known here by its position in the list that was replayed.
import ../engine/rule { Action, Rule, is_obeyed }
import ./card { Card }
import ./case { Case, backtest }
import ./totals { Totals, fraud_that_was }

pub fn is_caught_by(case: Case, rule: Size) -> Bool {
  claim result == any line in case.lines { line.truth.is_fraud() and line.attempt.fired.has(rule) }

  // A rule gets no credit on a card that was never robbed, however often it fired there.
  claim if not case.is_theft() { not result }

  case.lines.any(line => line.truth.is_fraud() and line.attempt.fired.has(rule))
}

// The positions of the cases that this rule caught, and no other did.
pub fn caught_only_by(cases: [Case], rule: Size) -> List<Size> {
  claim every card in result { card < cases.size }
  claim every i in 1..result.size { result[i - 1] < result[i] }
  claim every card, case in cases {
    result.has(card)
      == (is_caught_by(case, rule)
        and every other: Size { other == rule or not is_caught_by(case, other) })
  }

  var cards = List<Size>()
  for card, case in cases {
    is_shared = case.lines.any(
      line => line.truth.is_fraud() and line.attempt.fired.any(other => other != rule)
    )
    if is_caught_by(case, rule) and not is_shared { cards.push(card) }
  }

  cards
}

// Rules overlap, so these figures don't add up to the totals.
pub data Credit {
  caught: Int = 0,
  caught_alone: List<Size>,
  prevented: Int = 0,
  customers_declined: Int = 0,
  reviews: Int = 0,
}

spec fn reviews_by(rule: Size, case: Case) -> Int {
  case.lines.count(it => it.attempt.fired.has(rule) and it.attempt.outcome == :reviewed)
}

spec fn fraud_hit_by(rule: Size, case: Case) -> Int {
  case.lines
    .filter(it => it.attempt.fired.has(rule) and it.truth.is_fraud())
    .sum(it => it.attempt.purchase.cents)
}

spec fn is_turned_away_by(rule: Size, case: Case) -> Bool {
  case.lines.any(
    it => it.attempt.fired.has(rule) and not it.truth.is_fraud() and it.attempt.outcome == :declined
  )
}

// A rule answers for a purchase if it fired and got its way. So a review rule gets neither the
// credit nor the blame for one that another rule declined.
pub fn Credit.of(cases: [Case], position: Size, rule: Rule) -> Credit {
  claim result.caught == cases.count(case => is_caught_by(case, position))
  claim result.caught_alone == caught_only_by(cases, position)
  claim if rule.action == :review {
    result.reviews == cases.sum(case => reviews_by(position, case))
      and result.prevented == 0
      and result.customers_declined == 0
  }

  claim if rule.action == :decline {
    result.prevented == cases.sum(case => fraud_hit_by(position, case))
      and result.customers_declined == cases.count(case => is_turned_away_by(position, case))
      and result.reviews == 0
  }

  var credit = Credit { caught_alone: caught_only_by(cases, position) }
  for case in cases { credit.add(case, position, rule.action) }

  credit
}

fn Credit.add(edit self, case: Case, position: Size, action: Action) {
  claim @caught == old @caught + Int(is_caught_by(case, position))
  claim @caught_alone == old @caught_alone
  claim @reviews == old @reviews + if action == :review { reviews_by(position, case) } else { 0 }
  claim @prevented
    == old @prevented + if action == :decline { fraud_hit_by(position, case) } else { 0 }
  claim @customers_declined
    == old @customers_declined + Int(action == :decline and is_turned_away_by(position, case))

  hits = case.lines.filter(line => line.attempt.fired.has(position))
  @caught += Int(is_caught_by(case, position))
  match action {
    :review => @reviews += hits.count(line => line.attempt.outcome == :reviewed)
    :decline => {
      @prevented += hits
        .filter(line => line.truth.is_fraud())
        .sum(line => line.attempt.purchase.cents)
      @customers_declined += Int(hits.any(line => line.is_wrongly_declined()))
    }
  }
}

// However rules overlap, none gets more credit or blame than there is in the whole month.
pub proof fn no_rule_outdoes_the_total(rules: [Rule], cards: [Card], position: Size) {
  require position < rules.size
  claim if backtest(rules, cards) returns cases
      and Totals.of(cases) returns totals
      and Credit.of(cases, position, rules[position]) returns credit {
    credit.caught <= totals.caught
      and credit.prevented <= totals.prevented
      and credit.customers_declined <= totals.customers_declined
      and credit.reviews <= totals.reviews
  }

  // It's so on each card, and the month is their sum.
  if backtest(rules, cards) returns cases {
    prove every case in cases {
      reviews_by(position, case) <= case.lines.count(it => it.attempt.outcome == :reviewed)
    }

    prove cases.sum(case => reviews_by(position, case))
      <= cases.sum(case => case.lines.count(it => it.attempt.outcome == :reviewed))
    if Totals.of(cases) returns totals {
      prove cases.count(case => is_caught_by(case, position)) <= totals.caught
      prove cases.count(case => is_turned_away_by(position, case)) <= totals.customers_declined
    }

    if rules[position].action == :decline {
      prove every case in cases {
        fraud_hit_by(position, case) <= fraud_that_was(:declined, case)
      } by {
        prove every it in case.lines {
          if it.attempt.fired.has(position) { it.attempt.outcome == :declined }
        }
      }

      sum_le(cases, case => fraud_hit_by(position, case), case => fraud_that_was(:declined, case))
    }
  }
}
