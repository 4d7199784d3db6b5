// The figures for a whole backtest. They go by what happened to each purchase, and never add up
// the rules' own figures, which overlap.
import ../engine/purchase { Outcome }
import ./case { Case }

// Money is in cents. Fraud that was `flagged` went to review, but wasn't stopped.
pub data Totals {
  prevented: Int = 0,
  flagged: Int = 0,
  missed: Int = 0,
  thefts: Int = 0,
  caught: Int = 0,
  customers_declined: Int = 0,
  reviews: Int = 0,
}

pub fn Totals.fraud(self) -> Int { @prevented + @flagged + @missed }

spec fn tried_by_thief(case: Case) -> Int {
  case.lines.filter(it => it.truth.is_fraud()).sum(it => it.attempt.purchase.cents)
}

pub spec fn fraud_that_was(outcome: Outcome, case: Case) -> Int {
  case.lines
    .filter(it => it.truth.is_fraud() and it.attempt.outcome == outcome)
    .sum(it => it.attempt.purchase.cents)
}

pub fn Totals.of(cases: [Case]) -> Totals {
  // A theft and its money count once, however many rules fired.
  claim result.prevented == cases.sum(case => fraud_that_was(:declined, case))
  claim result.flagged == cases.sum(case => fraud_that_was(:reviewed, case))
  claim result.missed == cases.sum(case => fraud_that_was(:approved, case))
  claim result.thefts == cases.count(case => any it in case.lines { it.truth.is_fraud() })
  claim result.caught == cases.count(case => any it in case.lines {
    it.truth.is_fraud() and it.attempt.outcome != :approved
  })

  claim result.customers_declined == cases.count(case => any it in case.lines {
    not it.truth.is_fraud() and it.attempt.outcome == :declined
  })

  // A purchase is reviewed once, whether it's fraud or not.
  claim result.reviews == cases.sum(case => case.lines.count(it => it.attempt.outcome == :reviewed))

  // The report never takes credit for more fraud than there was, and loses none of it.
  claim result.caught <= result.thefts <= cases.size
  claim result.prevented >= 0 and result.flagged >= 0 and result.missed >= 0
  claim result.prevented + result.flagged + result.missed == cases.sum(tried_by_thief)

  var totals = Totals {}
  for i, case in cases {
    invariant totals.prevented + totals.flagged + totals.missed == cases[..i].sum(tried_by_thief)

    totals.add(case)
  }

  totals
}

fn Totals.add(edit self, case: Case) {
  claim @prevented + @flagged + @missed
    == old (@prevented + @flagged + @missed) + tried_by_thief(case)
  claim @prevented == old @prevented + fraud_that_was(:declined, case)
  claim @flagged == old @flagged + fraud_that_was(:reviewed, case)
  claim @missed == old @missed + fraud_that_was(:approved, case)

  @thefts += Int(case.is_theft())
  @caught += Int(case.is_caught())
  @customers_declined += Int(case.is_wrongly_declined())
  @reviews += case.lines.count(line => line.attempt.outcome == :reviewed)
  @prevented += case.fraud_cents(:declined)
  @flagged += case.fraud_cents(:reviewed)
  @missed += case.fraud_cents(:approved)
}
