import ./clause { Clause }
import ./purchase { Outcome }
import ./samples { buy }

fn outcomes(rules: [Rule], purchases: [Purchase]) -> List<Outcome> {
  replay(rules, purchases).map(it => it.outcome)
}

const large = Clause { measure: :amount, threshold: 100 }

test "a decline outranks a review in either order, and both rules are noted" {
  review = Rule { clauses: [large], action: :review }
  decline = Rule { clauses: [large], action: :decline }
  attempt = replay(each([review, decline], [decline, review]), [buy(0, 100)])[0]
  expect attempt.outcome == :declined and attempt.fired == [0, 1]
}

test "a rule that's off or has no clauses does nothing" {
  off = Rule { clauses: [large], action: :decline, is_on: false }
  empty = Rule { clauses: [], action: :decline }
  expect outcomes([off, empty], [buy(0, 500)]) == [:approved]
}

test "every clause has to hold" {
  rule = Rule { clauses: [large, Clause { measure: :attempts, threshold: 2 }], action: :review }
  expect outcomes([rule], [buy(0, 500), buy(1, 5), buy(2, 500)])
    == [:approved, :approved, :reviewed]
}

test "a declined purchase doesn't use up a spending limit" {
  limit = Rule { clauses: [Clause { measure: :spent_plus_this, threshold: 100 }], action: :decline }
  expect outcomes([limit], [buy(0, 60), buy(1, 500), buy(2, 39), buy(3, 1)])
    == [:approved, :declined, :approved, :declined]
}

test "one rule's declines are seen by another" {
  retry = Rule { clauses: [Clause { measure: :declines, threshold: 1 }], action: :review }
  rules = [Rule { clauses: [large], action: :decline }, retry]
  expect outcomes(rules, [buy(0, 500), buy(1, 5)]) == [:declined, :reviewed]
}

test "of two purchases in the same second, the first doesn't see the second" {
  rule = Rule { clauses: [Clause { measure: :attempts, threshold: 2 }], action: :decline }
  expect outcomes([rule], [buy(0, 5), buy(0, 5)]) == [:approved, :declined]
}

test "a busy card's attempts aren't all measured again for each purchase" {
  never_met = Clause { measure: :shops, threshold: 2, memory: :days_30 }

  // This many would then take minutes, and run out of time.
  purchases = List.filled(4_000, buy(0, 5))
  expect outcomes([Rule { clauses: [never_met], action: :decline }], purchases)
    .all(it => it == :approved)
}
