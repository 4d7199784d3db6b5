// A rule is some clauses, and what to do with a purchase when they all hold.
import ./clause { Clause }
import ./purchase { Attempt, Purchase }

pub table Action | label: Str {
  review         | "Review"
  decline        | "Decline"
}

pub data Rule {
  key id: Int = 0,
  name: Text = "",
  clauses: List<Clause>,
  action: Action,
  is_on: Bool = true,
}

pub fn Rule.fires(self, past: [Attempt], current: Purchase) -> Bool {
  claim result
    == (@is_on and @clauses.size > 0 and every clause in @clauses { clause.holds(past, current) })

  @is_on and not @clauses.is_empty() and @clauses.all(clause => clause.holds(past, current))
}

// A rule that fired got at least what it asked for.
pub spec fn is_obeyed(rules: [Rule], attempt: Attempt) -> Bool {
  every i in attempt.fired {
    i < rules.size
      and attempt.outcome != :approved
      and (rules[i].action == :review or attempt.outcome == :declined)
  }
}

// Every rule is tried, so that each gets the credit or the blame. A decline outranks a review.
pub fn decide(rules: [Rule], past: [Attempt], current: Purchase) -> Attempt {
  claim result.purchase == current
  claim every i in result.fired { i < rules.size }
  claim every i, rule in rules { result.fired.has(i) == rule.fires(past, current) }
  claim (result.outcome == :approved) == every rule in rules { not rule.fires(past, current) }
  claim (result.outcome == :declined)
    == any rule in rules { rule.action == :decline and rule.fires(past, current) }
  claim is_obeyed(rules, result)

  // Nobody is turned away by rules that only ask for a review, or are switched off.
  claim if rules.all(rule => rule.action == :review or not rule.is_on) {
    result.outcome != :declined
  }

  conclude(rules, rules.map(rule => rule.fires(past, current)), current)
}

// `is_firing` has an answer for each rule.
pub fn conclude(rules: [Rule], is_firing: [Bool], current: Purchase) -> Attempt {
  var attempt = Attempt { purchase: current, outcome: :approved }
  for i, rule in rules {
    if not is_firing[i] { continue }
    attempt.fired.push(i)
    if rule.action == :decline {
      attempt.outcome = :declined
    } else if attempt.outcome == :approved {
      attempt.outcome = :reviewed
    }
  }

  attempt
}
