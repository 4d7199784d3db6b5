// A rule is some clauses, and what to do with a purchase when they all hold.
import ./clause { Clause, should_hold }
import ./purchase { Attempt, Purchase }
import ./track { Track, holds_by_tracks, is_up_to_date }

pub table Action | label: Str {
  review         | "Review"
  decline        | "Decline"
}

pub data Rule {
  key id: Int = 0,
  name: Text = "",
  clauses: List<Clause>,
  action: Action,
  is_on: Bool = true,
}

spec fn should_fire(rule: Rule, past: [Attempt], current: Purchase) -> Bool {
  rule.is_on
    and rule.clauses.size > 0
    and every clause in rule.clauses { should_hold(clause, past, current) }
}

// Tracks only save time, so a proof about one purchase can leave them out.
pub fn Rule.fires(self, past: [Attempt], current: Purchase, tracks: [Track] = []) -> Bool {
  proved require every track in tracks { is_up_to_date(track, past, current) }
  claim result == should_fire(self, past, current)

  // With no tracks, a rule that fired has measured each clause without a panic. The proof of
  // three_small_then_big_spares_others needs that, before it can use Clause.remembered's claim.
  claim if result and tracks.is_empty() {
    every clause in @clauses { clause.holds(past, current) returns _ }
  }

  @is_on
    and not @clauses.is_empty()
    and @clauses.all(clause => holds_by_tracks(clause, tracks, past, current))
}

// A rule that fired got at least what it asked for.
pub spec fn is_obeyed(rules: [Rule], attempt: Attempt) -> Bool {
  every i in attempt.fired {
    i < rules.size
      and attempt.outcome != :approved
      and (rules[i].action == :review or attempt.outcome == :declined)
  }
}

// Every rule is tried, so that each gets the credit or the blame. A decline outranks a review.
pub spec fn is_decided(rules: [Rule], past: [Attempt], attempt: Attempt) -> Bool {
  current = attempt.purchase
  attempt.fired == range_list(0, rules.size).filter(i => should_fire(rules[i], past, current))
    and (attempt.outcome == :approved)
      == (every rule in rules { not should_fire(rule, past, current) })
    and (attempt.outcome == :declined)
      == (any rule in rules { rule.action == :decline and should_fire(rule, past, current) })
}

pub fn decide(rules: [Rule], past: [Attempt], current: Purchase, tracks: [Track]) -> Attempt {
  proved require every track in tracks { is_up_to_date(track, past, current) }
  claim result.purchase == current
  claim is_decided(rules, past, result)
  claim is_obeyed(rules, result)

  // Nobody is turned away by rules that only ask for a review, or are switched off.
  claim if rules.all(rule => rule.action == :review or not rule.is_on) {
    result.outcome != :declined
  }

  var attempt = Attempt { purchase: current, outcome: :approved }
  for i, rule in rules {
    invariant attempt.fired == range_list(0, i).filter(j => should_fire(rules[j], past, current))
    invariant (attempt.outcome == :approved)
      == (every it in rules[..i] { not should_fire(it, past, current) })
    invariant (attempt.outcome == :declined)
      == (any it in rules[..i] { it.action == :decline and should_fire(it, past, current) })

    if not rule.fires(past, current, tracks) { continue }
    attempt.fired.push(i)
    if rule.action == :decline {
      attempt.outcome = :declined
    } else if attempt.outcome == :approved {
      attempt.outcome = :reviewed
    }
  }

  attempt
}
