// Replays one card's purchases in order. This is the only place where a past is put together.
import ./purchase { Attempt, Purchase }
import ./rule { Rule, decide, is_decided, is_obeyed }
import ./track { Track }

fn tracks_for(rules: [Rule]) -> List<Track> {
  clauses = rules.filter(rule => rule.is_on).flat_map(rule => rule.clauses)
  clauses.filter(clause => clause.memory is not none).map(clause => Track { clause })
}

pub fn replay(rules: [Rule], purchases: [Purchase]) -> List<Attempt> {
  claim result.size == purchases.size
  claim every i in 0..purchases.size { is_decided(rules, result[..i], result[i]) }
  claim every i, attempt in result { attempt.purchase == purchases[i] }
  claim every attempt in result { is_obeyed(rules, attempt) }

  var past = List<Attempt>(), tracks = tracks_for(rules)
  for purchase in purchases {
    invariant every i in 0..past.size { is_decided(rules, past[..i], past[i]) }
    invariant every it in tracks {
      it.was_met.size == past.size and every i in 0..past.size {
        it.was_met[i] == it.clause.is_met(past[..i], past[i].purchase)
      }
    }

    for edit it in tracks { it.was_met.push(it.clause.is_met(past, purchase)) }

    past.push(decide(rules, past, purchase, tracks))
  }

  past
}

// If two months begin with the same purchases, those get the same decisions, whatever comes next.
pub proof fn later_purchases_change_nothing(
  rules: [Rule],
  one: [Purchase],
  other: [Purchase],
  shared: Size,
) {
  require shared <= one.size and shared <= other.size and one[..shared] == other[..shared]
  claim if replay(rules, one) returns first and replay(rules, other) returns second {
    every i in 0..shared { first[i] == second[i] }
  }

  if shared > 0 {
    later_purchases_change_nothing(rules, one, other, shared - 1)
  }
}
