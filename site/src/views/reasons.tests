// Compares what the replay says beside a clause with a plain reading of the clause's sentence.
import ../engine/clause { Comparison, Measure }
import ../engine/plain
import ../engine/purchase { Outcome }
import ../engine/window { Period, Scope, Window }
import ../month/shops { SampleShop }

// These are small, so that purchases often fall on the edge of a period or of "Each under".
type Minutes = Int where 0 <= it <= 6
type Amount = Int where 1 <= it <= 4

data Step { gap: Minutes, dollars: Amount, is_cent_less: Bool, shop: SampleShop, outcome: Outcome }
type Steps = List<Step> where it.size <= 10

fn history_of(steps: [Step]) -> List<Attempt> {
  var history = List<Attempt>(), at = 0
  for step in steps {
    at += step.gap * 60
    purchase = step.shop.sell(at, step.dollars * 100 - Int(step.is_cent_less))
    history.push(Attempt { purchase, outcome: step.outcome })
  }

  history
}

fn plain_words(clause: Clause, past: [Attempt], current: Purchase) -> Text {
  match plain.reading(clause, past, current) {
    :saw(figure) => match clause.measure {
      :amount | :spent | :spent_plus_this => "saw {exact_dollars(figure)}"
      :attempts | :shops | :countries | :declines => "saw {figure}"
      :versus_average | :versus_largest => "saw {figure}%"
    }
    :not_made(scope) => "not {scope.label}"
    :not_under(limit) => "not under ${limit}"
    :too_little_history => "needs 3 to compare with"
  }
}

fn plain_finding(clause: Clause, past: [Attempt], current: Purchase) -> Text {
  if plain.last_met(clause, past, current) is some(i) and i < past.size {
    then = past[i].purchase
    words = "{plain_words(clause, past[..i], then)}, {(current.at - then.at) / 60}m 00s ago"
    return match (clause.measure, past[i].outcome) {
      (:spent_plus_this, :declined) => "{words}, on a declined attempt"
      else => words
    }
  }

  plain_words(clause, past, current)
}

fn expect_plain_findings(clause: Clause, history: [Attempt]) {
  for i, attempt in history {
    (past, current) = (history[..i], attempt.purchase)
    expect finding(clause, past, current) == plain_finding(clause, past, current)
    expect clause.holds(past, current) == (plain.last_met(clause, past, current) is not none)
  }
}

test "every measure, under every filter, reports just what its sentence takes in" (
  steps: Steps,
  under: Amount?,
) {
  history = history_of(steps)
  for measure in Measure.all {
    for scope in Scope.all {
      window = Window { period: :minutes_10, scope, under }
      expect_plain_findings(Clause { measure, window, threshold: 1 }, history)
    }
  }
}

test "a clause that stays true reports what it last saw, and how long ago" (
  steps: Steps,
  under: Amount?,
  comparison: Comparison,
  level: Amount,
) {
  history = history_of(steps)
  for measure in Measure.all {
    threshold = if measure.unit == :percent { level * 50 } else { level }
    for scope in Scope.all {
      window = Window { period: :minutes_10, scope, under }

      // One memory is shorter than the window, and one is longer.
      for memory in [Period.minutes_5, :minutes_15] {
        expect_plain_findings(Clause { measure, window, comparison, threshold, memory }, history)
      }
    }
  }
}

test "a remembered figure of money spent is never more than went through, unless it says why" (
  steps: Steps,
  comparison: Comparison,
  threshold: Amount,
) {
  history = history_of(steps)
  for measure in [Measure.spent, :spent_plus_this] {
    clause = Clause { measure, comparison, threshold, memory: :hour }
    for i, attempt in history {
      words = finding(clause, history[..i], attempt.purchase)
      if not words.ends_with(" ago") { continue }
      cents = words.cut(',').0.replace("saw $", "").replace(".", "").to_int()
        else panic("no figure in {words}")
      expect cents
        <= history[..i].filter(it => it.outcome != :declined).sum(it => it.purchase.cents)
    }
  }
}
