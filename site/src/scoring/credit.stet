// What each rule did. A rule is known here by its position in the list that was replayed.
import ../engine/rule { Rule }
import ./case { Case }

pub fn is_caught_by(case: Case, rule: Size) -> Bool {
  claim result == any line in case.lines { line.story.is_fraud and line.attempt.fired.has(rule) }

  // A rule gets no credit on a card that was never robbed, however often it fired there.
  claim if not case.is_theft() { not result }

  case.lines.any(line => line.story.is_fraud and line.attempt.fired.has(rule))
}

// The positions of the cases that this rule caught, and no other did.
pub fn caught_only_by(cases: [Case], rule: Size) -> List<Size> {
  claim every card in result { card < cases.size }
  claim every i in 1..result.size { result[i - 1] < result[i] }
  claim every card, case in cases {
    result.has(card)
      == (is_caught_by(case, rule)
        and every other: Size { other == rule or not is_caught_by(case, other) })
  }

  var cards = List<Size>()
  for card, case in cases {
    is_shared =
      case.lines.any(line => line.story.is_fraud and line.attempt.fired.any(other => other != rule))
    if is_caught_by(case, rule) and not is_shared { cards.push(card) }
  }

  cards
}

// Rules overlap, so these figures don't add up to the totals.
pub data Credit {
  caught: Int = 0,
  caught_alone: List<Size>,
  prevented: Int = 0,
  customers_declined: Int = 0,
  reviews: Int = 0,
}

// A rule answers for a purchase if it fired and got its way. So a review rule gets neither the
// credit nor the blame for one that another rule declined.
pub fn Credit.of(cases: [Case], position: Size, rule: Rule) -> Credit {
  var credit = Credit { caught_alone: caught_only_by(cases, position) }
  for case in cases {
    hits = case.lines.filter(line => line.attempt.fired.has(position))
    credit.caught += Int(is_caught_by(case, position))
    match rule.action {
      :review => credit.reviews += hits.count(line => line.attempt.outcome == :reviewed)
      :decline => {
        credit.prevented += hits
          .filter(line => line.story.is_fraud)
          .sum(line => line.attempt.purchase.cents)
        credit.customers_declined += Int(hits.any(line => line.is_wrongly_declined()))
      }
    }
  }

  credit
}
