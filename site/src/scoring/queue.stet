// The order in which the team takes each day's reviews, and how far it gets.
import ../engine/purchase { Price, Time }
import ../month/calendar { day_of, days_in_month }
import ./case { Case }

// A purchase that was sent to review, as the team first sees it, with no label. `card` is a
// position in the list of cases, and `step` is one in that case's lines.
pub data Review { at: Time, cents: Price, holder: Text, card: Size, step: Size }

// `ahead` is how many of that day's reviews go first. It's the same whatever the capacity is.
pub data Turn { review: Review, ahead: Int, fraud_cents: Int } where ahead >= 0 and fraud_cents >= 0

pub fn Turn.is_checked(self, capacity: Int) -> Bool { @ahead < capacity }

fn reviews_in(cases: [Case]) -> List<Review> {
  var reviews = List<Review>()
  for card, case in cases {
    for step, line in case.lines {
      if line.attempt.outcome != :reviewed { continue }
      purchase = line.attempt.purchase
      reviews.push(Review {
        at: purchase.at,
        cents: purchase.cents,
        holder: case.holder,
        card,
        step,
      })
    }
  }

  reviews
}

// The labels are only looked at once the order is settled.
pub fn queue_of(cases: [Case]) -> List<Turn> {
  reviews = reviews_in(cases).sorted_by(it => (it.at, -it.cents, it.holder[..], it.card, it.step))
  var queue = List<Turn>(), waiting = List.filled(days_in_month, 0)
  for review in reviews {
    is_fraud = cases[review.card].lines[review.step].story.is_fraud
    edit ahead = waiting[day_of(review.at)]
    queue.push(Turn { review, ahead, fraud_cents: if is_fraud { review.cents } else { 0 } })
    ahead += 1
  }

  queue
}

// Some reviews, and the fraud that's in them.
pub data Pile { reviews: Int = 0, fraud_cents: Int = 0 }

pub data Workload { checked: Pile = Pile {}, unchecked: Pile = Pile {} }

pub fn Workload.of(queue: [Turn], capacity: Int) -> Workload {
  var work = Workload {}
  for turn in queue {
    edit pile = if turn.is_checked(capacity) { work.checked } else { work.unchecked }
    pile.reviews += 1
    pile.fraud_cents += turn.fraud_cents
  }

  work
}
