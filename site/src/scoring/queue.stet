// The order in which the team takes each day's reviews.
import ../engine/purchase { Price, Time }
import ../month/calendar { day_of, most_days }
import ./case { Case }
import ./totals { fraud_that_was }

// A purchase that was sent to review, as the team first sees it, with no label. `card` is a
// position in the list of cases, and `step` is one in that case's lines.
pub data Review { at: Time, cents: Price, holder: Text, sort_name: Text, card: Size, step: Size }

// `ahead` is how many of that day's reviews go first. It's the same whatever the capacity is.
pub data Turn { review: Review, ahead: Int, fraud_cents: Int } where ahead >= 0 and fraud_cents >= 0

pub fn Turn.is_checked(self, capacity: Int) -> Bool { @ahead < capacity }

pub spec fn is_review_in(cases: [Case], review: Review) -> Bool {
  review.card < cases.size
    and review.step < cases[review.card].lines.size
    and review.holder == cases[review.card].holder
    and review.sort_name == cases[review.card].sort_name
    and cases[review.card].lines[review.step].attempt.outcome == :reviewed
    and cases[review.card].lines[review.step].attempt.purchase.at == review.at
    and cases[review.card].lines[review.step].attempt.purchase.cents == review.cents
}

spec fn fraud_in(cases: [Case], review: Review) -> Int {
  if is_review_in(cases, review) and cases[review.card].lines[review.step].truth.is_fraud() {
    review.cents
  } else {
    0
  }
}

// A day runs from its midnight up to, but not including, the next.
spec fn is_on(day: Int, review: Review) -> Bool { day * 86_400 <= review.at < (day + 1) * 86_400 }

// Two cardholders who have the same name go in the order of their cards.
spec fn goes_first(one: Review, other: Review) -> Bool {
  if one.at != other.at { return one.at < other.at }
  if one.cents != other.cents { return one.cents > other.cents }
  if one.sort_name != other.sort_name { return one.sort_name < other.sort_name }
  if one.holder != other.holder { return one.holder < other.holder }
  if one.card != other.card { return one.card < other.card }
  one.step < other.step
}

pub spec fn is_ahead(one: Review, other: Review) -> Bool {
  one.at / 86_400 == other.at / 86_400 and goes_first(one, other)
}

fn reviews_in(cases: [Case]) -> List<Review> {
  claim result.all_distinct(it => it)
  claim every review: Review { result.has(review) == is_review_in(cases, review) }
  claim result.size == cases.sum(case => case.lines.count(it => it.attempt.outcome == :reviewed))
  claim result.sum(it => fraud_in(cases, it)) == cases.sum(case => fraud_that_was(:reviewed, case))

  var reviews = List<Review>()
  for card, case in cases {
    invariant reviews.all_distinct(it => it) and reviews.all(it => it.card < card)
    invariant reviews.sum(it => fraud_in(cases, it))
      == cases[..card].sum(it => fraud_that_was(:reviewed, it))

    for step, line in case.lines {
      invariant reviews.all_distinct(it => it)
      invariant reviews.all(it => it.card < card or (it.card == card and it.step < step))
      invariant reviews.sum(it => fraud_in(cases, it))
        == cases[..card].sum(it => fraud_that_was(:reviewed, it))
          + case.lines[..step]
            .filter(it => it.truth.is_fraud() and it.attempt.outcome == :reviewed)
            .sum(it => it.attempt.purchase.cents)

      if line.attempt.outcome != :reviewed { continue }
      purchase = line.attempt.purchase
      reviews.push(Review {
        at: purchase.at,
        cents: purchase.cents,
        holder: case.holder,
        sort_name: case.sort_name,
        card,
        step,
      })
    }
  }

  reviews
}

fn in_order(reviews: [Review]) -> List<Review> {
  proved require reviews.all_distinct(it => it)
  claim is_permutation(result, reviews)
  claim every j in 0..result.size {
    every i in 0..j { goes_first(result[i], result[j]) }
  }

  reviews.sorted_by(it => (it.at, -it.cents, it.sort_name[..], it.holder[..], it.card, it.step))
}

// In a list that's in order, those that are ahead of a review are the earlier ones on its day.
proof fn ahead_are_earlier(reviews: [Review], position: Size) {
  require position < reviews.size
  require every j in 0..reviews.size {
    every i in 0..j { goes_first(reviews[i], reviews[j]) }
  }

  claim reviews.count(it => is_ahead(it, reviews[position]))
    == reviews[..position].count(it => is_on(reviews[position].at / 86_400, it))

  review = reviews[position]
  prove reviews[position..].count(it => is_ahead(it, review)) == 0
}

// The labels are only looked at once the order is settled.
pub fn queue_of(cases: [Case]) -> List<Turn> {
  // Each purchase that was sent to review has one turn, and nothing else has any.
  claim result.all_distinct(turn => turn.review)
  claim every review: Review {
    result.any(turn => turn.review == review) == is_review_in(cases, review)
  }

  claim every turn in result { turn.fraud_cents == fraud_in(cases, turn.review) }
  claim result.size == cases.sum(case => case.lines.count(it => it.attempt.outcome == :reviewed))
  claim result.sum(turn => turn.fraud_cents) == cases.sum(case => fraud_that_was(:reviewed, case))

  claim every turn in result {
    turn.ahead == result.count(other => is_ahead(other.review, turn.review))
  }

  // No day has more checked than the team's capacity, or leaves one while there's room for it.
  claim every day in 0..92 {
    every capacity: Size {
      result.count(turn => is_on(day, turn.review) and turn.is_checked(capacity))
        == min(capacity, result.count(turn => is_on(day, turn.review)))
    }
  }

  reviews = in_order(reviews_in(cases))
  var queue = List<Turn>(), waiting = List.filled(most_days, 0)
  for position, review in reviews {
    invariant queue.map(turn => turn.review) == reviews[..position]
    invariant every turn in queue { turn.fraud_cents == fraud_in(cases, turn.review) }
    invariant queue.sum(turn => turn.fraud_cents)
      == reviews[..position].sum(it => fraud_in(cases, it))
    invariant every turn in queue { turn.ahead == reviews.count(it => is_ahead(it, turn.review)) }
    invariant every day in 0..92 {
      waiting[day] == reviews[..position].count(it => is_on(day, it))
    }

    invariant every day in 0..92 { waiting[day] == queue.count(turn => is_on(day, turn.review)) }
    invariant every day in 0..92 {
      every capacity: Size {
        queue.count(turn => is_on(day, turn.review) and turn.is_checked(capacity))
          == min(capacity, waiting[day])
      }
    }

    proof ahead_are_earlier(reviews, position)
    is_fraud = cases[review.card].lines[review.step].truth.is_fraud()
    edit ahead = waiting[day_of(review.at)]
    queue.push(Turn { review, ahead, fraud_cents: if is_fraud { review.cents } else { 0 } })
    ahead += 1
  }

  queue
}
