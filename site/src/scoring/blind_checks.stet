// Proves that whether a review is checked never depends on a true label, or on a later second.
import ../engine/purchase { Time }
import ../engine/rule { Rule }
import ./card { Card }
import ./case { backtest, decisions_are_blind }
import ./queue { Review, Turn, is_ahead, is_review_in, queue_of }

// Whatever `one` has bought up to `now`, `other` has too, in the same place in its history.
spec fn is_matched_until(now: Time, one: Card, other: Card) -> Bool {
  one.holder == other.holder and every i, it in one.history {
    it.purchase.at > now or (i < other.history.size and other.history[i].purchase == it.purchase)
  }
}

// Take two months with the same purchases up to some second. However those are labeled, and
// whatever follows them, their reviews get the same places, and so the same ones are checked.
pub proof fn checks_are_blind(rules: [Rule], one: [Card], other: [Card], now: Time) {
  require one.size == other.size
  require every i in 0..one.size {
    is_matched_until(now, one[i], other[i]) and is_matched_until(now, other[i], one[i])
  }

  claim if queue_of(backtest(rules, one)) returns first
      and queue_of(backtest(rules, other)) returns second {
    every mine in first {
      mine.review.at > now
        or any theirs in second { theirs.review == mine.review and theirs.ahead == mine.ahead }
    }
  }

  if backtest(rules, one) returns cases
      and backtest(rules, other) returns others
      and queue_of(cases) returns first
      and queue_of(others) returns second {
    // The decisions are blind, so both months have the same reviews up to now.
    prove every review: Review {
      review.at > now or is_review_in(cases, review) == is_review_in(others, review)
    } by {
      review_is_in_both(rules, one, other, now, review)
      review_is_in_both(rules, other, one, now, review)
    }

    // And only those can be ahead of one.
    prove every mine in first {
      mine.review.at > now
        or first.count(it => is_ahead(it.review, mine.review))
          == second.count(it => is_ahead(it.review, mine.review))
    } by {
      if mine.review.at <= now {
        no_more_are_ahead(first, second, mine.review)
        no_more_are_ahead(second, first, mine.review)
      }
    }
  }
}

proof fn review_is_in_both(rules: [Rule], one: [Card], other: [Card], now: Time, review: Review) {
  require one.size == other.size
    and every i in 0..one.size { is_matched_until(now, one[i], other[i]) }
  claim if backtest(rules, one) returns cases and backtest(rules, other) returns others {
    if review.at <= now and is_review_in(cases, review) { is_review_in(others, review) }
  }

  if backtest(rules, one) returns cases and review.at <= now and is_review_in(cases, review) {
    decisions_are_blind(rules, one[review.card], other[review.card], review.step + 1)
  }
}

proof fn no_more_are_ahead(first: [Turn], second: [Turn], review: Review) {
  require first.all_distinct(it => it.review)
  require every mine in first {
    mine.review.at > review.at or second.any(it => it.review == mine.review)
  }

  claim first.count(it => is_ahead(it.review, review))
    <= second.count(it => is_ahead(it.review, review))

  pigeonhole(
    first.filter(it => is_ahead(it.review, review)),
    it => it.review,
    second.filter(it => is_ahead(it.review, review)).map(it => it.review),
  )
}
