// A slow, plain version of a whole backtest, from README.md. It calls none of scoring's functions.
import ../engine/plain
import ../engine/purchase { Attempt }
import ../engine/rule { Rule }
import ./balance { Estimates }
import ./breakdown { DayLoad }
import ./card { Card }
import ./credit { Credit }
import ./totals { Totals }

// The whole month is one flat list of these.
pub data Row { card: Size, step: Size, holder: Text, is_fraud: Bool, attempt: Attempt }

pub fn rows_of(rules: [Rule], cards: [Card]) -> List<Row> {
  var rows = List<Row>()
  for position, card in cards {
    var past = List<Attempt>()
    for step, labeled in card.history {
      attempt = plain.decide(rules, past, labeled.purchase)
      rows.push(Row {
        card: position,
        step,
        holder: card.holder,
        is_fraud: if labeled.truth is :told(story) {
          story.is_fraud
        } else {
          labeled.truth == :fraud
        },
        attempt,
      })

      past.push(attempt)
    }
  }

  rows
}

fn cards_in(rows: [Row]) -> List<Size> { Set.of(rows.map(it => it.card)).keys() }

fn cents_in(rows: [Row]) -> Int { rows.sum(it => it.attempt.purchase.cents) }

pub fn totals(rows: [Row]) -> Totals {
  (fraud, honest) = (rows.filter(it => it.is_fraud), rows.filter(it => not it.is_fraud))
  Totals {
    prevented: cents_in(fraud.filter(it => it.attempt.outcome == :declined)),
    flagged: cents_in(fraud.filter(it => it.attempt.outcome == :reviewed)),
    missed: cents_in(fraud.filter(it => it.attempt.outcome == :approved)),
    thefts: cards_in(fraud).size,
    caught: cards_in(fraud.filter(it => it.attempt.fired.size > 0)).size,
    customers_declined: cards_in(honest.filter(it => it.attempt.outcome == :declined)).size,
    reviews: rows.count(it => it.attempt.outcome == :reviewed),
  }
}

pub fn credit(rows: [Row], rules: [Rule], position: Size) -> Credit {
  hits = rows.filter(it => it.attempt.fired.has(position))
  declines = hits.filter(_ => rules[position].action == :decline)
  caught = cards_in(hits.filter(it => it.is_fraud))
  shared = cards_in(rows.filter(it => it.is_fraud and it.attempt.fired.any(i => i != position)))
  Credit {
    caught: caught.size,
    caught_alone: caught.filter(card => not shared.has(card)),
    prevented: cents_in(declines.filter(it => it.is_fraud)),
    customers_declined: cards_in(declines.filter(it => not it.is_fraud)).size,
    reviews: hits.count(it => it.attempt.outcome == :reviewed),
  }
}

pub fn days(rows: [Row], day_count: Size = 30) -> List<DayLoad> {
  reviews = rows.filter(it => it.attempt.outcome == :reviewed)
  List.filled_by(day_count, day => {
    today = reviews.filter(it => day * 86_400 <= it.attempt.purchase.at < (day + 1) * 86_400)
    DayLoad { fraud: today.count(it => it.is_fraud), honest: today.count(it => not it.is_fraud) }
  })
}

fn goes_first(one: Row, other: Row) -> Bool {
  (mine, theirs) = (one.attempt.purchase, other.attempt.purchase)
  if mine.at != theirs.at { return mine.at < theirs.at }
  if mine.cents != theirs.cents { return mine.cents > theirs.cents }
  (one.holder.lower_ascii(), one.holder[..]) < (other.holder.lower_ascii(), other.holder[..])
}

// Each day, the team takes one review at a time from that day's pile, which is in the cards' order.
pub fn checked(rows: [Row], capacity: Int) -> List<Row> {
  reviews = rows.filter(it => it.attempt.outcome == :reviewed)
  var done = List<Row>()
  for day in 0..92 {
    var pile = reviews.filter(it => day * 86_400 <= it.attempt.purchase.at < (day + 1) * 86_400)
    for _ in 0..min(capacity, pile.size) {
      var next = 0
      for i, row in pile {
        if goes_first(row, pile[next]) { next = i }
      }

      done.push(pile.remove(next))
    }
  }

  done
}

pub fn net(rows: [Row], estimates: Estimates) -> Int {
  Totals { prevented, customers_declined, .. } = totals(rows)
  Totals { flagged, reviews, .. } = totals(checked(rows, estimates.reviews_a_day))
  dollars = customers_declined * estimates.customer_dollars + reviews * estimates.review_dollars
  (100 * prevented + estimates.recovered_percent * flagged) / 100 - 100 * dollars
}
