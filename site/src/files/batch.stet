// Turns a file's rows into cards to replay.
import time { Date, DayNumber }
import ../engine/purchase { Purchase }
import ../month/calendar { Calendar, DayCount }
import ../scoring/card { Card, Labeled }
import ./refusal { Refusal, most_on_a_card }
import ./row { Row }

pub data Batch { cards: List<Card>, calendar: Calendar }

pub fn Batch.of(rows: [Row]) -> Batch {
  // Each row becomes exactly one purchase, on the one card that has its name.
  claim if succeeds {
    result.cards.sum(card => card.history.size) == rows.size
      and result.cards.all_distinct(card => card.holder)
      and every row in rows { result.cards.any(card => card.holder == row.holder) }
  }

  claim if succeeds {
    every card in result.cards {
      is_permutation(
        card.history,
        history_of(card.holder, rows, result.calendar.first.day_number()),
      )
    }
  }

  // No card is made up.
  claim if succeeds {
    every card in result.cards { rows.any(row => row.holder == card.holder) }
  }

  // It's refused exactly when it has no purchases, too many days or too many on one card.
  claim fails
    == (rows.is_empty() or any one in rows {
      rows.any(other => other.day - one.day >= 92)
        or rows.count(other => other.holder == one.holder) > 1_000
    })

  calendar = calendar_of(rows)
  cards = cards_of(rows, calendar.first.day_number())
  if cards.first_where(card => card.history.size > most_on_a_card) is some(card) {
    fail Refusal.too_many_on_a_card(holder: card.holder, count: card.history.size)
  }

  Batch { cards, calendar }
}

spec fn history_of(holder: Text, rows: [Row], first_day: DayNumber) -> [Labeled] {
  rows.filter(row => row.holder == holder).map(row => labeled(row, first_day))
}

fn calendar_of(rows: [Row]) -> Calendar {
  // The days run from the earliest date to the latest.
  claim if succeeds {
    first = result.first.day_number()
    rows.all(row => first <= row.day < first + result.days)
      and rows.any(row => row.day == first)
      and rows.any(row => row.day == first + result.days - 1)
  }

  days = rows.map(row => row.day)
  (some(first), some(last)) = (days.min(), days.max()) else fail Refusal.no_purchases
  count = last - first + 1
  Calendar {
    first: Date.from_day_number(first),
    days: DayCount.of(count) else fail Refusal.too_many_days(count),
  }
}

fn cards_of(rows: [Row], first_day: DayNumber) -> List<Card> {
  claim result.sum(card => card.history.size) == rows.size
  claim result.all_distinct(card => card.holder)
  claim every row in rows { result.any(card => card.holder == row.holder) }
  claim every card in result { rows.any(row => row.holder == card.holder) }
  claim every card in result {
    is_permutation(card.history, history_of(card.holder, rows, first_day))
  }

  histories = histories_of(rows, first_day)
  var cards = List<Card>()
  for holder, history in histories {
    invariant every card in cards { histories.has(card.holder) and not _rest.has(card.holder) }

    cards.push(Card(holder, history))
  }

  cards
}

fn histories_of(rows: [Row], first_day: DayNumber) -> Map<Text, List<Labeled>> {
  claim result.values().sum(it => it.size) == rows.size
  claim every holder: Text { result.has(holder) == rows.any(it => it.holder == holder) }
  claim every holder, history in result { history == history_of(holder, rows, first_day) }

  var histories = Map<Text, List<Labeled>>()
  for done, row in rows {
    invariant histories.values().sum(it => it.size) == done
    invariant every holder: Text {
      histories.has(holder) == rows[..done].any(it => it.holder == holder)
    }

    invariant every holder, history in histories {
      history == history_of(holder, rows[..done], first_day)
    }

    histories.get_or_insert(row.holder, []).push(labeled(row, first_day))
  }

  histories
}

fn labeled(row: Row, first_day: DayNumber) -> Labeled {
  at = (row.day - first_day) * 86_400 + row.second
  Labeled {
    purchase: Purchase { at, cents: row.cents, shop: row.shop, category: row.category },
    truth: if row.is_fraud { :fraud } else { :honest },
  }
}
