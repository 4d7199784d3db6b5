// Turns a file's rows into cards to replay.
import time { Date, DayNumber }
import ../engine/purchase { Purchase }
import ../month/calendar { Calendar, DayCount }
import ../scoring/card { Card, Labeled }
import ./refusal { Refusal, most_on_a_card }
import ./row { Row }

pub data Batch { cards: List<Card>, calendar: Calendar }

pub fn Batch.of(rows: [Row]) -> Batch {
  calendar = calendar_of(rows)
  cards = cards_of(rows, calendar.first.day_number())
  if cards.first_where(card => card.history.size > most_on_a_card) is some(card) {
    fail Refusal.too_many_on_a_card(holder: card.holder, count: card.history.size)
  }

  Batch { cards, calendar }
}

fn calendar_of(rows: [Row]) -> Calendar {
  days = rows.map(row => row.day)
  (some(first), some(last)) = (days.min(), days.max()) else fail Refusal.no_purchases
  count = last - first + 1
  Calendar {
    first: Date.from_day_number(first),
    days: DayCount.of(count) else fail Refusal.too_many_days(count),
  }
}

fn cards_of(rows: [Row], first_day: DayNumber) -> List<Card> {
  var histories = Map<Text, List<Labeled>>()
  for row in rows {
    histories.get_or_insert(row.holder, []).push(labeled(row, first_day))
  }

  histories.map((holder, history) => Card(holder, history))
}

fn labeled(row: Row, first_day: DayNumber) -> Labeled {
  at = (row.day - first_day) * 86_400 + row.second
  Labeled {
    purchase: Purchase { at, cents: row.cents, shop: row.shop, category: row.category },
    story: if row.is_fraud { :fraud } else { :honest },
  }
}
