import ../engine/amount_limit { limit_rule }
import ../month/shops { SampleShop }
import ./card { Card, Labeled }
import ./case { backtest }

// Each purchase is a time and a number of dollars.
fn card_of(holder: Str, purchases: [(Int, Int)]) -> Card {
  Card(holder, purchases.map(((at, dollars)) => Labeled {
    purchase: SampleShop.crumb.sell(at, dollars * 100),
    truth: :told(:everyday),
  }))
}

// Each checked review, as its cardholder and the purchase's number.
fn checked(cards: [Card], capacity: Int) -> List<Text> {
  queue_of(backtest([limit_rule(1, :review)], cards))
    .filter(turn => turn.is_checked(capacity))
    .map(turn => "{turn.review.holder} {turn.review.step + 1}")
}

test "time comes first, then the larger amount, then the name, then the card's own order" {
  cards = [
    card_of("Zoe", [(9, 1), (10, 5), (10, 7)]),
    card_of("Ann", [(10, 5), (10, 5), (11, 900)]),
    card_of("Ben", [(10, 5)]),
  ]

  order: List<Text> = ["Zoe 1", "Zoe 3", "Ann 1", "Ann 2", "Ben 1", "Zoe 2", "Ann 3"]
  for capacity in 0..=7 { expect checked(cards, capacity) == order[..capacity] }
}

test "names go alphabetically, whatever their capitals and accents and the cards' order" {
  names: List<Text> = ["Adam", "adam", "Bea", "Émile", "eve", "Zoe"]
  cards = each(names, names.reversed()).map(name => card_of(name, [(10, 5)]))
  expect checked(cards, 6) == names.map(name => "{name} 1")
}

test "neither unchecked reviews nor spare capacity last past midnight" {
  busy_day = [(0, 1), (1, 1), (86_399, 1)]
  quiet_day = [(86_400, 1)]
  last_day = [(29 * 86_400, 1), (29 * 86_400 + 1, 1), (30 * 86_400 - 1, 1)]
  expect checked([card_of("Ann", busy_day[..] + quiet_day + last_day)], 2)
    == ["Ann 1", "Ann 2", "Ann 4", "Ann 5", "Ann 6"]
}
