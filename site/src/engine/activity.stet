// Counts and totals of a card's recent activity. In each, `past` is the card's earlier attempts,
// and `current` is the purchase that's being decided.
import ./purchase { Attempt, Price, Purchase }
import ./window { Window }

// Everything that was tried in the window, whatever came of it. The current purchase is an attempt
// too.
pub fn attempts(window: Window, past: [Attempt], current: Purchase) -> List<Purchase> {
  spec earlier = past.filter(it => window.includes(it.purchase, current)).map(it => it.purchase)
  claim if window.includes(current, current) {
    result == earlier + [current]
  } else {
    result == earlier
  }

  var tried = List<Purchase>()
  for attempt in past {
    if window.includes(attempt.purchase, current) { tried.push(attempt.purchase) }
  }

  if window.includes(current, current) { tried.push(current) }
  tried
}

// Each value once, where it first appears.
pub spec fn different<T: Key + Copy>(values: [T]) -> [T] {
  claim result.all_distinct(it => it) and result.size <= values.size
  claim every it: T { result.has(it) == values.has(it) }

  last = values.last() else return []
  earlier = different(values[..values.size - 1])
  if earlier.has(last) { earlier } else { earlier + [last] }
}

fn count_different<T: Key + Copy>(values: [T]) -> Int {
  claim result == different(values).size

  var seen = Set<T>()
  for done, value in values {
    invariant every it: T { seen.has(it) == values[..done].has(it) }
    invariant seen.size == different(values[..done]).size

    seen.add(value)
  }

  seen.size
}

pub fn shops(window: Window, past: [Attempt], current: Purchase) -> Int {
  spec tried = attempts(window, past, current)
  claim result == different(tried.map(it => it.shop)).size
  claim result <= tried.size

  count_different(attempts(window, past, current).map(it => it.shop))
}

// An online purchase says nothing about where the card is, so it has no country.
pub fn countries(window: Window, past: [Attempt], current: Purchase) -> Int {
  spec tried = attempts(window, past, current)
  claim result == different(tried.map(it => it.shop.place).filter(place => place != :online)).size

  places = attempts(window, past, current).map(it => it.shop.place)
  count_different(places.filter(place => place != :online))
}

pub fn declines(window: Window, past: [Attempt], current: Purchase) -> Int {
  past.count(it => it.outcome == :declined and window.includes(it.purchase, current))
}

pub data Spending { count: Int = 0, cents: Int = 0, largest: Int = 0 }

// The money that has really left the card. The current purchase isn't spent yet.
pub fn spending(window: Window, past: [Attempt], current: Purchase) -> Spending {
  spec paid = past.filter(it => it.outcome != :declined and window.includes(it.purchase, current))
  claim result.count == paid.size
  claim result.cents == paid.sum(it => it.purchase.cents)
  claim every attempt in paid { attempt.purchase.cents <= result.largest }
  claim result.largest == 0 or any attempt in paid { attempt.purchase.cents == result.largest }

  // However much a thief has tried, a card on which it was all declined has spent nothing.
  claim if past.all(it => it.outcome == :declined) { result == Spending {} }

  var spent = Spending {}
  for attempt in past {
    if attempt.outcome == :declined or not window.includes(attempt.purchase, current) { continue }
    spent.count += 1
    spent.cents += attempt.purchase.cents
    spent.largest = max(spent.largest, attempt.purchase.cents)
  }

  spent
}
