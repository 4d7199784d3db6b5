// Counts and totals of a card's recent activity. In each, `past` is the card's earlier attempts,
// and `current` is the purchase that's being decided.
import ./purchase { Attempt, Price, Purchase }
import ./shop { Place, Shop }
import ./window { Window }

// Everything that was tried in the window, whatever came of it. The current purchase is an attempt
// too.
pub fn attempts(window: Window, past: [Attempt], current: Purchase) -> List<Purchase> {
  claim result.size
    == past.count(it => window.includes(it.purchase, current))
      + Int(window.includes(current, current))

  spec earlier = past.filter(it => window.includes(it.purchase, current)).map(it => it.purchase)
  claim if window.includes(current, current) {
    result == earlier + [current]
  } else {
    result == earlier
  }

  var tried = List<Purchase>()
  for attempt in past {
    if window.includes(attempt.purchase, current) { tried.push(attempt.purchase) }
  }

  if window.includes(current, current) { tried.push(current) }
  tried
}

pub fn shops(window: Window, past: [Attempt], current: Purchase) -> Int {
  spec tried = attempts(window, past, current)
  claim result == Shop.all.count(shop => tried.any(it => it.shop == shop))
  claim result <= tried.size

  visited = Set.of(attempts(window, past, current).map(it => it.shop))
  proof size_is_a_count(visited, Shop.all, shop => tried.any(it => it.shop == shop))
  visited.size
}

// An online purchase says nothing about where the card is, so it has no country.
pub fn countries(window: Window, past: [Attempt], current: Purchase) -> Int {
  spec tried = attempts(window, past, current)
  claim result
    == Place.all.count(place => place != :online and tried.any(it => it.shop.place == place))

  places = attempts(window, past, current).map(it => it.shop.place)
  visited = Set.of(places.filter(place => place != :online))
  proof size_is_a_count(
    visited,
    Place.all,
    place => place != :online and tried.any(it => it.shop.place == place),
  )
  visited.size
}

// A set of just the chosen values is as large as the number that are chosen.
proof fn size_is_a_count<T: Key + Copy>(found: Set<T>, all: [T], is_chosen: fn(T) -> Bool) {
  require all.all_distinct(it => it)
  require every it: T { all.has(it) and found.has(it) == is_chosen(it) }
  claim found.size == all.count(is_chosen)

  // Neither has more values than the other.
  (keys, chosen) = (found.items().map(it => it.key), all.filter(is_chosen))
  prove chosen.all_distinct(it => it)
  prove every it in chosen { found.has(it) }
  prove every it: T {
    if found.has(it) { keys.has(it) }
  }

  pigeonhole(chosen, it => it, keys)
  pigeonhole(found.items(), it => it.key, chosen)
}

pub fn declines(window: Window, past: [Attempt], current: Purchase) -> Int {
  past.count(it => it.outcome == :declined and window.includes(it.purchase, current))
}

pub data Spending { count: Int = 0, cents: Int = 0, largest: Int = 0 }

// The money that has really left the card. The current purchase isn't spent yet.
pub fn spending(window: Window, past: [Attempt], current: Purchase) -> Spending {
  spec paid = past.filter(it => it.outcome != :declined and window.includes(it.purchase, current))
  claim result.count == paid.size
  claim result.cents == paid.sum(it => it.purchase.cents)
  claim every attempt in paid { attempt.purchase.cents <= result.largest }
  claim result.largest == 0 or any attempt in paid { attempt.purchase.cents == result.largest }

  // However much a thief has tried, a card on which it was all declined has spent nothing.
  claim if past.all(it => it.outcome == :declined) { result == Spending {} }

  var spent = Spending {}
  for attempt in past {
    if attempt.outcome == :declined or not window.includes(attempt.purchase, current) { continue }
    spent.count += 1
    spent.cents += attempt.purchase.cents
    spent.largest = max(spent.largest, attempt.purchase.cents)
  }

  spent
}
