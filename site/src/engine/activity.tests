import ./samples { buy, tried }
import ./shop { Shop }
import ./window { Period, Scope }

test "a declined purchase is an attempt, but isn't money spent" {
  past = [tried(1, 10, :approved), tried(2, 500, :declined), tried(3, 30, :reviewed)]
  expect attempts(Window {}, past, buy(4, 7)).size == 4
  expect declines(Window {}, past, buy(4, 7)) == 1
  expect spending(Window {}, past, buy(4, 7)) == Spending { count: 2, cents: 4000, largest: 3000 }
}

test "a period includes its first second, and nothing before it" {
  window = Window { period: :minutes_10 }
  past = [tried(0, 5, :approved), tried(0, 5, :declined)]
  expect attempts(window, past, buy(10, 5)).size == 3

  too_late = Purchase { ..buy(10, 5), at: 601 }
  expect attempts(window, past, too_late) == [too_late]
  expect declines(window, past, too_late) == 0
  expect spending(window, past, too_late) == Spending {}
}

test "a later purchase is left out, even if it's handed over as the past" {
  expect attempts(Window {}, [tried(11, 5, :approved)], buy(10, 5)) == [buy(10, 5)]
}

test "each period is as long as its label says" {
  for period in Period.all {
    (number, some(unit)) = period.label.cut(' ') else panic("a label has two words")
    seconds = if unit.starts_with("minute") {
      60
    } else if unit.starts_with("hour") {
      3600
    } else {
      86_400
    }

    expect number.to_int() == period.seconds / seconds and period.seconds % seconds == 0
  }
}

test "small purchases count each shop once, and $10 isn't under $10" {
  past = [
    tried(1, 2, :approved, :tune_box),
    tried(2, 3, :approved, :tune_box),
    tried(3, 1, :declined, :tip_jar),
    tried(4, 10, :approved, :crumb),
  ]
  expect shops(Window { under: 10 }, past, buy(5, 900, :volt)) == 2
  expect shops(Window { under: 10 }, past, buy(5, 9, :volt)) == 3
}

test "online isn't a country" {
  past = [tried(1, 5, :approved, :crumb), tried(2, 5, :approved, :tune_box)]
  expect countries(Window {}, past, buy(3, 5, :hatch)) == 1
  expect countries(Window {}, past, buy(3, 5, :ramen_kaze)) == 2
}

test "each scope keeps its own purchases" {
  past = [
    tried(1, 1, :approved, :crumb),
    tried(2, 2, :approved, :gift_now),
    tried(3, 4, :approved, :denki_town),
    tried(4, 8, :approved, :gadget_barn),
  ]
  totals = Scope.all.map(scope => spending(Window { scope }, past, buy(5, 99, :crumb)).cents / 100)
  expect totals == [15, 10, 5, 4, 1, 2, 12]
}

test "a shop is a name and a place, whatever it sells" {
  here = buy(1, 5, :crumb)
  others = [
    Purchase { ..here, category: :gift_cards },
    Purchase { ..here, shop: Shop { ..here.shop, place: :online } },
    Purchase { ..here, shop: Shop { ..here.shop, name: "CRUMB BAKERY" } },
  ]
  past = others.map(purchase => Attempt { purchase, outcome: :approved })
  expect shops(Window {}, past, here) == 3
  expect attempts(Window { scope: :same_shop }, past, here) == [others[0], here]
  expect attempts(Window { scope: :gift_cards }, past, here) == [others[0]]
}
