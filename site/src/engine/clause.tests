import ./samples { buy, tried }

test "each measure reads its own figure from one history" {
  past = [
    tried(1, 10, :approved, :crumb),
    tried(2, 20, :reviewed, :crumb),
    tried(3, 900, :declined, :denki_town),
    tried(4, 60, :approved, :hatch),
  ]
  readings =
    Measure.all.map(measure => Clause { measure, threshold: 1 }.reading(past, buy(5, 150, :volt)))
  expect readings == [15_000, 5, 4, 2, 1, 9_000, 24_000, 500, 250].map(it => Reading.saw(it))
}

test "a reading on the threshold is at least it, and isn't under it" {
  clause = Clause { measure: :amount, threshold: 200 }
  just_below = Purchase { ..buy(0, 200), cents: 19_999 }
  expect clause.holds([], buy(0, 200)) and not clause.holds([], just_below)

  opposite = Clause { ..clause, comparison: :under }
  expect opposite.holds([], just_below) and not opposite.holds([], buy(0, 200))
}

test "an amount outside the scope meets neither comparison" {
  comparison = each(Comparison.at_least, Comparison.under)
  clause = Clause { measure: :amount, window: Window { scope: :online }, comparison, threshold: 50 }
  expect not clause.holds([], buy(0, each(10, 90), :crumb))
}

test "declined purchases give a card no usual size" {
  clause = Clause { measure: :versus_average, threshold: 200 }
  first_two = [tried(1, 10, :approved), tried(2, 10, :approved)]
  expect not clause.holds(first_two + [tried(3, 10, :declined)], buy(4, 500))
  expect clause.holds(first_two + [tried(3, 10, :approved)], buy(4, 500))
}

test "a burst is remembered for just as long as the clause says" {
  burst = Clause { measure: :attempts, window: Window { period: :minutes_5 }, threshold: 3 }
  past = [tried(0, 1, :approved), tried(1, 1, :declined), tried(2, 1, :approved)]
  expect not burst.holds(past, buy(62, 500))

  remembered = Clause { ..burst, memory: :hour }
  expect remembered.remembered(past, buy(62, 500)) == 2
  expect remembered.holds(past, buy(62, 500))
  expect not remembered.holds(past, buy(63, 500))

  // Being remembered doesn't start the hour again.
  expect not remembered.holds(past + [tried(60, 5, :approved)], buy(63, 500))
}

test "a memory includes its last second, and nothing after it" {
  clause = Clause { measure: :amount, threshold: 100, memory: :minutes_2 }
  past = [tried(0, 100, :approved)]
  expect clause.holds(past, Purchase { ..buy(2, 5), at: 120 })
  expect not clause.holds(past, Purchase { ..buy(2, 5), at: 121 })
}

test "a clause that a declined purchase met stays true, though nothing was spent" {
  clause = Clause { measure: :spent_plus_this, threshold: 100, memory: :hour }
  past = [tried(0, 500, :declined)]
  expect clause.reading(past, buy(1, 5)) == :saw(500) and clause.holds(past, buy(1, 5))
  expect not Clause { ..clause, measure: :spent }.holds(past, buy(1, 5))
}

test "a clause that was met at this shop stays true at another" {
  window = Window { scope: :same_shop }
  clause = Clause { measure: :attempts, window, threshold: 2, memory: :hour }
  first = tried(0, 5, :approved, :crumb)
  expect clause.holds([first, tried(1, 5, :approved, :crumb)], buy(2, 5, :volt))
  expect not clause.holds([first, tried(1, 5, :approved, :hatch)], buy(2, 5, :volt))
}
