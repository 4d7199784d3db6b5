// Ready-made rules. They're plausible first guesses, and each leaves room to do better.
import ../engine/activity
import ../engine/clause { Clause }
import ../engine/purchase { Attempt, Purchase }
import ../engine/rule { Rule }
import ../engine/window { Window }

pub const starting_rules: List<Rule> = [
  Rule {
    name: "Three small, then big",
    clauses: [
      Clause {
        measure: :shops,
        window: Window { period: :minutes_10, under: 10 },
        threshold: 3,
        memory: :hour,
      },
      Clause { measure: :amount, threshold: 150 },
    ],
    action: :decline,
  },
  Rule {
    name: "Spending spree",
    clauses: [
      Clause { measure: :spent_plus_this, threshold: 600 },
      Clause { measure: :attempts, threshold: 3 },
    ],
    action: :decline,
  },
  Rule {
    name: "Out of character",
    clauses: [
      Clause { measure: :versus_average, window: Window { period: :days_30 }, threshold: 1_000 },
    ],
    action: :review,
  },
]

pub const blank_rule = Rule {
  name: "New rule",
  clauses: [Clause { measure: :amount, threshold: 500 }],
  action: :review,
}

pub const more_ideas: List<Rule> = [
  Rule {
    name: "Impossible travel",
    clauses: [Clause { measure: :countries, window: Window { period: :hours_12 }, threshold: 2 }],
    action: :decline,
  },
  Rule {
    name: "Gift card habit",
    clauses: [
      Clause {
        measure: :attempts,
        window: Window { period: :days_7, scope: :gift_cards },
        threshold: 3,
      },
      Clause { measure: :amount, window: Window { scope: :gift_cards }, threshold: 50 },
    ],
    action: :review,
  },
  Rule {
    name: "Back after a decline",
    clauses: [
      Clause { measure: :declines, threshold: 1 },
      Clause { measure: :amount, threshold: 50 },
    ],
    action: :decline,
  },
  Rule {
    name: "Big order at a new shop",
    clauses: [
      Clause { measure: :amount, window: Window { scope: :online }, threshold: 800 },
      Clause {
        measure: :spent,
        window: Window { period: :days_30, scope: :same_shop },
        comparison: :under,
        threshold: 1,
      },
    ],
    action: :decline,
  },
]

// The brief's own example. After three purchases under $10, at different shops within 10 minutes,
// the first starting rule fires on $150 or more for an hour, whatever else is on the card.
pub proof fn three_small_then_big_fires(
  past: [Attempt],
  current: Purchase,
  first: Size,
  second: Size,
  third: Size,
) {
  require first < second < third < past.size

  spec a = past[first].purchase
  spec b = past[second].purchase
  spec c = past[third].purchase

  require a.cents < 1_000 and b.cents < 1_000 and c.cents < 1_000
  require a.shop != b.shop and b.shop != c.shop and a.shop != c.shop
  require a.at <= b.at <= c.at <= a.at + 600
  require current.cents >= 15_000 and c.at <= current.at <= c.at + 3_600

  claim if starting_rules[0].clauses[0].is_met(past[..third], c) returns _ {
    starting_rules[0].fires(past, current)
  }

  // The third purchase saw three shops, so it met the first clause, which is still remembered.
  (burst, before) = (starting_rules[0].clauses[0], past[..third])
  if activity.attempts(burst.window, before, c) returns tried {
    prove tried.has(a) and tried.has(b) and tried.has(c)
    pigeonhole([a.shop, b.shop, c.shop], it => it, activity.different(tried.map(it => it.shop)))
  }
}

// And it turns away nobody who's spending under $150, or who tried fewer than three purchases under
// $10 in the last 70 minutes.
pub proof fn three_small_then_big_spares_others(past: [Attempt], current: Purchase) {
  spec small =
    past.count(it => it.purchase.cents < 1_000 and current.at - it.purchase.at <= 70 * 60)

  require current.cents < 15_000 or small < 3

  claim not starting_rules[0].fires(past, current)

  // A burst that's remembered ended within the hour, and began at most 10 minutes before that.
  burst = starting_rules[0].clauses[0]
  if current.cents >= 15_000 {
    if burst.remembered(past, current) returns some(i) {
      then = past[i].purchase
      prove past.count(it => burst.window.includes(it.purchase, then)) >= 3
    }
  }
}
