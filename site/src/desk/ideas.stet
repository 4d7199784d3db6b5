// Ready-made rules. They're plausible first guesses, and each leaves room to do better.
import ../engine/clause { Clause }
import ../engine/rule { Rule }
import ../engine/window { Window }

pub const starting_rules: List<Rule> = [
  Rule {
    name: "Three small, then big",
    clauses: [
      Clause {
        measure: :shops,
        window: Window { period: :minutes_10, under: 10 },
        threshold: 3,
        memory: :hour,
      },
      Clause { measure: :amount, threshold: 150 },
    ],
    action: :decline,
  },
  Rule {
    name: "Spending spree",
    clauses: [
      Clause { measure: :spent_plus_this, threshold: 600 },
      Clause { measure: :attempts, threshold: 3 },
    ],
    action: :decline,
  },
  Rule {
    name: "Out of character",
    clauses: [
      Clause { measure: :versus_average, window: Window { period: :days_30 }, threshold: 1_000 },
    ],
    action: :review,
  },
]

pub const blank_rule = Rule {
  name: "New rule",
  clauses: [Clause { measure: :amount, threshold: 500 }],
  action: :review,
}

pub const more_ideas: List<Rule> = [
  Rule {
    name: "Impossible travel",
    clauses: [Clause { measure: :countries, window: Window { period: :hours_12 }, threshold: 2 }],
    action: :decline,
  },
  Rule {
    name: "Gift card habit",
    clauses: [
      Clause {
        measure: :attempts,
        window: Window { period: :days_7, scope: :gift_cards },
        threshold: 3,
      },
      Clause { measure: :amount, window: Window { scope: :gift_cards }, threshold: 50 },
    ],
    action: :review,
  },
  Rule {
    name: "Back after a decline",
    clauses: [
      Clause { measure: :declines, threshold: 1 },
      Clause { measure: :amount, threshold: 50 },
    ],
    action: :decline,
  },
  Rule {
    name: "Big order at a new shop",
    clauses: [
      Clause { measure: :amount, window: Window { scope: :online }, threshold: 800 },
      Clause {
        measure: :spent,
        window: Window { period: :days_30, scope: :same_shop },
        comparison: :under,
        threshold: 1,
      },
    ],
    action: :decline,
  },
]
