// A month that's small enough to score by hand.
import ../engine/clause { Clause }
import ../engine/rule { Rule }
import ../engine/samples { buy }
import ../engine/window { Window }
import ../month/shops { SampleShop }
import ./card { Card, Labeled, Story }

pub const rules: List<Rule> = [
  Rule {
    id: 1,
    name: "Large",
    clauses: [Clause { measure: :amount, threshold: 500 }],
    action: :decline,
  },
  Rule {
    id: 2,
    name: "Luxury",
    clauses: [Clause { measure: :amount, window: Window { scope: :luxury }, threshold: 300 }],
    action: :decline,
  },
  Rule {
    id: 3,
    name: "Watch",
    clauses: [Clause { measure: :amount, threshold: 100 }],
    action: :review,
  },
]

fn on_day(day: Int, minute: Int, dollars: Int, shop: SampleShop, story: Story) -> Labeled {
  Labeled { purchase: buy((day - 1) * 24 * 60 + minute, dollars, shop), truth: :told(story) }
}

pub fn cards() -> List<Card> {
  [
    // All three rules catch the $900, and the $2 gets past them.
    Card("Ann", [
      on_day(1, 600, 2, :tip_jar, :card_testing),
      on_day(1, 610, 900, :gadget_barn, :card_testing),
    ]),
    // Only Watch catches this theft, on both sides of midnight.
    Card("Ben", [
      on_day(1, 1439, 120, :gift_now, :slow_drip),
      on_day(2, 0, 130, :gift_now, :slow_drip),
    ]),
    // The thief is missed, and the owner is declined by Large.
    Card("Cat", [on_day(2, 60, 40, :gift_now, :slow_drip), on_day(3, 700, 600, :hatch, :splurge)]),
    // One honest customer is declined twice by Luxury, and is also reviewed.
    Card("Dev", [
      on_day(2, 800, 350, :volt, :shopping_day),
      on_day(2, 830, 320, :aurum, :shopping_day),
      on_day(2, 900, 110, :greenway, :everyday),
    ]),
    Card("Eve", [on_day(4, 480, 5, :crumb, :everyday)]),
  ]
}
