// Draws rules and cards from a seed. The choices are few, so that purchases often fall right on a
// threshold, the end of a period or midnight, and a cent or a second to either side.
import random { Rng }
import ../engine/clause { Clause, Comparison, Measure }
import ../engine/purchase { Category, Purchase }
import ../engine/rule { Action, Rule }
import ../engine/shop { Shop }
import ../engine/window { Period, Scope, Window }
import ./card { Card, Labeled, Story }

const gaps = [0, 1, 59, 60, 60, 120, 300, 600, 1_800, 3_600, 43_200, 86_400, 604_800]
const prices = [1, 500, 999, 1_000, 1_000, 2_000, 4_999, 5_000, 10_000, 100_000_000]

// Some share a name or a place, and any may sell anything.
const shops: List<Shop> = [
  Shop { name: "Crumb", place: :home },
  Shop { name: "Volt", place: :home },
  Shop { name: "Volt", place: :online },
  Shop { name: "volt", place: :online },
  Shop { name: "GiftNow", place: :online },
  Shop { name: "Crumb", place: :abroad("FR") },
  Shop { name: "Denki Town", place: :abroad("JP") },
]

// These aren't in alphabetical order, or its reverse, and two differ only in their capitals.
const holders: List<Text> = ["Ann", "eve", "Zoe", "dev", "Omar", "ann", "Gus", "ben"]

fn pick<T: Copy>(edit rng: Rng, choices: [T]) -> T { choices[rng.below(choices.size)] }

fn draw_clause(edit rng: Rng) -> Clause {
  measure = pick(edit rng, Measure.all)
  Clause {
    measure,
    window: Window {
      period: pick(edit rng, Period.all),
      scope: if rng.chance(0.5) { pick(edit rng, Scope.all) } else { :anywhere },
      under: if rng.chance(0.3) { pick(edit rng, [10, 50, 1_000_000]) } else { none },
    },
    comparison: if rng.chance(0.25) { Comparison.under } else { :at_least },
    threshold: match measure.unit {
      :dollars => pick(edit rng, [1, 10, 20, 50, 100, 1_000_000])
      :count => rng.between(1, 3)
      :percent => pick(edit rng, [1, 50, 100, 200])
    },
    memory: if rng.chance(0.4) { pick(edit rng, Period.all) } else { none },
  }
}

pub fn draw_rules(seed: Int) -> List<Rule> {
  var rng = random.stream(seed, 0)
  List.filled_by(rng.between(1, 5), i => Rule {
    name: "Rule {i + 1}",
    clauses: List.filled_by(pick(edit rng, [0, 1, 1, 1, 1, 2, 2, 3]), _ => draw_clause(edit rng)),
    action: pick(edit rng, Action.all),
    is_on: rng.chance(0.85),
  })
}

fn draw_card(edit rng: Rng, holder: Str, days: Int) -> Card {
  last_second = days * 86_400 - 1
  is_robbed = rng.chance(0.6)
  stories = Story.all.filter(story => is_robbed or not story.is_fraud)
  var history = List<Labeled>(), at = pick(edit rng, [0, 86_340, max(days - 9, 0) * 86_400])
  for _ in 0..rng.below(13) {
    (cents, shop) = (pick(edit rng, prices), pick(edit rng, shops))
    purchase = Purchase { at, cents, shop, category: pick(edit rng, Category.all) }
    history.push(Labeled { purchase, truth: :told(pick(edit rng, stories)) })
    at = min(at + pick(edit rng, gaps), last_second)
  }

  Card(holder, history)
}

pub fn draw_cards(seed: Int, days: Int = 30) -> List<Card> {
  var rng = random.stream(seed, 1)

  List.filled_by(rng.below(9), i => draw_card(edit rng, holders[i], days))
}
