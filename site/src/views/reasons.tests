// Compares what the replay says beside a clause with a plain reading of the clause's sentence.
import ../engine/clause { Measure }
import ../engine/purchase { Outcome }
import ../engine/shop { Shop }
import ../engine/window { Scope, Window }

// These are small, so that purchases often fall on the edge of a period or of "Each under".
type Minutes = Int where 0 <= it <= 6
type Amount = Int where 1 <= it <= 4

data Step { gap: Minutes, dollars: Amount, is_cent_less: Bool, shop: Shop, outcome: Outcome }
type Steps = List<Step> where it.size <= 10

fn is_made(scope: Scope, shop: Shop, this_shop: Shop) -> Bool {
  match scope {
    :anywhere => true
    :online => shop.place == :online
    :in_person => shop.place is :home | :mexico | :portugal | :japan
    :abroad => shop.place is :mexico | :portugal | :japan
    :same_shop => shop == this_shop
    :gift_cards => shop is :gift_now | :voucher_hub
    :luxury => shop.trade == :luxury
  }
}

// The clause's period is 10 minutes.
fn plain_finding(clause: Clause, past: [Attempt], current: Purchase) -> Text {
  Window { scope, under, .. } = clause.window
  if clause.measure is :amount | :spent_plus_this
      and not is_made(scope, current.shop, current.shop) {
    return "not {scope.label}"
  }

  if clause.measure == :spent_plus_this and under is some(limit) and current.cents / 100 >= limit {
    return "not under ${limit}"
  }

  var tried = List<Shop>(), paid = List<Int>(), declines = 0
  for i, attempt in past + [Attempt { purchase: current, outcome: :approved }] {
    Purchase { at, cents, shop } = attempt.purchase
    if at < current.at - 600 or not is_made(scope, shop, current.shop) { continue }
    if under is some(limit) and cents / 100 >= limit { continue }
    tried.push(shop)
    if i == past.size { continue }
    if attempt.outcome == :declined { declines += 1 } else { paid.push(cents) }
  }

  match clause.measure {
    :amount => "saw {exact_dollars(current.cents)}"
    :attempts => "saw {tried.size}"
    :shops => "saw {Set.of(tried).size}"
    :countries => "saw {Set.of(tried.map(it => it.place).filter(it => it != :online)).size}"
    :declines => "saw {declines}"
    :spent => "saw {exact_dollars(paid.sum())}"
    :spent_plus_this => "saw {exact_dollars(paid.sum() + current.cents)}"
    _ if paid.size < 3 => "needs 3 to compare with"
    :versus_average => "saw {100 * current.cents * paid.size / paid.sum()}%"
    :versus_largest => "saw {100 * current.cents / paid.sorted()[paid.size - 1]}%"
  }
}

test "every measure, under every filter, reports just what its sentence takes in" (
  steps: Steps,
  under: Amount?,
) {
  var past = List<Attempt>(), at = 0
  for step in steps {
    at += step.gap * 60
    current = Purchase { at, cents: step.dollars * 100 - Int(step.is_cent_less), shop: step.shop }
    for measure in Measure.all {
      for scope in Scope.all {
        clause = Clause {
          measure,
          window: Window { period: :minutes_10, scope, under },
          threshold: 1,
        }

        expect finding(clause, past, current) == plain_finding(clause, past, current)
      }
    }

    past.push(Attempt { purchase: current, outcome: step.outcome })
  }
}
