// A slow, plain version of the engine, from README.md. It calls none of the engine's functions.
import ./clause { Clause, Reading }
import ./purchase { Attempt, Outcome, Purchase }
import ./rule { Rule }
import ./shop { Shop }
import ./window { Scope, Window }

fn is_made(scope: Scope, purchase: Purchase, this_shop: Shop) -> Bool {
  Purchase { shop, category, .. } = purchase
  match scope {
    :anywhere => true
    :online => shop.place == :online
    :in_person => shop.place is :home | :abroad(_)
    :abroad => shop.place is :abroad(_)
    :same_shop => shop.name == this_shop.name and shop.place == this_shop.place
    :gift_cards => category == :gift_cards
    :luxury => category == :luxury
  }
}

pub fn reading(clause: Clause, past: [Attempt], current: Purchase) -> Reading {
  Window { period, scope, under } = clause.window
  if clause.measure is :amount | :spent_plus_this and not is_made(scope, current, current.shop) {
    return :not_made(scope)
  }

  if clause.measure == :spent_plus_this and under is some(limit) and current.cents / 100 >= limit {
    return :not_under(limit)
  }

  var tried = List<Shop>(), paid = List<Int>(), declines = 0
  for i in 0..=past.size {
    purchase = if i == past.size { current } else { past[i].purchase }
    Purchase { at, cents, shop, .. } = purchase
    if at < current.at - period.seconds or not is_made(scope, purchase, current.shop) { continue }
    if under is some(limit) and cents / 100 >= limit { continue }
    tried.push(shop)
    if i == past.size { continue }
    if past[i].outcome == :declined { declines += 1 } else { paid.push(cents) }
  }

  match clause.measure {
    :amount => :saw(current.cents)
    :attempts => :saw(tried.size)
    :shops => :saw(Set.of(tried).size)
    :countries => :saw(Set.of(tried.map(it => it.place).filter(it => it != :online)).size)
    :declines => :saw(declines)
    :spent => :saw(paid.sum())
    :spent_plus_this => :saw(paid.sum() + current.cents)
    _ if paid.size < 3 => :too_little_history
    :versus_average => :saw(100 * current.cents * paid.size / paid.sum())
    :versus_largest => :saw(100 * current.cents / paid.sorted()[paid.size - 1])
  }
}

fn is_met(clause: Clause, past: [Attempt], current: Purchase) -> Bool {
  :saw(figure) = reading(clause, past, current) else return false
  whole = if clause.measure is :amount | :spent | :spent_plus_this { figure / 100 } else { figure }
  (whole < clause.threshold) == (clause.comparison == :under)
}

// The position of the latest purchase that makes the clause hold. The current one is at past.size.
pub fn last_met(clause: Clause, past: [Attempt], current: Purchase) -> Size? {
  var found: Size? = none
  if clause.memory is some(memory) {
    for i, attempt in past {
      lapses_after = attempt.purchase.at + memory.seconds
      if current.at <= lapses_after and is_met(clause, past[..i], attempt.purchase) { found = i }
    }
  }

  if is_met(clause, past, current) { past.size } else { found }
}

pub fn decide(rules: [Rule], past: [Attempt], purchase: Purchase) -> Attempt {
  var fired = List<Size>()
  for position, rule in rules {
    holding = rule.clauses.count(clause => last_met(clause, past, purchase) is not none)
    if rule.is_on and holding > 0 and holding == rule.clauses.size { fired.push(position) }
  }

  var outcome = Outcome.approved
  if fired.size > 0 { outcome = :reviewed }
  if fired.any(position => rules[position].action == :decline) { outcome = :declined }
  Attempt { purchase, outcome, fired }
}
