// A clause measures one thing about a card, and compares it with a threshold. A purchase *meets* a
// clause if its own figure is on the chosen side. A clause *holds* if this purchase meets it, or if
// an earlier one that met it is still *remembered*. The page calls that memory "Stays true for".
import ./activity
import ./purchase { Attempt, Purchase }
import ./window { Dollars, Period, Scope, Window }

pub type Unit = dollars | count | percent

pub table Measure | label: Str                   | unit: Unit {
  amount          | "This purchase's amount"     | :dollars
  attempts        | "Attempts"                   | :count
  shops           | "Different shops"            | :count
  countries       | "Different countries"        | :count
  declines        | "Declined attempts"          | :count
  spent           | "Money already spent"        | :dollars
  spent_plus_this | "Money spent, plus this one" | :dollars
  versus_average  | "Amount against the average" | :percent
  versus_largest  | "Amount against the largest" | :percent
}

pub table Comparison | label: Str {
  at_least           | "at least"
  under              | "under"
}

pub type Threshold = Int where 1 <= it <= 1_000_000, "Enter a whole number, from 1 to 1,000,000."

// A card needs this many purchases before it has a usual size to be compared with.
pub const least_history = 3

// A clause that has a `memory` holds for that long after an attempt that meets it. That's how
// a rule says that one thing came before another.
pub data Clause {
  measure: Measure,
  window: Window = Window {},
  comparison: Comparison = :at_least,
  threshold: Threshold,
  memory: Period? = none,
}

// What a clause measures, with money in cents, or else why it has nothing to measure.
pub type Reading = saw(Int) | not_made(Scope) | not_under(Dollars) | too_little_history

pub fn Clause.reading(self, past: [Attempt], current: Purchase) -> Reading {
  spec paid = past.filter(it => it.outcome != :declined and @window.includes(it.purchase, current))
  spec is_in_scope = @window.scope.includes(current, current)
  spec earlier = past.filter(it => @window.includes(it.purchase, current))
  spec spent_cents = paid.sum(it => it.purchase.cents)

  // This is what each figure is. A percentage is rounded down.
  claim if result is :saw(figure) {
    match @measure {
      :amount => figure == current.cents
      :attempts => figure == earlier.size + Int(@window.includes(current, current))
      :shops => figure == activity.shops(@window, past, current)
      :countries => figure == activity.countries(@window, past, current)
      :declines => figure == earlier.count(it => it.outcome == :declined)
      :spent => figure == spent_cents
      :spent_plus_this => figure == spent_cents + current.cents
      :versus_average => figure == 100 * current.cents * paid.size / spent_cents
      :versus_largest => any largest in paid {
        paid.all(it => it.purchase.cents <= largest.purchase.cents)
          and figure == 100 * current.cents / largest.purchase.cents
      }
    }
  }

  // And this is when there is one.
  claim (result is :saw(_)) == match @measure {
    :amount => is_in_scope
    :spent_plus_this => @window.includes(current, current)
    :versus_average | :versus_largest => paid.size >= 3
    :attempts | :shops | :countries | :declines | :spent => true
  }

  // A reason is true of this purchase, and its shop comes before its amount.
  claim match result {
    :saw(_) => true
    :not_made(scope) => scope == @window.scope and not is_in_scope
    :not_under(dollars) =>
      @window.under == dollars and current.cents >= dollars * 100 and is_in_scope
    :too_little_history => @measure.unit == :percent and paid.size < least_history
  }

  match @measure {
    :amount | :spent_plus_this if not @window.scope.includes(current, current) =>
      :not_made(@window.scope)
    :spent_plus_this if @window.under is some(dollars) and current.cents >= dollars * 100 =>
      :not_under(dollars)
    :amount => :saw(current.cents)
    :attempts => :saw(activity.attempts(@window, past, current).size)
    :shops => :saw(activity.shops(@window, past, current))
    :countries => :saw(activity.countries(@window, past, current))
    :declines => :saw(activity.declines(@window, past, current))
    :spent => :saw(activity.spending(@window, past, current).cents)
    :spent_plus_this => :saw(activity.spending(@window, past, current).cents + current.cents)
    :versus_average => {
      spent = usual_spending(@window, past, current) else return :too_little_history
      :saw(current.cents * 100 * spent.count / spent.cents)
    }
    :versus_largest => {
      spent = usual_spending(@window, past, current) else return :too_little_history
      :saw(current.cents * 100 / spent.largest)
    }
  }
}

fn usual_spending(window: Window, past: [Attempt], current: Purchase) -> activity.Spending? {
  spent = activity.spending(window, past, current)
  if spent.count >= least_history { spent } else { none }
}

// A percentage is rounded down, which can't move it across a whole threshold.
pub fn Clause.is_met(self, past: [Attempt], current: Purchase) -> Bool {
  claim @reading(past, current) returns _

  // The figure, in whole dollars if it's money, is on the chosen side of the threshold.
  spec is_money = @measure is :amount | :spent | :spent_plus_this
  claim result == match @reading(past, current) {
    :saw(figure) => {
      whole_units = if is_money { figure / 100 } else { figure }
      if @comparison == :at_least { whole_units >= @threshold } else { whole_units < @threshold }
    }
    else => false
  }

  // Nobody is turned away, or let through, by how an average was rounded.
  spec spent = activity.spending(@window, past, current)
  claim if @measure == :versus_average and spent.count >= 3 {
    is_reached = 100 * current.cents * spent.count >= @threshold * spent.cents
    result == (is_reached == (@comparison == :at_least))
  }

  // A purchase of one kind never meets a limit on another kind of spending.
  claim if @measure == :spent_plus_this and result { @window.includes(current, current) }

  :saw(figure) = @reading(past, current) else return false
  limit = if @measure.unit == :dollars { @threshold * 100 } else { @threshold }
  match @comparison {
    :at_least => figure >= limit
    :under => figure < limit
  }
}

// Whether the attempt at `position` met the clause itself, and recently enough to still count.
spec fn is_remembered(clause: Clause, past: [Attempt], position: Size, current: Purchase) -> Bool {
  require position < past.size

  earlier = past[position].purchase
  clause.memory is some(memory)
    and 0 <= current.at - earlier.at <= memory.seconds
    and clause.is_met(past[..position], earlier)
}

// The position of the latest attempt that met the clause and is still remembered. Each is judged
// by what was known at its own time.
pub fn Clause.remembered(self, past: [Attempt], current: Purchase) -> Size? {
  claim match result {
    some(latest) => latest < past.size
      and @is_met(past[..latest], past[latest].purchase) returns _
      and is_remembered(self, past, latest, current)
      and every i in latest + 1..past.size { not is_remembered(self, past, i, current) }
    none => every i in 0..past.size { not is_remembered(self, past, i, current) }
  }

  memory = try @memory
  for i in reverse 0..past.size {
    earlier = past[i].purchase
    if memory.covers(earlier.at, current.at) and @is_met(past[..i], earlier) { return i }
  }

  none
}

// Both ways of working out whether a clause holds, here and in track.stet, are proved to give this.
pub spec fn should_hold(clause: Clause, past: [Attempt], current: Purchase) -> Bool {
  clause.is_met(past, current) or any i in 0..past.size { is_remembered(clause, past, i, current) }
}

pub fn Clause.holds(self, past: [Attempt], current: Purchase) -> Bool {
  claim result == should_hold(self, past, current)

  // No card stays under suspicion. After 30 quiet days, only this purchase can meet a clause.
  claim if past.all(it => current.at - it.purchase.at > 30 * 24 * 60 * 60) {
    result == @is_met(past, current)
  }

  @is_met(past, current) or @remembered(past, current) is not none
}

// Put a declined purchase anywhere in a card's past. No measure of money notices it, and it's one
// more attempt for as long as it's in the window.
pub proof fn declined_is_an_attempt_and_never_money(
  clause: Clause,
  before: [Attempt],
  declined: Attempt,
  after: [Attempt],
  past: [Attempt],
  without: [Attempt],
  current: Purchase,
) {
  require declined.outcome == :declined
  require past == before + [declined] + after and without == before + after
  claim if clause.measure.unit != :count {
    clause.reading(past, current) == clause.reading(without, current)
  }

  claim if clause.measure == :attempts {
    clause.reading(past, current) is :saw(more)
      and clause.reading(without, current) is :saw(fewer)
      and more == fewer + Int(clause.window.includes(declined.purchase, current))
  }
}

// Put a purchase that the window leaves out anywhere in a card's past. No measure notices it.
pub proof fn earlier_purchase_left_out_adds_nothing(
  clause: Clause,
  before: [Attempt],
  left_out: Attempt,
  after: [Attempt],
  past: [Attempt],
  without: [Attempt],
  current: Purchase,
) {
  require not clause.window.includes(left_out.purchase, current)
  require past == before + [left_out] + after and without == before + after
  claim clause.reading(past, current) == clause.reading(without, current)
}

// Nor is the purchase that's being decided in any count or total, if the window leaves it out. Any
// other that's left out of the same window gets the same figure, which is 0 on a card with no past.
pub proof fn current_purchase_left_out_adds_nothing(
  clause: Clause,
  past: [Attempt],
  current: Purchase,
  other: Purchase,
) {
  require clause.measure != :amount and clause.measure.unit != :percent
  require not clause.window.includes(current, current)
  require not clause.window.includes(other, other) and other.at == current.at
  require if clause.window.scope == :same_shop { other.shop == current.shop }
  claim if clause.reading(past, current) is :saw(figure) {
    clause.reading(past, other) == :saw(figure) and (figure == 0 or not past.is_empty())
  }

  // Both windows take in the same earlier purchases, so each measure starts from the same ones.
  window = clause.window
  prove every it in past {
    window.includes(it.purchase, current) == window.includes(it.purchase, other)
  }

  prove past.filter(it => window.includes(it.purchase, current))
    == past.filter(it => window.includes(it.purchase, other))
  prove activity.declines(window, past, current) == activity.declines(window, past, other)
  prove past.filter(it => it.outcome != :declined and window.includes(it.purchase, current))
    == past.filter(it => it.outcome != :declined and window.includes(it.purchase, other))
}
