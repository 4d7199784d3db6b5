// The totals, split by what really happened and by day.
import ../month/calendar { DayCount, day_of }
import ./card { Story, Truth }
import ./case { Case, Line }
import ./totals { Totals }

// What the thief was doing.
pub fn theft_truth(case: Case) -> Truth? {
  claim (result is not none) == case.is_theft()
  claim if result is some(truth) { truth.is_fraud() and case.lines.any(it => it.truth == truth) }

  case.lines.first_where(line => line.truth.is_fraud())?.truth
}

// What the owner was doing when first turned away.
pub fn declined_truth(case: Case) -> Truth? {
  claim (result is not none) == case.is_wrongly_declined()
  claim if result is some(truth) {
    not truth.is_fraud()
      and case.lines.any(it => it.truth == truth and it.attempt.outcome == :declined)
  }

  case.lines.first_where(line => line.is_wrongly_declined())?.truth
}

// `cards` are positions in the list of cases.
pub data Group { key truth: Truth, cards: List<Size> }

const group_order: List<Truth> = Story.all.map(story => Truth.told(story)) + [:fraud, :honest]

// A case that has a truth is in just one group, and no group is empty.
pub fn group_by_truth(cases: [Case], truth_of: fn(Case) -> Truth?) -> List<Group> {
  claim result.all_distinct(group => group.truth)
  claim every group in result {
    group.cards.size > 0
      and group.cards.all_distinct(card => card)
      and every card in group.cards { card < cases.size and truth_of(cases[card]) == group.truth }
  }

  claim every card, case in cases {
    truth_of(case) is none or any group in result { group.cards.has(card) }
  }

  var groups = group_order.map(truth => Group { truth, cards: [] })
  for card, case in cases {
    invariant groups.size == group_order.size and every i, group in groups {
      group.truth == group_order[i]
        and group.cards.all_distinct(it => it)
        and every it in group.cards { it < card and truth_of(cases[it]) == group.truth }
    }

    if truth_of(case) is some(truth) {
      groups[group_order.find(truth) else panic("each truth has a group")].cards.push(card)
    }
  }

  groups.filter(group => not group.cards.is_empty())
}

pub data DayLoad { fraud: Int = 0, honest: Int = 0 }

pub fn DayLoad.total(self) -> Int { @fraud + @honest }

spec fn reviews_in(lines: [Line]) -> Int { lines.count(it => it.attempt.outcome == :reviewed) }

// A day runs from its midnight up to, but not including, the next.
spec fn reviews_on(day: Int, is_fraud: Bool, lines: [Line]) -> Int {
  lines.count(
    it => it.attempt.outcome == :reviewed
      and it.truth.is_fraud() == is_fraud
      and day * 86_400 <= it.attempt.purchase.at < (day + 1) * 86_400
  )
}

pub fn daily_reviews(cases: [Case], day_count: DayCount) -> List<DayLoad> {
  claim result.size == day_count
  claim every day, load in result {
    load.fraud == cases.sum(case => reviews_on(day, true, case.lines))
      and load.honest == cases.sum(case => reviews_on(day, false, case.lines))
  }

  // The chart hides none of the work that the scoreboard counts, and adds none.
  claim if Totals.of(cases) returns totals {
    result.sum(load => load.fraud + load.honest) == totals.reviews
  }

  var days = List.filled(day_count, DayLoad {})
  for card, case in cases {
    invariant days.sum(it => it.fraud + it.honest) == cases[..card].sum(it => reviews_in(it.lines))

    for step, line in case.lines {
      invariant days.sum(it => it.fraud + it.honest)
        == cases[..card].sum(it => reviews_in(it.lines)) + reviews_in(case.lines[..step])

      if line.attempt.outcome != :reviewed { continue }
      edit load = days[day_of(line.attempt.purchase.at)]
      if line.truth.is_fraud() { load.fraud += 1 } else { load.honest += 1 }
    }
  }

  days
}
