// The totals, split by story and by day.
import ../month/calendar { DayCount, day_of }
import ./card { Story }
import ./case { Case, Line }
import ./totals { Totals }

pub fn theft_story(case: Case) -> Story? {
  claim (result is not none) == case.is_theft()
  claim if result is some(story) { story.is_fraud and case.lines.any(it => it.story == story) }

  case.lines.first_where(line => line.story.is_fraud)?.story
}

// What the owner was doing when first turned away.
pub fn declined_story(case: Case) -> Story? {
  claim (result is not none) == case.is_wrongly_declined()
  claim if result is some(story) {
    not story.is_fraud
      and case.lines.any(it => it.story == story and it.attempt.outcome == :declined)
  }

  case.lines.first_where(line => line.is_wrongly_declined())?.story
}

// `cards` are positions in the list of cases.
pub data Group { key story: Story, cards: List<Size> }

// A case that has a story is in just one group, and no group is empty.
pub fn group_by_story(cases: [Case], story_of: fn(Case) -> Story?) -> List<Group> {
  claim result.all_distinct(group => group.story)
  claim every group in result {
    group.cards.size > 0
      and group.cards.all_distinct(card => card)
      and every card in group.cards { card < cases.size and story_of(cases[card]) == group.story }
  }

  claim every card, case in cases {
    story_of(case) is none or any group in result { group.cards.has(card) }
  }

  var groups = Story.all.map(story => Group { story, cards: [] })
  for card, case in cases {
    if story_of(case) is some(story) { groups[Int(story)].cards.push(card) }
  }

  groups.filter(group => not group.cards.is_empty())
}

pub data DayLoad { fraud: Int = 0, honest: Int = 0 }

pub fn DayLoad.total(self) -> Int { @fraud + @honest }

spec fn reviews_in(lines: [Line]) -> Int { lines.count(it => it.attempt.outcome == :reviewed) }

// A day runs from its midnight up to, but not including, the next.
spec fn reviews_on(day: Int, is_fraud: Bool, lines: [Line]) -> Int {
  lines.count(
    it => it.attempt.outcome == :reviewed
      and it.story.is_fraud == is_fraud
      and day * 86_400 <= it.attempt.purchase.at < (day + 1) * 86_400
  )
}

pub fn daily_reviews(cases: [Case], day_count: DayCount) -> List<DayLoad> {
  claim result.size == day_count
  claim every day, load in result {
    load.fraud == cases.sum(case => reviews_on(day, true, case.lines))
      and load.honest == cases.sum(case => reviews_on(day, false, case.lines))
  }

  // The chart hides none of the work that the scoreboard counts, and adds none.
  claim if Totals.of(cases) returns totals {
    result.sum(load => load.fraud + load.honest) == totals.reviews
  }

  var days = List.filled(day_count, DayLoad {})
  for card, case in cases {
    invariant days.sum(it => it.fraud + it.honest) == cases[..card].sum(it => reviews_in(it.lines))

    for step, line in case.lines {
      invariant days.sum(it => it.fraud + it.honest)
        == cases[..card].sum(it => reviews_in(it.lines)) + reviews_in(case.lines[..step])

      if line.attempt.outcome != :reviewed { continue }
      edit load = days[day_of(line.attempt.purchase.at)]
      if line.story.is_fraud { load.fraud += 1 } else { load.honest += 1 }
    }
  }

  days
}
