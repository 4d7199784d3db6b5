// The totals, split by story and by day.
import ../month/calendar { day_of, days_in_month }
import ./card { Story }
import ./case { Case }

pub fn theft_story(case: Case) -> Story? {
  case.lines.first_where(line => line.story.is_fraud)?.story
}

// What the owner was doing when first turned away.
pub fn declined_story(case: Case) -> Story? {
  case.lines.first_where(line => line.is_wrongly_declined())?.story
}

// `cards` are positions in the list of cases.
pub data Group { key story: Story, cards: List<Size> }

// A case that has a story is in just one group, and no group is empty.
pub fn group_by_story(cases: [Case], story_of: fn(Case) -> Story?) -> List<Group> {
  var groups = Story.all.map(story => Group { story, cards: [] })
  for card, case in cases {
    if story_of(case) is some(story) { groups[Int(story)].cards.push(card) }
  }

  groups.filter(group => not group.cards.is_empty())
}

pub data DayLoad { fraud: Int = 0, honest: Int = 0 }

pub fn DayLoad.total(self) -> Int { @fraud + @honest }

pub fn daily_reviews(cases: [Case]) -> List<DayLoad> {
  var days = List.filled(days_in_month, DayLoad {})
  for case in cases {
    for line in case.lines {
      if line.attempt.outcome != :reviewed { continue }
      edit load = days[day_of(line.attempt.purchase.at)]
      if line.story.is_fraud { load.fraud += 1 } else { load.honest += 1 }
    }
  }

  days
}
