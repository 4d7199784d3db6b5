// How far the team gets through the queue.
import ./case { Case }
import ./queue { Turn }

// Some reviews, and the fraud that's in them.
pub data Pile { reviews: Int = 0, fraud_cents: Int = 0 }

pub data Workload { checked: Pile = Pile {}, unchecked: Pile = Pile {} }

pub fn Workload.of(queue: [Turn], capacity: Int) -> Workload {
  spec done = queue.filter(turn => turn.ahead < capacity)
  claim result.checked.reviews == done.size
  claim result.checked.fraud_cents == done.sum(turn => turn.fraud_cents)
  claim result.checked.reviews + result.unchecked.reviews == queue.size
  claim result.checked.fraud_cents + result.unchecked.fraud_cents
    == queue.sum(turn => turn.fraud_cents)
  claim result.checked.fraud_cents >= 0 and result.unchecked.fraud_cents >= 0

  var work = Workload {}
  for turn in queue {
    edit pile = if turn.is_checked(capacity) { work.checked } else { work.unchecked }
    pile.reviews += 1
    pile.fraud_cents += turn.fraud_cents
  }

  work
}

// Says which purchases went unchecked. It's indexed as the cases are, by card and then by step.
pub type Backlog { ahead: List<List<Int?>> }

pub fn Backlog.of(cases: [Case], queue: [Turn], capacity: Int) -> Backlog {
  var ahead: List<List<Int?>> = cases.map(case => List.filled(case.lines.size, none))
  for turn in queue {
    if not turn.is_checked(capacity) { ahead[turn.review.card][turn.review.step] = turn.ahead }
  }

  Backlog { ahead }
}

// If a purchase's review went unchecked, this is how many of that day's reviews were ahead of it.
pub fn Backlog.ahead_of(self, card: Size, step: Size) -> Int? { @ahead[card][step] }
