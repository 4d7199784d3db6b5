// A case is one card after its replay. This is where decisions first meet the true labels.
import ../engine/purchase { Attempt, Outcome }
import ../engine/replay { later_purchases_change_nothing, replay }
import ../engine/rule { Rule, is_obeyed }
import ./alphabet { sort_name }
import ./card { Card, Truth }

pub data Line { attempt: Attempt, truth: Truth }

pub fn Line.is_wrongly_declined(self) -> Bool {
  not @truth.is_fraud() and @attempt.outcome == :declined
}

pub data Case { holder: Text, sort_name: Text, lines: List<Line> }

// The labels are taken off for the replay, and put back once everything has been decided.
pub fn Case.new(rules: [Rule], card: Card) -> Case {
  spec decided = replay(rules, card.purchases())
  claim replay(rules, card.purchases()) returns _
  claim sort_name(card.holder) returns _ and result.sort_name == sort_name(card.holder)
  claim result.holder == card.holder and result.lines.size == card.history.size
  claim every i, line in result.lines {
    line.attempt == decided[i]
      and line.attempt.purchase == card.history[i].purchase
      and line.truth == card.history[i].truth
  }

  claim every line in result.lines { is_obeyed(rules, line.attempt) }

  attempts = replay(rules, card.purchases())
  var lines = List<Line>()
  for i, attempt in take attempts { lines.push(Line { attempt, truth: card.history[i].truth }) }

  Case { holder: card.holder, sort_name: sort_name(card.holder), lines }
}

// Take two cards that begin with the same purchases. However those are labeled, and whatever
// follows them, they get the same decisions.
pub proof fn decisions_are_blind(rules: [Rule], one: Card, other: Card, shared: Size) {
  require shared <= one.history.size and shared <= other.history.size
  require every i in 0..shared { one.history[i].purchase == other.history[i].purchase }
  claim if Case(rules, one) returns first and Case(rules, other) returns second {
    every i in 0..shared { first.lines[i].attempt == second.lines[i].attempt }
  }

  // Without their labels, the two cards are just two replays that begin alike.
  later_purchases_change_nothing(rules, one.purchases(), other.purchases(), shared)
}

// A card's case has the same position as the card.
pub fn backtest(rules: [Rule], cards: [Card]) -> List<Case> {
  claim every card in cards { Case(rules, card) returns _ }
  claim result.size == cards.size and every i, card in cards { result[i] == Case(rules, card) }
  claim every case in result {
    every line in case.lines { is_obeyed(rules, line.attempt) }
  }

  cards.map(card => Case(rules, card))
}

// A theft is all the fraud on one card.
pub fn Case.is_theft(self) -> Bool { @lines.any(line => line.truth.is_fraud()) }

// Stopping the owner's own purchase doesn't catch the thief.
pub fn Case.is_caught(self) -> Bool {
  @lines.any(line => line.truth.is_fraud() and line.attempt.outcome != :approved)
}

pub fn Case.is_wrongly_declined(self) -> Bool { @lines.any(line => line.is_wrongly_declined()) }

pub fn Case.fraud_cents(self, outcome: Outcome) -> Int {
  @lines.sum(line => line.fraud_cents(outcome))
}

fn Line.fraud_cents(self, outcome: Outcome) -> Int {
  if @truth.is_fraud() and @attempt.outcome == outcome { @attempt.purchase.cents } else { 0 }
}

// The purchase that best shows what happened to the thief, or else to the owner. That's the first
// of theirs with the firmest outcome, or their largest if no rule fired.
pub fn Case.turning_point(self, is_fraud: Bool) -> Size {
  positions: List<Size> = List.filled_by(@lines.size, i => i)
  positions.min_by(i => {
    Line { attempt, truth } = @lines[i]
    tie_break = if attempt.outcome == :approved { -attempt.purchase.cents } else { i }
    (truth.is_fraud() != is_fraud, -Int(attempt.outcome), tie_break)
  }) else 0
}
