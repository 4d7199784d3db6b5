// The small pieces by which a rule or a decision is recognized wherever it appears.
import ../engine/clause { Clause }
import ../engine/purchase { Outcome }
import ../engine/rule { Action }
import ../letters { letter }
import ./wording { describe }

// The class that gives a decision its color.
pub table tone(is_fraud: Bool, outcome: Outcome) -> Literal {
  true  | :declined => "prevented"
  true  | :reviewed => "flagged"
  true  | :approved => "missed"
  false | :approved => "ordinary"
  false | _         => "honest"
}

pub view RuleTag(position: Size, ...span) {<span class="rule-tag" ...>{letter(position)}</span>}

pub view ActionBadge(action: Action) {
  <span class="badge action-{action.name}">{action.label}</span>
}

pub view ClauseText(clause: Clause) {
  phrase = describe(clause)

  <span>{phrase.before}<strong>{phrase.bold}</strong>{phrase.after}</span>
}
