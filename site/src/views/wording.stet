// Clauses in plain English.
import ../engine/clause { Clause }
import ../engine/window { Window }

// A sentence whose middle part, the threshold, is drawn in bold.
pub data Phrase { before: Text, bold: Text, after: Text }

pub fn Phrase.text(self) -> Text { "{@before}{@bold}{@after}" }

pub fn describe(clause: Clause) -> Phrase {
  kind = kind_of(clause.window)
  within = "{kind} within {clause.window.period.label}"
  spent = if clause.window.under is none { "spent{within}" } else { "spent on purchases{within}" }
  (before, after): (Text, Text) = match clause.measure {
    :amount if clause.window.scope == :anywhere => ("this purchase is ", "")
    :amount => ("this purchase is ", " {clause.window.scope.label}")
    :attempts => ("", " attempts{within}")
    :shops => ("attempts{kind} at ", " shops within {clause.window.period.label}")
    :countries => ("attempts{kind} in ", " countries within {clause.window.period.label}")
    :declines => ("", " declined attempts{within}")
    :spent => ("", " already {spent}")
    :spent_plus_this => ("this purchase would make ", " {spent}")
    :versus_average => ("this purchase is ", " of the average one{within}")
    :versus_largest => ("this purchase is ", " of the largest one{within}")
  }

  memory = if clause.memory is some(period) { ", now or up to {period.label} ago" } else { "" }
  Phrase { before, bold: limit_of(clause), after: "{after}{memory}" }
}

fn kind_of(window: Window) -> Text {
  var words = ""
  if window.under is some(limit) { words.add(" under ${limit.with_commas()}") }
  if window.scope != :anywhere { words.add(" {window.scope.label}") }
  words
}

fn limit_of(clause: Clause) -> Text {
  threshold = threshold_of(clause)
  match clause.comparison {
    :at_least => "{threshold} or more"
    :under if clause.measure.unit == :count => "fewer than {threshold}"
    :under => "under {threshold}"
  }
}

pub fn threshold_of(clause: Clause) -> Text {
  number = clause.threshold.with_commas()
  match clause.measure.unit {
    :dollars => "${number}"
    :count => number
    :percent => "{number}%"
  }
}
