// The simplest rule, for tests that aren't about clauses.
import ./clause { Clause, Threshold }
import ./rule { Action, Rule }

// It fires on any purchase of this many dollars or more.
pub fn limit_rule(threshold: Threshold, action: Action) -> Rule {
  Rule { name: "Limit", clauses: [Clause { measure: :amount, threshold }], action }
}
