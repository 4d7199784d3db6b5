// Why each rule did or didn't fire on one purchase.
import icons { Icon }
import ../engine/clause { Clause, least_history }
import ../engine/purchase { Attempt, Purchase }
import ../engine/rule { Rule }
import ../month/calendar { span_name }
import ./numbers { exact_dollars }
import ./rule_parts { ActionBadge, ClauseText, RuleTag }

pub view Reasons(rules: [Rule], past: [Attempt], attempt: Attempt) {
  <section class="reasons">
    <h3>"What each rule made of it"</h3>
    if not rules.any(rule => rule.is_on) { <p class="muted">"No rule is switched on."</p> }
    for position, rule in rules {
      if not rule.is_on { continue }
      <div class="reason">
        <h4>
          <RuleTag position={position}/>
          <span class="name">{rule.name}</span>
          if attempt.fired.has(position) {
            <ActionBadge action={rule.action}/>
          } else {
            <span class="badge">"Didn't fire"</span>
          }
        </h4>
        for i, clause in rule.clauses key i {
          <Check clause={clause} past={past} current={attempt.purchase}/>
        }
      </div>
    }
  </section>
}

view Check(clause: Clause, past: [Attempt], current: Purchase) {
  holds = clause.holds(past, current)

  <div class="check" class.holds={holds}>
    <span role="img" aria-label={if holds { "True" } else { "False" }}>
      <Icon name={if holds { icons.circle_check } else { icons.circle_dashed }}/>
    </span>
    <ClauseText clause={clause}/>
    <span class="reading">{finding(clause, past, current)}</span>
  </div>
}

// If the clause holds only by its memory, this is what it found back then.
fn finding(clause: Clause, past: [Attempt], current: Purchase) -> Text {
  if not clause.is_met(past, current) and clause.remembered(past, current) is some(i) {
    earlier = past[i].purchase
    words = "{reading_text(clause, past[..i], earlier)}, {span_name(current.at - earlier.at)} ago"

    // That total took in the purchase itself, so it would read as money that was spent.
    was_never_spent = clause.measure == :spent_plus_this and past[i].outcome == :declined
    return if was_never_spent { "{words}, on a declined attempt" } else { words }
  }

  reading_text(clause, past, current)
}

fn reading_text(clause: Clause, past: [Attempt], current: Purchase) -> Text {
  match (clause.reading(past, current), clause.measure.unit) {
    (:saw(cents), :dollars) => "saw {exact_dollars(cents)}"
    (:saw(count), :count) => "saw {count}"
    (:saw(percent), :percent) => "saw {percent.with_commas()}%"
    (:not_made(scope), _) => "not {scope.label}"
    (:not_under(dollars), _) => "not under ${dollars.with_commas()}"
    (:too_little_history, _) => "needs {least_history} to compare with"
  }
}
