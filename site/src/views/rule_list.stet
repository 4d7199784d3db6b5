import ../desk/desk
import ../engine/rule { Rule }
import ./rule_parts { ActionBadge, ClauseText, RuleTag }

pub view RuleList() {
  <section class="rules" aria-label="Rules">
    <header><h2>"Your rules"</h2></header>
    for position, rule in desk.rules { <RuleCard position={position} rule={rule}/> }
  </section>
}

view RuleCard(position: Size, rule: Rule) {
  <article class="panel rule" class.off={not rule.is_on}>
    <header>
      <RuleTag position={position}/>
      <h3>{rule.name}</h3>
      <input
        type="checkbox"
        role="switch"
        aria-label="Use {rule.name}"
        checked={rule.is_on}
        on.change={desk.switch_rule(rule.id, checked)}
      />
    </header>
    <dl class="sentence">
      for i, clause in rule.clauses key i {
        <dt>
          if i == 0 { "If" } else { "and" }
        </dt>
        <dd><ClauseText clause={clause}/></dd>
      }
      <dt>"then"</dt>
      <dd><ActionBadge action={rule.action}/></dd>
    </dl>
  </article>
}
