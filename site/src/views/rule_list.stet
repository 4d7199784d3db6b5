// The column of rules. While one is being edited, its editor takes the column's place.
import icons { Icon }
import widgets/menus
import ../desk/draft
import ../desk/ideas { blank_rule, more_ideas, starting_rules }
import ../desk/results
import ../desk/saved_rules
import ../engine/rule { Action, Rule }
import ../scoring/credit { Credit }
import ./rule_editor { RuleEditor }
import ./rule_parts { ActionBadge, ClauseText, RuleTag }

pub view RuleList() {
  <section class="rules" aria-label="Rules" tabindex="-1">
    if draft.rule is some(edited) and draft.position is some(position) {
      <RuleEditor key={edited.id} position={position} original={edited}/>
    } else {
      <header><h2>"Your rules"</h2><AddMenu/></header>
      if results.rules.is_empty() {
        <p class="empty">
          "With no rules, every purchase is approved. Add one to start stopping thieves."
        </p>
      }
      for position, rule in results.rules { <RuleCard position={position} rule={rule}/> }
    }
  </section>
}

view AddMenu() {
  <menus.Menu class="primary">
    view label() { <Icon name={icons.plus}/>"Add a rule" }
    <menus.MenuItem on.click={draft.try_out(blank_rule)}>"Start from scratch"</menus.MenuItem>
    <hr/>
    for idea in more_ideas + starting_rules key idea.name {
      if not results.rules.any(rule => rule.name == idea.name) {
        <menus.MenuItem on.click={draft.try_out(idea)}>{idea.name}</menus.MenuItem>
      }
    }
  </menus.Menu>
}

view RuleCard(position: Size, rule: Rule) {
  <article class="panel rule" class.off={not rule.is_on}>
    <header>
      <RuleTag position={position}/>
      <h3>{rule.name}</h3>
      <input
        type="checkbox"
        role="switch"
        aria-label="Use {rule.name}"
        checked={rule.is_on}
        on.change={saved_rules.switch(rule.id, checked)}
      />
    </header>
    <dl class="sentence">
      for i, clause in rule.clauses key i {
        <dt class="joiner">
          if i == 0 { "If" } else { "and" }
        </dt>
        <dd><ClauseText clause={clause}/></dd>
      }
      <dt class="joiner">"then"</dt>
      <dd><ActionBadge action={rule.action}/></dd>
    </dl>
    <footer>
      if rule.is_on {
        <TrackRecord credit={results.credits[position]} action={rule.action}/>
      }
      <button
        class="ghost icon small end"
        aria-label="Delete {rule.name}"
        on.click={saved_rules.delete(rule.id)}
      >
        <Icon name={icons.trash_2}/>
      </button>
      <button class="small" aria-label="Edit {rule.name}" on.click={draft.try_out(rule)}>
        <Icon name={icons.pencil}/>"Edit"
      </button>
    </footer>
  </article>
}

view TrackRecord(credit: Credit, action: Action) {
  <p class="record">
    <span class="prevented">
      "{credit.caught.with_noun("theft", "thefts")} caught, {credit.caught_alone.size.with_commas()} by it alone"
    </span>
    match action {
      :decline => <span class="honest">
        "{credit.customers_declined.with_noun("good customer", "good customers")} declined"
      </span>
      :review => <span class="flagged">{credit.reviews.with_noun("review", "reviews")}</span>
    }
  </p>
}
