// The form for one rule. The results follow it as it changes.
import editing { Draft }
import form_state
import icons { Icon }
import router
import unicode
import ../desk/draft
import ../desk/saved_rules
import ../engine/clause { Clause }
import ../engine/rule { Action, Rule }
import ./clause_fields { ClauseFields }
import ./rule_parts { ClauseText, RuleTag }
import ./scoreboard { Change }
import ./tuner { Tuner }

pub view RuleEditor(position: Size, original: Rule) {
  // The form follows the saved rule, so another tab's change comes in beside her own.
  var opened = original
  live saved = saved_rules.find(@opened.id) else @opened

  // A Draft keeps text that doesn't fit its field, and has no value until that's put right.
  var rule = Draft.of(@saved)

  // Clauses have no ids, so their fields start over whenever one is removed.
  var removals = 0

  // The position of the clause whose thresholds are being compared.
  var tuning: Size? = none

  live name = unicode.trim(@rule.name.text())

  // The pause saves replaying the month for each key of a number.
  task follow_edits {
    restart on @rule

    await sleep(150ms)
    if @rule.value() is some(edited) { draft.try_out(edited) }
  }

  task guard_edits {
    run while form_state.is_dirty("rule-editor")

    await router.ask_before_leaving("Leave without saving this rule?")
  }

  fn remove_clause(index: Size) {
    _ = @rule.clauses.remove(index)
    @removals += 1
    @tuning = none
  }

  <form
    id="rule-editor"
    class="panel editor"
    aria-label="Edit a rule"
    tabindex="-1"
    edits={edit @rule}
    key={original.id}
    on.submit={draft.save(form)}
  >
    <header>
      <RuleTag position={position}/>
      <input
        aria-label="Rule name"
        placeholder="Name this rule"
        maxlength="60"
        autofocus
        value={edit @rule.name}
      />
      <input type="checkbox" role="switch" aria-label="Use this rule" checked={edit @rule.is_on}/>
    </header>
    if @rule.is_on.value() == false {
      <p class="alert warning">"This rule is off, so it won't change the results."</p>
    }
    for i in 0..@rule.clauses.size key (@removals, i) {
      <ClauseBox rule={edit @rule} index={i} tuning={edit @tuning} on.remove={remove_clause(i)}/>
    }
    <button
      type="button"
      class="ghost add"
      on.click={@rule.clauses.push(Draft.of(Clause { measure: :attempts, threshold: 3 }))}
    >
      <Icon name={icons.plus}/>"Add a clause"
    </button>
    <ActionChoice action={edit @rule.action}/>
    <footer>
      <span class="effect" role="status">"Net " <Change figure={:net}/></span>
      <button type="button" on.click={draft.discard()}>"Cancel"</button>
      <button class="primary" disabled={@name.is_empty()} on.click={saved_rules.catch_up()}>
        "Save rule"
      </button>
    </footer>
  </form>
}

view ClauseBox(edit rule: Draft<Rule>, index: Size, edit tuning: Size?, on.remove) {
  live is_tuning = @tuning == index

  <div class="clause" role="group" aria-label="Clause {index + 1}">
    // allow(old-index): These fields never wait, and they start over when a clause is removed.
    <ClauseFields
      clause={edit @rule.clauses[index]}
      joiner={if index == 0 { "If" } else { "and" }}
      can_remove={@rule.clauses.size > 1}
      on.remove={on.remove()}
    />
    if @rule.clauses[index].value() is some(clause) {
      <p class="readback"><ClauseText clause={clause}/></p>
    } else {
      <p class="readback danger">
        "The results are waiting for a whole number, from 1 to 1,000,000."
      </p>
    }
    <button
      type="button"
      class="link tune"
      aria-expanded={@is_tuning}
      on.click={@tuning = if @is_tuning { none } else { index }}
    >
      if @is_tuning { "Hide other thresholds" } else { "Try other thresholds" }
    </button>
    if @is_tuning and @rule.value() is some(edited) {
      <Tuner
        key={edited.id}
        rule={edited}
        index={index}
        on.pick={@rule.clauses[index].threshold.set(value)}
      />
    }
  </div>
}

view ActionChoice(edit action: Draft<Action>) {
  <div class="ending">
    <span class="joiner">"then"</span>
    <div class="segmented" role="group" aria-label="Action">
      for choice in Action.all {
        <button
          type="button"
          aria-pressed={@action.value() == choice}
          on.click={@action.set(choice)}
        >
          {choice.label}
        </button>
      }
    </div>
    <small class="muted">
      if @action.value() is some(:review) {
        "It goes through, and a person checks it if there's time."
      } else {
        "It's refused on the spot."
      }
    </small>
  </div>
}
