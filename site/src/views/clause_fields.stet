// The fields of one clause. Only those that its measure uses are drawn.
import icons { Icon }
import ../engine/clause { Clause, Comparison, Measure, least_history }
import ../engine/window { Period, Scope }

pub view ClauseFields(edit clause: Clause, joiner: Str, can_remove: Bool, on.remove) {
  // A threshold of 500 made sense in dollars, but wouldn't as a number of shops.
  fn choose(measure: Measure) {
    if measure.unit != @clause.measure.unit {
      @clause.threshold = if measure.unit == :count { 3 } else { 500 }
      if measure.unit == :percent { @clause.window.period = :days_30 }
    }

    @clause.measure = measure
  }

  <div class="measure">
    <span class="joiner">{joiner}</span>
    <select name="measure" aria-label="Measure" value={@clause.measure} on.change={choose(value)}>
      for measure in Measure.all { <option value={measure.name}>{measure.label}</option> }
    </select>
    <button
      type="button"
      class="ghost icon small remove"
      aria-label="Remove this clause"
      disabled={not can_remove}
      on.click={on.remove()}
    >
      <Icon name={icons.x}/>
    </button>
  </div>
  <div class="fields">
    <LimitFields clause={edit @clause}/>
    <WindowFields clause={edit @clause}/>
    <label>
      "Stays true for"
      <select name="memory" value={edit @clause.memory}>
        <option value="">"this purchase only"</option>
        for period in Period.all { <option value={period.name}>{period.label}</option> }
      </select>
    </label>
  </div>
  if hint(@clause.measure) is some(text) { <small class="muted">{text}</small> }
}

view LimitFields(edit clause: Clause) {
  <select name="comparison" aria-label="Comparison" value={edit @clause.comparison}>
    for comparison in Comparison.all {
      <option value={comparison.name}>{comparison.label}</option>
    }
  </select>
  <div class="input">
    if @clause.measure.unit == :dollars { <span>"$"</span> }
    <input
      name="threshold"
      aria-label="Threshold"
      inputmode="numeric"
      required
      value={edit @clause.threshold}
    />
    if @clause.measure.unit == :percent { <span>"%"</span> }
  </div>
}

view WindowFields(edit clause: Clause) {
  if @clause.measure != :amount {
    <label>
      "Within"
      <select name="period" value={edit @clause.window.period}>
        for period in Period.all { <option value={period.name}>{period.label}</option> }
      </select>
    </label>
    <label>
      "Each under"
      <div class="input">
        <span>"$"</span>
        <input
          name="under"
          inputmode="numeric"
          placeholder="any amount"
          value={edit @clause.window.under}
        />
      </div>
    </label>
  }
  <label>
    "Made"
    <select name="scope" value={edit @clause.window.scope}>
      for scope in Scope.all { <option value={scope.name}>{scope.label}</option> }
    </select>
  </label>
}

fn hint(measure: Measure) -> Text? {
  match measure {
    :amount => none
    :attempts | :shops => "This purchase counts, and so do declined ones."
    :countries => "This purchase counts, and so do declined ones. Online isn't a country."
    :declines => "These are earlier purchases that any of your rules declined."
    :spent | :spent_plus_this => "A declined purchase is never money spent."
    :versus_average | :versus_largest =>
      "It needs {least_history} earlier purchases that went through."
  }
}
