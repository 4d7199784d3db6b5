// The fields of one clause. Only those that its measure uses are drawn.
import editing { Draft }
import icons { Icon }
import ../engine/clause { Clause, Comparison, Measure, Unit, least_history }
import ../engine/window { Period, Scope }

pub view ClauseFields(edit clause: Draft<Clause>, joiner: Str, can_remove: Bool, on.remove) {
  live measure = @clause.measure.value() else panic("the list of measures has no blank")

  // A threshold of 500 made sense in dollars, but wouldn't as a number of shops.
  fn choose(chosen: Measure) {
    if chosen.unit != @measure.unit {
      @clause.threshold.set(if chosen.unit == :count { 3 } else { 500 })
      if chosen.unit == :percent { @clause.window.period.set(:days_30) }
    }

    // This measure has no "Each under", so a mistake there couldn't be put right.
    if chosen == :amount and @clause.window.value() is none { @clause.window.under.set(none) }

    @clause.measure.set(chosen)
  }

  <div class="measure">
    <span class="joiner">{joiner}</span>
    <select name="measure" aria-label="Measure" value={@measure} on.change={choose(value)}>
      for choice in Measure.all { <option value={choice.name}>{choice.label}</option> }
    </select>
    <button
      type="button"
      class="ghost icon small remove"
      aria-label="Remove this clause"
      disabled={not can_remove}
      on.click={on.remove()}
    >
      <Icon name={icons.x}/>
    </button>
  </div>
  <div class="fields">
    <LimitFields clause={edit @clause} unit={@measure.unit}/>
    <WindowFields clause={edit @clause} measure={@measure}/>
    <label>
      "Stays true for"
      <select name="memory" value={edit @clause.memory}>
        <option value="">"this purchase only"</option>
        for period in Period.all { <option value={period.name}>{period.label}</option> }
      </select>
    </label>
  </div>
  if hint(@measure) is some(text) { <small class="muted">{text}</small> }
}

view LimitFields(edit clause: Draft<Clause>, unit: Unit) {
  <select name="comparison" aria-label="Comparison" value={edit @clause.comparison}>
    for comparison in Comparison.all {
      <option value={comparison.name}>{comparison.label}</option>
    }
  </select>

  // A message about the number is drawn after its label, where there's room.
  <label>
    <div class="input">
      if unit == :dollars { <span>"$"</span> }
      <input
        name="threshold"
        aria-label="Threshold"
        inputmode="numeric"
        required
        value={edit @clause.threshold}
      />
      if unit == :percent { <span>"%"</span> }
    </div>
  </label>
}

view WindowFields(edit clause: Draft<Clause>, measure: Measure) {
  if measure != :amount {
    <label>
      "Within"
      <select name="period" value={edit @clause.window.period}>
        for period in Period.all { <option value={period.name}>{period.label}</option> }
      </select>
    </label>
    <label>
      "Each under"
      <div class="input">
        <span>"$"</span>
        <input
          name="under"
          inputmode="numeric"
          placeholder="any amount"
          value={edit @clause.window.under}
        />
      </div>
    </label>
  }
  <label>
    "Made"
    <select name="scope" value={edit @clause.window.scope}>
      for scope in Scope.all { <option value={scope.name}>{scope.label}</option> }
    </select>
  </label>
}

fn hint(measure: Measure) -> Text? {
  match measure {
    :amount => none
    :attempts | :shops => "This purchase counts, and so do declined ones."
    :countries => "This purchase counts, and so do declined ones. Online isn't a country."
    :declines => "These are earlier purchases that any of your rules declined."
    :spent | :spent_plus_this => "A declined purchase is never money spent."
    :versus_average | :versus_largest =>
      "It needs {least_history} earlier purchases that went through."
  }
}
