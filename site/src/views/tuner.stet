// Replays the month at several thresholds for one clause, and lets the analyst pick one.
import ../desk/saved_rules
import ../desk/settings
import ../desk/thresholds { nearby_thresholds }
import ../desk/trials { trials }
import ../engine/clause { Clause, Threshold }
import ../engine/rule { Rule }
import ../scoring/balance { Score }
import ../scoring/totals { Totals }
import ./numbers { dollars, share, short_dollars }
import ./wording { threshold_of }

fn with_threshold(take rule: Rule, index: Size, threshold: Threshold) -> Rule {
  rule.clauses[index].threshold = threshold
  rule
}

// The cents at the bottom and the top of the chart, which always takes in zero.
data Scale { low: Int, high: Int }

fn Scale.length(self, cents: Int) -> F64 { share(cents.abs(), @high - @low) }

fn Scale.level(self, cents: Int) -> F64 { @length(cents - @low) }

// A narrow chart's column has room for six characters.
fn is_long(label: Str) -> Bool { label.char_count() > 6 }

pub view Tuner(rule: Rule, index: Size, on.pick: Threshold) {
  live clause = rule.clauses[index]

  // The bars stay where they are while she picks among them, unless she picks one at an end.
  var center = rule.clauses[index].threshold
  live choices = nearby_thresholds(@center, @clause.measure.unit)

  task recenter {
    restart on @clause.threshold, @clause.measure

    if not @choices[1..@choices.size - 1].has(@clause.threshold) { @center = @clause.threshold }
  }

  live tried =
    trials(@choices.map(choice => saved_rules.book.rules_with(with_threshold(rule, index, choice))))
  live scores: List<Score> = if @tried.is_done { @tried.scores } else { [] }
  live nets = @scores.map(score => settings.net_benefit(score))
  live scale = Scale { low: min(@nets.min() else 0, 0), high: max(@nets.max() else 0, 0) }
  live labels = @choices.map(threshold => threshold_of(Clause { ..@clause, threshold }))

  <figure class="tuner">
    <figcaption>"Net benefit of all your rules, at each threshold"</figcaption>
    <div
      class="bars"
      class.long-nets={@nets.any(net => is_long(short_dollars(net)))}
      class.long-thresholds={@labels.any(is_long)}
    >
      for i, threshold in @choices key threshold {
        <Choice
          label={@labels[i]}
          score={@scores.get(i)}
          scale={@scale}
          aria-pressed={threshold == @clause.threshold}
          on.click={on.pick(threshold)}
        />
      }
    </div>
  </figure>
}

fn summary(totals: Totals) -> Text {
  customers = totals.customers_declined.with_noun("good customer", "good customers")
  "{dollars(totals.prevented)} prevented, {customers} declined, {totals.reviews.with_noun("review", "reviews")}"
}

view Choice(label: Str, score: Score?, scale: Scale, ...button) {
  net = score.map(it => settings.net_benefit(it))
  <button
    type="button"
    class="plain {if (net else 0) < 0 { "missed" } else { "prevented" }}"
    data-tip={score.map(it => summary(it.totals))}
    ...
  >
    <span class="net">{net.map(short_dollars) else "…"}</span>
    <span class="track">
      <span
        class="bar"
        style.bottom="{scale.level(min(net else 0, 0))}%"
        style.height="{scale.length(net else 0)}%"
      ></span>
      <span class="zero" style.bottom="{scale.level(0)}%"></span>
    </span>
    <span class="threshold">{label}</span>
  </button>
}
