// The headline figures. While a rule is being edited, each says how far the edit has moved it.
import ../desk/purchases
import ../desk/results
import ../desk/settings
import ../scoring/balance { Score }
import ../scoring/totals { Totals }
import ./numbers { average, dollars, percent }

pub table Figure | label: Str                | tone: Literal | is_more_better: Bool {
  prevented      | "Losses prevented"        | "prevented"   | true
  customers      | "Good customers declined" | "honest"      | false
  reviews        | "Reviews a day"           | "flagged"     | false
  net            | "Net benefit"             | "overall"     | true
}

fn amount(figure: Figure, score: Score) -> Int {
  match figure {
    :prevented => score.totals.prevented
    :customers => score.totals.customers_declined
    :reviews => score.totals.reviews
    :net => settings.net_benefit(score)
  }
}

fn Figure.write(self, value: Int) -> Text {
  match self {
    :prevented | :net => dollars(value)
    :customers => value.with_commas()
    :reviews => average(value, purchases.calendar.days)
  }
}

fn context(figure: Figure, totals: Totals) -> Text {
  match figure {
    :prevented =>
      "{percent(totals.prevented, totals.fraud())} of {dollars(totals.fraud())} in fraud"
    :customers => "of {purchases.cards.size.with_noun("cardholder")}"
    :reviews => "{totals.reviews.with_commas()} in the {purchases.words.noun}"
    :net => "by your cost estimates"
  }
}

pub view Scoreboard() {
  <dl class="scoreboard">
    for figure in Figure.all {
      text = figure.write(amount(figure, results.score))
      <div class="score {figure.tone}">
        <dt>{figure.label}</dt>
        <dd class="figure" style.--letters={text.char_count()}>{text}</dd>
        <dd class="context">{context(figure, results.totals)}</dd>
        if results.saved_score is not none { <dd><Change figure={figure}/></dd> }
      </div>
    }
  </dl>
}

pub view Change(figure: Figure) {
  saved = results.saved_score else return
  difference = amount(figure, results.score) - amount(figure, saved)

  // One more review would round to nothing as a daily average.
  size = if figure == :reviews {
    "{difference.abs().with_commas()} {purchases.words.per}"
  } else {
    figure.write(difference.abs())
  }

  is_better = (difference > 0) == figure.is_more_better

  if difference == 0 {
    <span class="badge change">"No change"</span>
  } else {
    <span class="badge change" class.success={is_better} class.danger={not is_better}>
      if difference > 0 { "Up {size}" } else { "Down {size}" }
    </span>
  }
}
