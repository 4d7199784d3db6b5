// Steps through one card's month, showing each decision beside all that it could see.
import icons { Icon }
import widgets/dialog
import ../desk/open_card
import ../desk/purchases
import ../desk/results
import ../desk/settings
import ../engine/purchase { Time }
import ../month/calendar { day_of }
import ../scoring/card { Truth }
import ../scoring/case { Line }
import ./earlier_attempts { EarlierAttempts }
import ./numbers { exact_dollars, share }
import ./reasons { Reasons }
import ./rule_parts { tone }

pub view CardReplay(card: Size, start: Size) {
  var step = start
  live case = results.cases[card]

  fn move(by: Int) { @step = (@step + by).clamp(0, @case.lines.size - 1) }

  live past = @case.lines[..@step].map(line => line.attempt)
  live line = @case.lines[@step]

  <dialog.Dialog
    class="replay"
    aria-label="{@case.holder}'s card"
    on.close={open_card.close()}
    on.keydown.left={move(-1)}
    on.keydown.right={move(1)}
  >
    <div class="top">
      <h2>"{@case.holder}'s card"</h2>
      <Stepper step={@step} count={@case.lines.size} on.move={move(value)}/>
      <button class="ghost icon" aria-label="Close" on.click={open_card.close()}>
        <Icon name={icons.x}/>
      </button>
    </div>
    <Timeline lines={@case.lines} step={edit @step}/>
    <Verdict line={@line}/>
    if results.backlog.ahead_of(card, @step) is some(ahead) {
      <Unchecked ahead={ahead} at={@line.attempt.purchase.at}/>
    }
    <div class="evidence">
      <Reasons rules={results.rules} past={@past} attempt={@line.attempt}/>
      <EarlierAttempts past={@past} now={@line.attempt.purchase.at}/>
    </div>
  </dialog.Dialog>
}

view Stepper(step: Size, count: Size, on.move: Int) {
  <div class="stepper">
    <button
      class="icon"
      aria-label="Previous purchase"
      aria-disabled={step == 0}
      on.click={on.move(-1)}
    >
      <Icon name={icons.chevron_left}/>
    </button>
    <span class="step" role="status">
      "Purchase {(step + 1).with_commas()} of {count.with_commas()}"
    </span>
    <button
      class="icon"
      aria-label="Next purchase"
      autofocus
      aria-disabled={step == count - 1}
      on.click={on.move(1)}
    >
      <Icon name={icons.chevron_right}/>
    </button>
  </div>
}

const bars_on_a_phone = 70

view Timeline(lines: [Line], edit step: Size) {
  // A busy card's bars scroll sideways, and the one that's chosen stays in view.
  task follow_step {
    run while lines.size > bars_on_a_phone
    restart on @step

    Window.scroll_into_view("chosen-purchase")
  }

  largest = lines.map(line => line.attempt.purchase.cents).max() else return

  <div class="timeline">
    for i, line in lines key i {
      purchase = line.attempt.purchase
      summary = "{purchases.calendar.moment_name(purchase.at)}: {exact_dollars(purchase.cents)} at {purchase.shop.name}"
      <button
        class="plain {tone(line.truth.is_fraud(), line.attempt.outcome)}"
        class.future={i > @step}
        id={if i == @step { "chosen-purchase" } else { none }}
        tabindex="-1"
        aria-pressed={i == @step}
        aria-label={summary}
        data-tip={summary}
        on.click={@step = i}
      >
        <span style.height="{share(purchase.cents, largest)}%"></span>
      </button>
    }
  </div>
  <ul class="legend">
    <li class="ordinary">"Honest"</li>
    <li class="honest">"Honest, but a rule fired"</li>
    <li class="prevented">"Fraud declined"</li>
    <li class="flagged">"Fraud reviewed"</li>
    <li class="missed">"Fraud missed"</li>
    <li class="unseen">"Still to come, so no rule sees it"</li>
  </ul>
}

fn explanation(truth: Truth) -> Str {
  match truth {
    :told(story) => story.blurb
    :fraud => "Your file labels it fraud."
    :honest => "Your file labels it honest."
  }
}

view Verdict(line: Line) {
  purchase = line.attempt.purchase

  <div class="verdict {tone(line.truth.is_fraud(), line.attempt.outcome)}">
    <p>
      <strong>
        "{line.attempt.outcome.label}: {exact_dollars(purchase.cents)} at {purchase.shop.name}"
      </strong>
      <small>"{purchases.calendar.moment_name(purchase.at)} · {purchase.shop.place.label()}"</small>
    </p>
    <p>
      <strong>
        if line.truth.is_fraud() { "Really fraud" } else { "Really honest" }
      </strong>
      <small>{explanation(line.truth)}</small>
    </p>
  </div>
}

view Unchecked(ahead: Int, at: Time) {
  capacity = settings.estimates.reviews_a_day

  <p class="alert warning unchecked">
    "This review went unchecked. It was number {(ahead + 1).with_commas()} on "
    "{purchases.calendar.day_name(day_of(at))}, and your team can check {capacity.with_commas()} a day."
  </p>
}
