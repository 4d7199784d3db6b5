// The headline figures.
import ../desk/desk
import ../month/calendar { days_in_month }
import ./numbers { average, dollars, percent }

pub view Scoreboard() {
  totals = desk.totals

  <dl class="scoreboard">
    <Score label="Losses prevented" figure={dollars(totals.prevented)} class="prevented">
      "{percent(totals.prevented, totals.fraud())} of {dollars(totals.fraud())} in fraud"
    </Score>
    <Score label="Good customers declined" figure="{totals.customers_declined}" class="honest">
      "of {desk.cards.size} cardholders"
    </Score>
    <Score label="Reviews a day" figure={average(totals.reviews, days_in_month)} class="flagged">
      "{totals.reviews.with_commas()} in the month"
    </Score>
  </dl>
}

view Score(label: Str, figure: Str, children: view(), ...div) {
  <div class="score" ...>
    <dt>{label}</dt>
    <dd class="figure">{figure}</dd>
    <dd class="context">children()</dd>
  </div>
}
