// A bar for each day's reviews, against what the team can handle.
import ../desk/purchases
import ../desk/results
import ../desk/settings
import ../scoring/breakdown { DayLoad, daily_reviews }
import ../scoring/workload { Pile }
import ./numbers { exact_dollars, share }

pub view ReviewLoad() {
  live days = daily_reviews(results.cases, purchases.calendar.days)
  live capacity = settings.estimates.reviews_a_day
  live busiest = @days.map(load => load.total()).max() else 0
  live top = max(@busiest, @capacity)
  live days_over = @days.count(load => load.total() > @capacity)
  live is_crowded = @days.size > 31
  live unchecked = results.score.workload(settings.estimates).unchecked

  <section class="panel review-load">
    <hgroup>
      <h2>"Daily review load"</h2>
      <p>
        "Your team can check "
        <input
          class="inline"
          aria-label="Reviews your team can do in a day"
          inputmode="numeric"
          value={@capacity}
          on.change={settings.change_estimates(it => it.reviews_a_day = value)}
        />
        " a day. "
        <strong>
          if @days_over == 0 {
            "No day goes over."
          } else {
            "That's too few on {@days_over.with_noun("day", "days")}."
          }
        </strong>
      </p>
      <p class="unchecked">{unchecked_text(@unchecked)}</p>
    </hgroup>
    <div class="chart" class.crowded={@is_crowded}>
      for number, load in @days key number {
        // Longer numbers would run into each other.
        <DayBar
          number={number}
          load={load}
          top={@top}
          shows_count={@busiest < 100 and not @is_crowded}
        />
      }
      <div class="capacity" style.bottom="{share(@capacity, @top)}%"></div>
    </div>
    <ul class="legend">
      <li class="flagged">"{@days.sum(load => load.fraud).with_commas()} fraud"</li>
      <li class="honest">"{@days.sum(load => load.honest).with_commas()} honest"</li>
    </ul>
  </section>
}

fn unchecked_text(pile: Pile) -> Text {
  when = purchases.words.during
  if pile.reviews == 0 { return "No review went unchecked {when}." }
  reviews = pile.reviews.with_noun("review", "reviews")
  "{reviews} went unchecked {when}, holding {exact_dollars(pile.fraud_cents)} of fraud."
}

// Each date needs a sixth of the chart's width, up to the next one or the chart's end.
fn has_date(number: Int, day_count: Int) -> Bool {
  step = day_count.ceil_div(6)
  number % step == 0 and number + step <= day_count
}

view DayBar(number: Int, load: DayLoad, top: Int, shows_count: Bool) {
  name = purchases.calendar.day_name(number)
  summary = "{name}: {load.fraud} fraud, {load.honest} honest"

  <div class="day" role="img" tabindex="0" aria-label={summary} data-tip={summary}>
    <div class="flagged" style.height="{share(load.fraud, top)}%"></div>
    <div class="honest" style.height="{share(load.honest, top)}%"></div>
    if load.total() > 0 and shows_count { <span class="count">"{load.total()}"</span> }
    if has_date(number, purchases.calendar.days) { <span class="date">{name}</span> }
  </div>
}
