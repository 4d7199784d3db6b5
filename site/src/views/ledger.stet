// The sum behind the net benefit. Each estimate is a field in the line that it prices.
import ../desk/results
import ../desk/settings
import ../scoring/balance { Balance }
import ./numbers { exact_dollars }

pub view Ledger() {
  totals = results.totals
  estimates = settings.estimates
  checked = results.score.workload(estimates).checked
  balance = Balance.of(results.score, estimates)

  <section class="panel ledger">
    <hgroup>
      <h2>"Is it worth it?"</h2><p>"The prices are estimates, so put in your own."</p>
    </hgroup>
    <ul>
      <Entry label="Losses prevented" cents={balance.prevented}>"Fraud that was declined"</Entry>
      <Entry label="Recovered after review" cents={balance.recovered}>
        <input
          class="inline"
          aria-label="Percent recovered"
          inputmode="numeric"
          value={estimates.recovered_percent}
          on.change={settings.change_estimates(it => it.recovered_percent = value)}
        />
        "% of {exact_dollars(checked.fraud_cents)}"
      </Entry>
      <Entry label="Good customers declined" cents={-balance.customer_cost}>
        "{totals.customers_declined.with_commas()} × $"
        <input
          class="inline"
          aria-label="Cost of a declined customer"
          inputmode="numeric"
          value={estimates.customer_dollars}
          on.change={settings.change_estimates(it => it.customer_dollars = value)}
        />
      </Entry>
      <Entry label="Reviews checked" cents={-balance.review_cost}>
        "{checked.reviews.with_commas()} × $"
        <input
          class="inline"
          aria-label="Cost of a review"
          inputmode="numeric"
          value={estimates.review_dollars}
          on.change={settings.change_estimates(it => it.review_dollars = value)}
        />
      </Entry>
      <li class="net">"Net benefit"<span class="amount">{exact_dollars(balance.net())}</span></li>
    </ul>
  </section>
}

view Entry(label: Str, cents: Int, children: view()) {
  <li>
    <div>{label}<small>children()</small></div>
    <span class="amount">{exact_dollars(cents)}</span>
  </li>
}
