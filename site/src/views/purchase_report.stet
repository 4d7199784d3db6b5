// Every purchase that was fraud or set off a rule, to search, filter and sort.
import fields
import extra/data_table
import ../desk/open_card
import ../desk/purchases
import ../desk/results
import ../engine/purchase { Time }
import ../month/calendar { Calendar }
import ../scoring/case { Case }
import ./numbers { exact_dollars }
import ./rule_parts { RuleTag, tone }

// The search finds this without its commas, which it wouldn't a number of cents.
type Usd = Decimal(2)

// A column sorts by a number, and the search needs the text that's drawn for it too.
data Row {
  card: Size,
  step: Size,
  holder: Text,
  at: Time,
  at_text: Text,
  shop: Text,
  amount: Usd,
  amount_text: Text,
  truth: Text,
  story: Text,
  outcome: Text,
}

Row is fields.Fields

const columns = [
  data_table.column("holder", "Cardholder"),
  data_table.column("at", "When", searchable: false, also_shows: ["at_text"]),
  data_table.column("amount", "Purchase", also_shows: ["amount_text", "shop"]),
  data_table.column("truth", "Truth", filter: true, also_shows: ["story"]),
  data_table.column("outcome", "Decision", filter: true),
]

fn notable_rows(cases: [Case], calendar: Calendar) -> List<Row> {
  var rows = List<Row>()
  for card, case in cases {
    for step, line in case.lines {
      if not line.truth.is_fraud() and line.attempt.outcome == :approved { continue }
      purchase = line.attempt.purchase
      rows.push(Row {
        card,
        step,
        holder: case.holder,
        at: purchase.at,
        at_text: calendar.moment_name(purchase.at),
        shop: purchase.shop.name,
        amount: Usd.units(purchase.cents),
        amount_text: exact_dollars(purchase.cents),
        truth: if line.truth.is_fraud() { "Fraud" } else { "Honest" },
        story: line.truth.story()?.label else "",
        outcome: line.attempt.outcome.label,
      })
    }
  }

  rows
}

pub view PurchaseReport() {
  live rows = notable_rows(results.cases, purchases.calendar)
  live table =
    data_table.table(@rows, row => "{row.card}-{row.step}", columns, default_sort: "-amount")

  <section class="card panel">
    <hgroup>
      <h2>"Purchases worth a look"</h2><p>"These were fraud, or set off a rule, or both."</p>
    </hgroup>
    <data_table.DataTable table={@table} label="Purchases">
      view cell(row, field) { <Cell row={row} field={field}/> }
    </data_table.DataTable>
  </section>
}

view Cell(row: Row, field: Str) {
  line = results.cases[row.card].lines[row.step]

  match field {
    "holder" => <button
      class="link row-link"
      on.click={open_card.show_purchase(row.card, row.step)}
    >
      {row.holder}
    </button>
    "at" => "{row.at_text}"
    "amount" => <span>
      "{row.amount_text} "<small class="muted"><span class="shop">{row.shop}</span></small>
    </span>
    "truth" => <span>"{row.truth} "<small class="muted">{row.story}</small></span>
    else => <span class="decision">
      <span class="badge {tone(line.truth.is_fraud(), line.attempt.outcome)}">{row.outcome}</span>
      for position in line.attempt.fired {
        <RuleTag position={position} data-tip={results.rules[position].name}/>
      }
    </span>
  }
}
