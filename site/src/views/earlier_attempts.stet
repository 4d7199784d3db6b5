// A card's past as a decision saw it, with no labels and nothing that came later.
import fields
import extra/data_table
import ../engine/purchase { Attempt, Time }
import ../month/calendar { span_name }
import ./numbers { exact_dollars }

data Row { position: Int, ago: Int, shop: Text, place: Text, cents: Int, is_declined: Bool }
Row is fields.Fields

// The shop takes the rest, and at least 120 pixels, which just fits a small phone.
const columns = [
  data_table.column("ago", "Ago", width: 80),
  data_table.column("shop", "Shop", cell_class: "wrap"),
  data_table.column("cents", "Spent", width: 90, cell_class: "wrap"),
]

fn row_of(position: Int, attempt: Attempt, now: Time) -> Row {
  shop = attempt.purchase.shop
  Row {
    position,
    ago: now - attempt.purchase.at,
    shop: shop.name,
    place: shop.place.label(),
    cents: attempt.purchase.cents,
    is_declined: attempt.outcome == :declined,
  }
}

pub view EarlierAttempts(past: [Attempt], now: Time) {
  live rows = List.filled_by(past.size, i => row_of(i, past[i], now))
  live table =
    data_table.table(@rows, row => "{row.position}", columns, default_sort: "ago", is_paged: false)

  <section class="earlier">
    <h3>"All that the rules could see"</h3>
    <data_table.Table
      table={@table}
      label="Earlier attempts"
      empty="This is the card's first purchase."
      cards={false}
      style.max-height="26rem"
    >
      view cell(row, field) {
        match field {
          "ago" => "{span_name(row.ago)}"
          "shop" => <span class="shop">"{row.shop} "<small class="muted">{row.place}</small></span>
          _ if row.is_declined => <span>
            <small>"Declined "</small><del><Amount cents={row.cents}/></del>
          </span>
          else => <Amount cents={row.cents}/>
        }
      }
    </data_table.Table>
  </section>
}

view Amount(cents: Int) {
  <span class.long={cents >= 10_000 * 100}>{exact_dollars(cents)}</span>
}
