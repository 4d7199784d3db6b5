// Compares the rules, and lists the thefts that only one of them caught.
import fields
import extra/data_table
import ../desk/open_card
import ../desk/purchases
import ../desk/results
import ../desk/settings
import ../desk/trials { trials }
import ../scoring/balance { Score }
import ../scoring/breakdown { theft_truth }
import ../scoring/totals { Totals }
import ./card_list { CardList }
import ./numbers { dollars }
import ./rule_parts { RuleTag }

data Row {
  position: Size,
  name: Text,
  caught: Int,
  alone: Int,
  prevented: Int,
  customers: Int,
  reviews: Int,
  worth: Int?,
}

Row is fields.Fields

const columns = [
  data_table.column("name", "Rule", cell_class: "wrap"),
  data_table.column("caught", "Caught"),
  data_table.column("alone", "Alone"),
  data_table.column("prevented", "Prevented"),
  data_table.column("customers", "Good declined"),
  data_table.column("reviews", "Reviews"),
  data_table.column("worth", "Worth"),
]

fn row_of(position: Size, without: Score?) -> Row {
  credit = results.credits[position]
  Row {
    position,
    name: results.rules[position].name,
    caught: credit.caught,
    alone: credit.caught_alone.size,
    prevented: credit.prevented,
    customers: credit.customers_declined,
    reviews: credit.reviews,
    worth: without.map(score => settings.net_benefit(results.score) - settings.net_benefit(score)),
  }
}

pub view RuleReport() {
  live positions =
    List.filled_by(results.rules.size, i => Size(i)).filter(i => results.rules[i].is_on)

  if @positions.is_empty() {
    <p class="panel empty">"Switch a rule on to see what it catches."</p>
  } else {
    <div class="report">
      <Comparison positions={@positions}/>
      <section class="panel">
        <hgroup>
          <h2>"Caught by only one rule"</h2>
          <p>"No other rule fired on any of the thief's purchases."</p>
        </hgroup>
        for position in @positions { <SoleCatches position={position}/> }
      </section>
    </div>
  }
}

view Comparison(positions: List<Size>) {
  live without_each = trials(positions.map(i => results.rules[..i] + results.rules[i + 1..]))
  live rows = List.filled_by(positions.size, i => row_of(positions[i], @without_each.scores.get(i)))
  live table = data_table.table(@rows, row => "{row.position}", columns)

  // Millions need a wider table, so its rows become cards whenever the panel is narrow.
  live has_millions =
    @rows.any(row => max(row.prevented, (row.worth else 0).abs()) >= 1_000_000 * 100)

  alone = @rows.sum(row => row.alone)

  <section class="card panel comparison">
    <hgroup>
      <h2>"What each rule adds"</h2>
      <p>
        "{results.totals.caught.with_noun("theft", "thefts")} caught: {alone.with_commas()} by one rule alone, and "
        "{(results.totals.caught - alone).with_commas()} by several. Rules overlap, but the total counts each theft once."
      </p>
    </hgroup>
    <data_table.Table
      table={@table}
      label="Rules compared"
      class={if @has_millions { "in-pane" } else { "" }}
    >
      view cell(row, field) {
        match field {
          "name" => <span class="named"><RuleTag position={row.position}/>{row.name}</span>
          "prevented" => "{dollars(row.prevented)}"
          "worth" => <strong class.danger={(row.worth else 0) < 0}>
            {row.worth.map(dollars) else "…"}
          </strong>
          else => "{@table.cell_text(row, field)}"
        }
      }
    </data_table.Table>
    if @table.page_count > 1 { <data_table.Footer table={@table}/> }
    <small class="muted">
      "A rule's worth is how far the net benefit falls when the {purchases.words.noun} is replayed without it."
    </small>
  </section>
}

view SoleCatches(position: Size) {
  credit = results.credits[position]

  <div class="sole">
    <h3 class="named"><RuleTag position={position}/>{results.rules[position].name}</h3>
    <div class="catches">
      if credit.caught == 0 {
        <p class="muted">"It caught nothing."</p>
      } else if credit.caught_alone.is_empty() {
        <p class="muted">"Another rule also caught each of its thefts."</p>
      }
      <CardList cards={credit.caught_alone}>
        view item(card) {
          case = results.cases[card]
          fraud = dollars(Totals.of([case]).fraud())
          <button class="catch" on.click={open_card.show_theft(card)}>
            {case.holder}
            <small>
              if theft_truth(case) is some(:told(story)) {
                "{story.label}, {fraud}"
              } else {
                {fraud}
              }
            </small>
          </button>
        }
      </CardList>
    </div>
  </div>
}
