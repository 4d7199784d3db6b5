// Writes out what the rules decided, as a CSV file that can be loaded again.
import csv
import ../engine/purchase { Outcome }
import ../engine/rule { Rule }
import ../engine/shop { Place }
import ../month/calendar { Calendar, clock_time, day_of }
import ../scoring/case { Case, Line }
import ../scoring/workload { Backlog }
import ./formulas { marked }
import ./row { Column }

pub const download_header: List<Text> =
  Column.all.map(column => column.name) + ["decision", "rules"]

pub fn decisions_csv(rules: [Rule], cases: [Case], backlog: Backlog, calendar: Calendar) -> Text {
  var sheet = csv.Writer.for_programs(',')
  sheet.write_row(download_header)
  for (card, step) in in_order(cases) {
    line = cases[card].lines[step]
    is_unchecked = backlog.ahead_of(card, step) is not none
    sheet.write_row(
      purchase_cells(cases[card].holder, line, calendar) + [
        decision(line.attempt.outcome, is_unchecked),
        marked(line.attempt.fired.map(position => rules[position].name).join("; ")),
      ]
    )
  }

  // Without this mark, Excel misreads a name such as Taquería.
  "\u{feff}{sheet.take_text()}"
}

// Each purchase's card and step: by time, then card, then the card's own order.
fn in_order(cases: [Case]) -> List<(Size, Size)> {
  var all = List<(Size, Size)>()
  for card, case in cases {
    for step in 0..case.lines.size { all.push((card, step)) }
  }

  all.sorted_by(
    ((card, step)) => (
      cases[card].lines[step].attempt.purchase.at,
      cases[card].sort_name[..],
      cases[card].holder[..],
      step,
    )
  )
}

fn purchase_cells(holder: Str, line: Line, calendar: Calendar) -> List<Text> {
  purchase = line.attempt.purchase
  Column.all.map(column => match column {
    :card => marked(holder)
    :time => "{calendar.date(day_of(purchase.at))} {clock_time(purchase.at)}:{(purchase.at % 60).zero_pad(2)}"
    :amount => "{purchase.cents / 100}.{(purchase.cents % 100).zero_pad(2)}"
    :shop => marked(purchase.shop.name)
    :place => place_cell(purchase.shop.place)
    :category => "{purchase.category.name}"
    :label => if line.truth.is_fraud() { "fraud" } else { "honest" }
  })
}

fn place_cell(place: Place) -> Text {
  match place {
    :online => "online"
    :home => "US"
    :abroad(country) => country
  }
}

table decision(outcome: Outcome, is_unchecked: Bool) -> Str {
  :approved | _     => "approved"
  :declined | _     => "declined"
  :reviewed | false => "review_checked"
  :reviewed | true  => "review_unchecked"
}
