// Why a file isn't loaded, and how that's put.
import csv
import ../month/calendar { most_days }
import ./row { BadCells, Column }

pub const most_purchases = 100_000
pub const most_on_a_card = 1_000

pub type Fault = not_csv(csv.ErrorKind) | too_many_cells | bad_cells(BadCells)

// `line` is the line of the text on which the row starts, counted from 1.
pub data BadRow { line: Int, fault: Fault }

// These are in the order in which they're looked for, which read_batch sets.
pub type Refusal =
  | not_text
  | bad_header(BadRow)
  | missing_columns(List<Column>)
  | repeated_columns(List<Column>)
  | too_many_purchases
  | bad_rows(count: Int, first: List<BadRow>)
  | ambiguous_alias(Text)
  | no_purchases
  | too_many_days(Int)
  | too_many_on_a_card(holder: Text, count: Int)

pub fn BadRow.text(self) -> Text {
  fault: Text = match @fault {
    :not_csv(kind) => "{kind.message()}"
    :too_many_cells => "it has more cells than the header, so a comma may need quotes around it"
    :bad_cells(cells) => cells.text()
  }

  "Line {@line}: {fault}."
}

fn names_of(columns: [Column]) -> Text { columns.map(column => "“{column.name}”").join(", ") }

pub fn Refusal.text(self) -> Text {
  match self {
    :not_text => "It can't be read as UTF-8 text. In a spreadsheet, save it as CSV UTF-8."
    :bad_header(row) => "Its first row can't be read. {row.text()}"
    :missing_columns(columns) => "Its first row has no column for {names_of(columns)}."
    :repeated_columns(columns) => "Its first row has more than one column for {names_of(columns)}."
    :bad_rows(count, first) if count > first.size =>
      "It has {count.with_commas()} bad rows. These are the first {first.size}."
    :bad_rows(count, _) => "It has {count.with_noun("bad row")}."
    :ambiguous_alias(alias) => "It has a full card number that would be called “{alias}”, and a card whose name already begins that way. Nobody can tell whether they're the same card."
    :no_purchases => "It has no purchases."
    :too_many_on_a_card(holder, count) => "It has {count.with_commas()} purchases on the card “{holder}”, and a card may have {most_on_a_card.with_commas()}."
    :too_many_days(count) => "It has {count.with_commas()} days, from its earliest date to its latest, and a file may have {most_days}."
    :too_many_purchases => "It has more than {most_purchases.with_commas()} purchases, which is the most that a file may have."
  }
}
