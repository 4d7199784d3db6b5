// Why a file isn't loaded, and how that's put.
import csv
import ./row { Column }

pub const most_purchases = 100_000

pub type Fault = not_csv(csv.ErrorKind) | too_many_cells | bad_cells(List<Column>)

// `line` is the line of the text on which the row starts, counted from 1.
pub data BadRow { line: Int, fault: Fault }

pub type Refusal =
  | bad_header(BadRow)
  | missing_columns(List<Column>)
  | repeated_columns(List<Column>)
  | bad_rows(count: Int, first: List<BadRow>)
  | too_many_purchases

pub fn BadRow.text(self) -> Text {
  fault: Text = match @fault {
    :not_csv(kind) => "{kind.message()}"
    :too_many_cells => "it has more cells than the header, so a comma may need quotes around it"
    :bad_cells(columns) => columns.map(column => "{column.name} {column.fault}").join("; ")
  }

  "Line {@line}: {fault}."
}

fn names_of(columns: [Column]) -> Text { columns.map(column => "“{column.name}”").join(", ") }

pub fn Refusal.text(self) -> Text {
  match self {
    :bad_header(row) => "Its first row can't be read. {row.text()}"
    :missing_columns(columns) => "Its first row has no column for {names_of(columns)}."
    :repeated_columns(columns) => "Its first row has more than one column for {names_of(columns)}."
    :bad_rows(count, first) if count > first.size =>
      "It has {count.with_commas()} bad rows. These are the first {first.size}."
    :bad_rows(count, _) => "It has {count.with_noun("bad row")}."
    :too_many_purchases => "It has more than {most_purchases.with_commas()} purchases, which is the most that a file may have."
  }
}
