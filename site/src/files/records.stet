// Splits CSV text into records, and goes on past any that's malformed.
import csv

pub type Record = cells([Text]) | not_csv(csv.ErrorKind)

// `visit` gets the line on which each record starts, counted from 1.
pub fn for_each_record<E>(text: Str, visit: fn(Int, Record) fails E) {
  strict = csv.repair(text, ',', csv.Leniency { trim_around_quotes: true })
  var lines = strict.split('\n'), reader = csv.line_reader(',')

  // A quote that's left open then spoils only its own row, so the other bad ones can be counted.
  reader.reread_after_error = true
  reader.max_row_bytes = strict.size + 1

  loop {
    step = if reader.reread_next() is some(again) {
      again
    } else if lines.next() is some(line) {
      reader.add_line(line)
    } else if reader.is_mid_row() {
      reader.end()
    } else {
      break
    }

    match step {
      :row => visit(reader.line, :cells(reader.row))
      :invalid(kind) => visit(reader.line, :not_csv(kind))
      :need_input => {}
    }
  }
}
