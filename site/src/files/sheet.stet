// Reads a CSV file's text as rows: all of them, or none.
import unicode
import ./download { download_header }
import ./formulas { unmarked }
import ./records { for_each_record }
import ./refusal { BadRow, Fault, Refusal, most_purchases }
import ./row { BadCells, Column, Row }

const most_listed = 10

// `positions` has each column's place in a row, and `width` counts the ignored columns too.
data Header { positions: List<Size>, width: Size, is_download: Bool }

fn Header.read(cells: [Text]) -> Header {
  names = cells.map(cell => unicode.trim(cell).lower_ascii())
  missing = Column.all.filter(column => not names.has(column.name))
  if not missing.is_empty() { fail Refusal.missing_columns(missing) }

  repeated = Column.all.filter(column => names.count(name => name == column.name) > 1)
  if not repeated.is_empty() { fail Refusal.repeated_columns(repeated) }

  Header {
    positions: Column.all.filter_map(column => names.find(column.name)),
    width: names.size,
    is_download: names == download_header,
  }
}

fn Header.read_row(self, cells: [Text]) -> Row {
  // A comma that should have been in quotes would turn 1,000.00 into 1.
  if cells.size > @width { fail Fault.too_many_cells }

  chosen = @positions.map(position => @clean(cells.get(position) else ""))
  Row.read(chosen) catch BadCells(bad) { fail Fault.bad_cells(bad) }
}

// A download has a ' before whatever would run as a formula. In another file, that's just a letter.
fn Header.clean(self, cell: Str) -> Text {
  text = unicode.trim(cell)
  if @is_download { unmarked(text) } else { text }
}

// What has been read so far. Only the first few bad rows are kept.
data Sheet {
  header: Header? = none,
  rows: List<Row> = [],
  bad_count: Int = 0,
  bad_rows: List<BadRow> = [],
}

fn Sheet.add(edit self, line: Int, cells: [Text]) {
  // A spreadsheet saves a blank row as a line of commas.
  if cells.all(cell => unicode.trim(cell).is_empty()) { return }

  some(header) = @header else {
    @header = Header.read(cells)
    return
  }

  row = header.read_row(cells) catch fault {
    @add_fault(line, fault)
    return
  }

  if @rows.size == most_purchases { fail Refusal.too_many_purchases }
  @rows.push(row)
}

fn Sheet.add_fault(edit self, line: Int, fault: Fault) {
  if @header is none { fail Refusal.bad_header(BadRow { line, fault }) }
  @bad_count += 1
  if @bad_count <= most_listed { @bad_rows.push(BadRow { line, fault }) }
}

// The cards are as the file writes them, so read_batch still has to hide their numbers.
pub fn read_rows(text: Str) -> List<Row> {
  var sheet = Sheet {}
  for_each_record(text, (line, record) => match record {
    :cells(cells) => sheet.add(line, cells)
    :not_csv(kind) => sheet.add_fault(line, :not_csv(kind))
  })

  if sheet.bad_count > 0 {
    fail Refusal.bad_rows(count: sheet.bad_count, first: sheet.bad_rows)
  }

  sheet.rows
}
