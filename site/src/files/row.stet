// One row of a file of purchases, and the form of each of its cells.
import time { Date, DayNumber, TimeOfDay }
import ../engine/purchase { Category, Price }
import ../engine/shop { Place, Shop }

pub type Column = card | time | amount | shop | place | category | label

pub type SecondOfDay = Int where 0 <= it < 86_400

pub data Row {
  holder: Text,
  day: DayNumber,
  second: SecondOfDay,
  cents: Price,
  shop: Shop,
  category: Category,
  is_fraud: Bool,
}

// Each way in which a cell can be bad, and what's said of it.
pub table CellFault | column: Column | complaint: Str {
  empty_card        | :card          | "is empty"
  rounded_card      | :card          | "is a number that a spreadsheet has rounded, so export that column as text"
  bad_time          | :time          | "isn't a real date and time, written as 2026-03-07 14:05:09"
  bad_amount        | :amount        | "isn't from 0.01 to 1000000, with at most two decimals and no sign or commas"
  empty_shop        | :shop          | "is empty"
  bad_place         | :place         | "isn't online or a country's two letters"
  bad_category      | :category      | "isn't gift_cards, luxury or other"
  bad_label         | :label         | "isn't fraud or honest"
}

pub data BadCells { faults: List<CellFault> = [] }

pub fn BadCells.text(self) -> Text {
  @faults.map(fault => "{fault.column.name} {fault.complaint}").join("; ")
}

// Passes on what was read from a cell, and notes the fault if nothing could be.
fn BadCells.check<T>(edit self, take value: T?, fault: CellFault) -> T? {
  if value is none { @faults.push(fault) }
  value
}

// `cells` has one for each column, in their order, with no spaces around it. Every cell is looked
// at, so that all of a row's faults are given at once.
pub fn Row.read(cells: [Text]) -> Row {
  [holder, time_cell, amount, shop, place_cell, category_cell, label] =
    cells else panic("a row has a cell for each column")

  var bad = BadCells {}
  if holder.is_empty() { bad.faults.push(:empty_card) }
  if is_rounded(holder) { bad.faults.push(:rounded_card) }
  moment = bad.check(read_time(time_cell), :bad_time)
  price = bad.check(read_amount(amount), :bad_amount)
  if shop.is_empty() { bad.faults.push(:empty_shop) }
  location = bad.check(read_place(place_cell), :bad_place)
  kind = bad.check(Category.from_name(category_cell.lower_ascii()), :bad_category)
  truth = bad.check(read_label(label), :bad_label)
  if not bad.faults.is_empty() { fail bad }

  (some((day, second)), some(cents), some(place), some(category), some(is_fraud)) =
    (moment, price, location, kind, truth) else panic("a cell with no fault has a value")
  Row { holder, day, second, cents, shop: Shop { name: shop, place }, category, is_fraud }
}

// A spreadsheet writes a long number as 4.11111E+15, which many cards would share.
fn is_rounded(cell: Str) -> Bool {
  (before, some(exponent)) = cell.bytes.cut('+') else return false
  are_digits(exponent) and match before {
    ['0'..='9', 'E' | 'e'] => true
    ['0'..='9', '.' | ',', .., 'E' | 'e'] => are_digits(before[2..before.size - 1])
    else => false
  }
}

fn are_digits(text: [u8]) -> Bool { not text.is_empty() and text.all(it => it.is_digit()) }

fn read_time(cell: Str) -> (DayNumber, SecondOfDay)? {
  text = cell.bytes
  if text.size != 19 or text[10] != ' ' or text[13] != ':' or text[16] != ':' { return none }
  date = try Date.parse(text[..10])
  clock = try TimeOfDay.of(
    try text[11..13].parse_digits(10),
    try text[14..16].parse_digits(10),
    try text[17..].parse_digits(10),
  )

  (date.day_number(), clock.ms_since_midnight() / 1_000)
}

fn read_amount(cell: Str) -> Price? {
  (dollars, rest) = cell.cut('.')
  decimals = rest else ""
  if decimals.size > 2 { return none }
  Price.of(try "{dollars}{decimals.pad_end(2, '0')}".parse_digits(10))
}

fn read_place(cell: Str) -> Place? {
  match cell.upper_ascii() {
    "ONLINE" => :online
    "US" => :home
    code if code.size == 2 and code.bytes.all(it => it is 'A'..='Z') => :abroad(code)
    else => none
  }
}

fn read_label(cell: Str) -> Bool? {
  match cell.lower_ascii() {
    "fraud" => true
    "honest" => false
    else => none
  }
}
