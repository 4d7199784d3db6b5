// One row of a file of purchases, and the form of each of its cells.
import time { Date, DayNumber, TimeOfDay }
import ../engine/purchase { Category, Price }
import ../engine/shop { Place, Shop }

// `fault` is what's said of a cell that doesn't fit its column.
pub table Column | fault: Str {
  card           | "is empty"
  time           | "isn't a real date and time, written as 2026-03-07 14:05:09"
  amount         | "isn't from 0.01 to 1000000, with at most two decimals and no sign or commas"
  shop           | "is empty"
  place          | "isn't online or a country's two letters"
  category       | "isn't gift_cards, luxury or other"
  label          | "isn't fraud or honest"
}

pub type SecondOfDay = Int where 0 <= it < 86_400

pub data Row {
  holder: Text,
  day: DayNumber,
  second: SecondOfDay,
  cents: Price,
  shop: Shop,
  category: Category,
  is_fraud: Bool,
}

// A card's cell is bad if it's empty, or else because it's rounded.
pub data BadCells { columns: List<Column>, is_card_rounded: Bool }

pub fn BadCells.text(self) -> Text {
  @columns
    .map(column => if column == :card and @is_card_rounded {
      "card is a number that a spreadsheet has rounded, so export that column as text"
    } else {
      "{column.name} {column.fault}"
    })
    .join("; ")
}

// `cells` has one for each column, in their order, with no spaces around it.
pub fn Row.read(cells: [Text]) -> Row {
  [holder, time_cell, amount, shop, place_cell, category_cell, label] =
    cells else panic("a row has a cell for each column")
  (moment, price, location) = (read_time(time_cell), read_amount(amount), read_place(place_cell))
  (kind, truth) = (Category.from_name(category_cell.lower_ascii()), read_label(label))
  is_card_rounded = is_rounded(holder)

  if not holder.is_empty()
      and not is_card_rounded
      and moment is some((day, second))
      and price is some(cents)
      and not shop.is_empty()
      and location is some(place)
      and kind is some(category)
      and truth is some(is_fraud) {
    return Row { holder, day, second, cents, shop: Shop { name: shop, place }, category, is_fraud }
  }

  fail BadCells {
    columns: Column.all.filter(column => match column {
      :card => holder.is_empty() or is_card_rounded
      :time => moment is none
      :amount => price is none
      :shop => shop.is_empty()
      :place => location is none
      :category => kind is none
      :label => truth is none
    }),
    is_card_rounded,
  }
}

// A spreadsheet writes a long number as 4.11111E+15, which many cards would share.
fn is_rounded(cell: Str) -> Bool {
  (before, some(exponent)) = cell.bytes.cut('+') else return false
  are_digits(exponent) and match before {
    ['0'..='9', 'E' | 'e'] => true
    ['0'..='9', '.' | ',', .., 'E' | 'e'] => are_digits(before[2..before.size - 1])
    else => false
  }
}

fn are_digits(text: [u8]) -> Bool { not text.is_empty() and text.all(it => it.is_digit()) }

fn read_time(cell: Str) -> (DayNumber, SecondOfDay)? {
  text = cell.bytes
  if text.size != 19 or text[10] != ' ' or text[13] != ':' or text[16] != ':' { return none }
  date = try Date.parse(text[..10])
  clock = try TimeOfDay.of(
    try text[11..13].parse_digits(10),
    try text[14..16].parse_digits(10),
    try text[17..].parse_digits(10),
  )

  (date.day_number(), clock.ms_since_midnight() / 1_000)
}

fn read_amount(cell: Str) -> Price? {
  (dollars, rest) = cell.cut('.')
  decimals = rest else ""
  if decimals.size > 2 { return none }
  Price.of(try "{dollars}{decimals.pad_end(2, '0')}".parse_digits(10))
}

fn read_place(cell: Str) -> Place? {
  match cell.upper_ascii() {
    "ONLINE" => :online
    "US" => :home
    code if code.size == 2 and code.bytes.all(it => it is 'A'..='Z') => :abroad(code)
    else => none
  }
}

fn read_label(cell: Str) -> Bool? {
  match cell.lower_ascii() {
    "fraud" => true
    "honest" => false
    else => none
  }
}
