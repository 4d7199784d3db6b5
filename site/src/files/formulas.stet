// A thief may name a shop, and a spreadsheet would run a name such as =1+1. A ' before it stops
// that. csv.Writer.for_people does this too, but quotes every cell of a row in which two rules
// fired.

const marks = ascii_set("'")

// Marks that a name already has are looked past, so that one more can always be taken off again.
fn is_formula(text: Str) -> Bool {
  text.bytes.get(text.bytes.skip(0, marks)) is some('=' | '@' | '+' | '-')
}

pub fn marked(name: Str) -> Text {
  if is_formula(name) { "'{name}" } else { name }
}

pub fn unmarked(cell: Str) -> Str {
  if cell.strip_prefix("'") is some(name) and is_formula(name) { name } else { cell }
}

// Two names never become one, and nothing that's written starts as a formula does.
pub proof fn a_name_comes_back(name: Str) {
  claim unmarked(marked(name)) == name
  claim marked(name).bytes.first() is not some('=' | '@' | '+' | '-')
}
