import ./ideas { blank_rule, starting_rules }

fn Rulebook.ids(self) -> List<Int> { @rules.map(rule => rule.id) }

test "saving replaces a rule in place, or adds a new one at the end" {
  var book = Rulebook(starting_rules)
  book.save(Rule { ..book.rules[1], name: "Renamed" })
  book.save(blank_rule)
  expect book.ids() == [1, 2, 3, 4]
  expect book.rules[1].name == "Renamed" and book.rules[3].name == "New rule"
}

test "a rule that was deleted meanwhile is saved without replacing another" {
  var book = Rulebook(starting_rules)
  draft = book.rules[2]
  book.remove(3)
  book.remove(3)
  book.save(blank_rule)
  book.save(draft)
  expect book.ids() == [1, 2, 4, 5]
}

test "a rulebook reads back, unless two of its rules share an id" {
  book = Rulebook(starting_rules)
  text = json.encode(book)
  expect json.try_decode<Rulebook>(text) == book
  expect json.try_decode<Rulebook>(text.replace(`"id":2`, `"id":1`)) is none
}
