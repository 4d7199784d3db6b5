// The analyst's rules, as they're saved.
import json { Json }
import ../engine/rule { Rule }

pub type Rulebook { pub readonly rules: List<Rule> = [], next_id: Int = 1 }
  // No two rules share an id, and none has 0, which marks a rule that hasn't been saved.
  claim @next_id >= 1 and every rule in @rules { 1 <= rule.id < @next_id }
  // allow(slow-guard): Rules are written by hand, so there are only ever a few.
  claim every j in 0..@rules.size {
    every i in 0..j { @rules[i].id != @rules[j].id }
  }

pub Rulebook is Json

pub fn Rulebook.new(rules: [Rule]) -> Rulebook {
  var book = Rulebook {}
  for rule in rules { book.insert(book.rules.size, rule) }

  book
}

pub fn Rulebook.position(self, id: Int) -> Size? {
  claim every i, rule in @rules { (result == i) == (rule.id == id) }
  claim if result is some(i) { i < @rules.size }

  @rules.find_where(rule => rule.id == id)
}

// Adds a rule under a new id, at a position or else at the end.
pub fn Rulebook.insert(edit self, position: Size, rule: Rule) {
  spec at = min(position, old @rules.size)
  claim @rules.size == old @rules.size + 1 and @rules.without(at) == old @rules
  claim @rules[at] == Rule { ..rule, id: old @next_id }

  @rules.insert(min(position, @rules.size), Rule { ..rule, id: @next_id })
  @next_id += 1
}

// Replaces the rule that has this id. If there's none, as when another tab has deleted it, the rule
// is added.
pub fn Rulebook.save(edit self, rule: Rule) {
  claim every i, other in old @rules { other.id == rule.id or @rules[i] == other }
  claim if (old self).position(rule.id) is some(i) {
    @rules == (old @rules).with_item_at(i, rule)
  } else {
    @rules == old @rules + [Rule { ..rule, id: old @next_id }]
  }

  if @position(rule.id) is some(i) { @rules[i] = rule } else { @insert(@rules.size, rule) }
}

// Makes this a different book with the same rules.
pub fn Rulebook.skip_id(edit self) {
  claim @rules == old @rules and self != old self

  @next_id += 1
}

// The rules as they would be if `draft` were saved.
pub fn Rulebook.rules_with(self, draft: Rule) -> List<Rule> {
  var book = copy self
  book.save(draft)
  book.rules
}

pub fn Rulebook.switch(edit self, id: Int, is_on: Bool) {
  claim @rules.size == old @rules.size
  claim every i, rule in old @rules {
    @rules[i] == if rule.id == id { Rule { ..rule, is_on } } else { rule }
  }

  if @position(id) is some(i) { @rules[i].is_on = is_on }
}

pub fn Rulebook.remove(edit self, id: Int) {
  claim if (old self).position(id) is some(i) {
    @rules == (old @rules).without(i)
  } else {
    @rules == old @rules
  }

  if @position(id) is some(i) { _ = @rules.remove(i) }
}
