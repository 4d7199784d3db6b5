// The rule that's being edited. The results include it, but nothing is stored until it's saved.
import calls { Edit }
import ../engine/rule { Rule }
import ./saved_rules

pub var rule: Rule? = none

pub live is_open = @rule is not none

// A new rule goes at the end of the list.
pub live position =
  @rule.map(edited => saved_rules.book.position(edited.id) else saved_rules.book.rules.size)

pub fn try_out(edited: Rule) { @rule = edited }

pub fn discard() { @rule = none }

// If the save fails, the draft stays open.
pub fn save(change: Edit<Rule>) {
  saved_rules.save(change)
  discard()
}
