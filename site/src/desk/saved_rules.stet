// The analyst's rules, which are kept in the browser's storage.
import calls { Edit }
import form_state
import storage
import unicode
import ../engine/rule { Rule }
import ./ideas { starting_rules }
import ./rulebook { Rulebook }
import ./undo { offer_undo }

live slot = storage.slot("rulebook", Rulebook(starting_rules))

pub live book = @slot.value
pub live is_unreadable = @slot.is_unreadable

pub fn find(id: Int) -> Rule? { @book.rules.first_where(rule => rule.id == id) }

// A tab that was frozen may have missed another's save, which the form has to show before its own.
pub fn catch_up() { @slot.read_again() }

// This fails, and saves nothing, if the stored rule isn't the one that the form has shown.
pub fn save(change: Edit<Rule>) {
  typed = form_state.typed(change)
  was_unreadable = @slot.is_unreadable
  @slot.change(it => {
    rule = if it.position(typed.id) is some(i) { change.over(it.rules[i]) } else { typed }
    it.save(Rule { ..rule, name: unicode.trim(rule.name) })

    // A slot only writes a value that has changed, and she may save a starting rule just as it is.
    if was_unreadable { it.skip_id() }
  })
}

pub fn switch(id: Int, is_on: Bool) { @slot.change(it => it.switch(id, is_on)) }

pub action delete(id: Int) {
  overlap if running

  position = @book.position(id) else return
  rule = copy @book.rules[position]
  @slot.change(it => it.remove(id))
  if await offer_undo("Deleted “{rule.name}”") { @slot.change(it => it.insert(position, rule)) }
}
