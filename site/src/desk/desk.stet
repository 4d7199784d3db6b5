// What's on the analyst's desk: her rules, and the results.
import calls { Edit }
import form_state
import storage
import unicode
import ../engine/rule { Rule }
import ../scoring/balance { Score }
import ../scoring/case { backtest }
import ../scoring/credit { Credit }
import ./ideas { starting_rules }
import ./purchases
import ./rulebook { Rulebook }
import ./undo { offer_undo }

live book = storage.slot("rulebook", Rulebook(starting_rules))
pub live is_unreadable = @book.is_unreadable

// The rule that's being edited. The results include it, but nothing is stored until it's saved.
pub var draft: Rule? = none

pub live rules = if @draft is some(draft) {
  @book.value.rules_with(draft)
} else {
  @book.value.rules
}

pub live draft_position =
  @draft.map(draft => @book.value.position(draft.id) else @book.value.rules.size)

pub live cases = backtest(@rules, purchases.cards)
pub live score = Score.of(@cases)
pub live totals = @score.totals
pub live credits = List.filled_by(@rules.size, i => Credit.of(@cases, i, @rules[i]))

live is_editing = @draft is not none

// While a rule is being edited, this is the score without the edit.
pub live saved_score: Score? = if @is_editing {
  Score.of(backtest(@book.value.rules, purchases.cards))
} else {
  none
}

pub fn rules_with(rule: Rule) -> List<Rule> { @book.value.rules_with(rule) }

pub fn saved_rule(id: Int) -> Rule? { @book.value.rules.first_where(rule => rule.id == id) }

pub fn try_out(rule: Rule) { @draft = rule }

pub fn discard_draft() { @draft = none }

// A tab that was frozen may have missed another's save, which the form has to show before its own.
pub fn catch_up() { @book.read_again() }

// This fails, and saves nothing, if the stored rule isn't the one that the form has shown.
pub fn save_rule(change: Edit<Rule>) {
  typed = form_state.typed(change)
  was_unreadable = @book.is_unreadable
  @book.change(it => {
    rule = if it.position(typed.id) is some(i) { change.over(it.rules[i]) } else { typed }
    it.save(Rule { ..rule, name: unicode.trim(rule.name) })

    // A slot only writes a value that has changed, and she may save a starting rule just as it is.
    if was_unreadable { it.skip_id() }
  })

  @draft = none
}

pub fn switch_rule(id: Int, is_on: Bool) { @book.change(it => it.switch(id, is_on)) }

pub action delete_rule(id: Int) {
  overlap if running

  position = @book.value.position(id) else return
  rule = copy @book.value.rules[position]
  @book.change(it => it.remove(id))
  if await offer_undo("Deleted “{rule.name}”") { @book.change(it => it.insert(position, rule)) }
}

// The card whose replay is open, and the purchase that it opened at.
pub var opened: (Size, Size)? = none

pub fn open_card(card: Size, at_fraud: Bool = true) {
  open_purchase(card, @cases[card].turning_point(at_fraud))
}

pub fn open_purchase(card: Size, step: Size) { @opened = (card, step) }

pub fn close_card() { @opened = none }
