import widgets/toasts
import widgets/tooltips
import ./desk/open_card
import ./month/source { MadeUpMonths, Months }
import ./views/card_replay { CardReplay }
import ./views/masthead { Masthead }
import ./views/refusal_notice { RefusalNotice }
import ./views/results { Results }
import ./views/rule_list { RuleList }
import ./views/unreadable { UnreadableNotices }
import ./views/welcome { Welcome }

with Months = MadeUpMonths {}

view Page() {
  <div class="page">
    <Masthead/>
    <RefusalNotice/>
    <Welcome/>
    <UnreadableNotices/>
    <main class="desk">
      <RuleList/>
      <Results/>
    </main>
    if open_card.opening is some(opening) { <CardReplay card={opening.card} start={opening.step}/> }
    <toasts.ToastList/>
    <tooltips.Tooltips/>
  </div>
}
