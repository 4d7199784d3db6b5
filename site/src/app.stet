import icons { Icon }
import widgets/toasts
import widgets/tooltips
import ./desk/desk
import ./month/source { MadeUpMonths, Months }
import ./views/card_replay { CardReplay }
import ./views/results { Results }
import ./views/rule_list { RuleList }

with Months = MadeUpMonths {}

view Page() {
  <div class="page">
    <header class="masthead dark">
      <Icon name={icons.credit_card}/>
      <hgroup>
        <h1>"Card Fraud Rule Backtester"</h1>
        <p>"Stop the thieves without turning honest customers away."</p>
      </hgroup>
    </header>
    <main class="desk">
      <RuleList/>
      <Results/>
    </main>
    if desk.opened is some((card, start)) { <CardReplay case={desk.cases[card]} start={start}/> }
    <toasts.ToastList/>
    <tooltips.Tooltips/>
  </div>
}
