import icons { Icon }
import ../desk/desk

pub view Masthead() {
  live purchases = desk.cards.sum(card => card.history.size)

  <header class="masthead">
    <Icon name={icons.credit_card}/>
    <hgroup>
      <h1>"Card Fraud Rule Backtester"</h1>
      <p>"Stop the thieves without turning honest customers away."</p>
    </hgroup>
    <div class="month">
      <button
        class="icon"
        aria-label="Previous month"
        disabled={desk.month == 1}
        on.click={desk.show_month(desk.month - 1)}
      >
        <Icon name={icons.chevron_left}/>
      </button>
      <p role="status">
        <strong>"Sample month {desk.month}"</strong>
        <small>"{@purchases.with_commas()} made-up purchases"</small>
      </p>
      <button
        class="icon"
        aria-label="Next month"
        data-tip="See if your rules hold up on purchases that you didn't tune them on"
        on.click={desk.show_month(desk.month + 1)}
      >
        <Icon name={icons.chevron_right}/>
      </button>
    </div>
  </header>
}
