import icons { Icon }
import uploads
import ../desk/desk
import ../desk/downloading { download_decisions }
import ../desk/loading

live purchases = desk.cards.sum(card => card.history.size)

pub view Masthead() {
  <header class="masthead">
    <Icon name={icons.credit_card}/>
    <hgroup>
      <h1>"Card Fraud Rule Backtester"</h1>
      <p>"Stop the thieves without turning honest customers away."</p>
    </hgroup>
    if desk.file_name is some(name) { <FileSummary name={name}/> } else { <MonthPicker/> }
    <FileButtons/>
  </header>
}

view MonthPicker() {
  <div class="month">
    <button
      class="icon"
      aria-label="Previous month"
      disabled={desk.month == 1}
      on.click={desk.show_month(desk.month - 1)}
    >
      <Icon name={icons.chevron_left}/>
    </button>
    <p role="status">
      <strong>"Sample month {desk.month}"</strong>
      <small>"{@purchases.with_commas()} made-up purchases"</small>
    </p>
    <button
      class="icon"
      aria-label="Next month"
      data-tip="See if your rules hold up on purchases that you didn't tune them on"
      on.click={desk.show_month(desk.month + 1)}
    >
      <Icon name={icons.chevron_right}/>
    </button>
  </div>
}

view FileSummary(name: Str) {
  <p class="file" role="status">
    <strong>{name}</strong>
    <small>"{@purchases.with_noun("purchase")} on {desk.cards.size.with_noun("card")}"</small>
    <small>"{desk.calendar.dates()} ({desk.calendar.days.with_noun("day")})"</small>
  </p>
}

view FileButtons() {
  fn go_back() {
    loading.back_to_samples()
    Window.focus("load-purchases")
  }

  <div class="file-buttons">
    if desk.is_file {
      <button on.click={go_back()}><Icon name={icons.undo_2}/>"Back to the samples"</button>
    }
    <uploads.FileButton
      id="load-purchases"
      accept=".csv,text/csv"
      multiple={false}
      aria-busy={loading.load.running}
      data-tip="A CSV file with the columns card, time, amount, shop, place, category and label. It stays on this device."
      on.files={for file in value { loading.load(file) }}
    >
      <Icon name={icons.folder_open}/>"Load my purchases"
    </uploads.FileButton>
    <button on.click={download_decisions()}>
      <Icon name={icons.download}/>"Download decisions"
    </button>
  </div>
}
