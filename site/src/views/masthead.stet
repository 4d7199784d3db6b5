import icons { Icon }
import uploads
import ../desk/downloading { download_decisions }
import ../desk/loading
import ../desk/purchases

live purchase_count = purchases.cards.sum(card => card.history.size)

pub view Masthead() {
  <header class="masthead">
    <Icon name={icons.credit_card}/>
    <hgroup>
      <h1>"Card Fraud Rule Backtester"</h1>
      <p>"Stop the thieves without turning honest customers away."</p>
    </hgroup>
    if purchases.file is some(file) { <FileSummary name={file.name}/> } else { <MonthPicker/> }
    <FileButtons/>
  </header>
}

view MonthPicker() {
  <div class="month">
    <button
      class="icon"
      aria-label="Previous month"
      disabled={purchases.month == 1}
      on.click={purchases.show_month(purchases.month - 1)}
    >
      <Icon name={icons.chevron_left}/>
    </button>
    <p role="status">
      <strong>"Sample month {purchases.month}"</strong>
      <small>"{@purchase_count.with_commas()} made-up purchases"</small>
    </p>
    <button
      class="icon"
      aria-label="Next month"
      data-tip="See if your rules hold up on purchases that you didn't tune them on"
      on.click={purchases.show_month(purchases.month + 1)}
    >
      <Icon name={icons.chevron_right}/>
    </button>
  </div>
}

view FileSummary(name: Str) {
  <p class="file" role="status">
    <strong>{name}</strong>
    <small>
      "{@purchase_count.with_noun("purchase")} on {purchases.cards.size.with_noun("card")}"
    </small>
    <small>"{purchases.calendar.dates()} ({purchases.calendar.days.with_noun("day")})"</small>
  </p>
}

view FileButtons() {
  fn go_back() {
    loading.back_to_samples()
    Window.focus("load-purchases")
  }

  <div class="file-buttons">
    if purchases.file is not none {
      <button on.click={go_back()}><Icon name={icons.undo_2}/>"Back to the samples"</button>
    }
    <uploads.FileButton
      id="load-purchases"
      accept=".csv,text/csv"
      multiple={false}
      aria-busy={loading.load.running}
      data-tip="A CSV file with the columns card, time, amount, shop, place, category and label. It stays on this device."
      on.files={for file in value { loading.load(file) }}
    >
      <Icon name={icons.folder_open}/>"Load my purchases"
    </uploads.FileButton>
    <button on.click={download_decisions()}>
      <Icon name={icons.download}/>"Download decisions"
    </button>
  </div>
}
