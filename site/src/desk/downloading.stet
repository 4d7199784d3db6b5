// Hands over the decisions that the page now shows.
import ../files/download { decisions_csv }
import ./purchases
import ./results
import ./settings

pub fn download_decisions() {
  checked = results.score.queue.filter(turn => turn.is_checked(settings.estimates.reviews_a_day))
  text = decisions_csv(results.rules, results.cases, checked, purchases.calendar)
  Files.download(Files.from_bytes("decisions.csv", "text/csv", text))
}
