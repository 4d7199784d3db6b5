// Hands over the decisions that the page now shows.
import ../files/download { decisions_csv }
import ./purchases
import ./results

pub fn download_decisions() {
  text = decisions_csv(results.rules, results.cases, results.backlog, purchases.calendar)
  Files.download(Files.from_bytes("decisions.csv", "text/csv", text))
}
