// Hands over the decisions that the page now shows.
import ../files/download { decisions_csv }
import ./desk
import ./purchases
import ./settings

pub fn download_decisions() {
  checked = desk.score.queue.filter(turn => turn.is_checked(settings.estimates.reviews_a_day))
  text = decisions_csv(desk.rules, desk.cases, checked, purchases.calendar)
  Files.download(Files.from_bytes("decisions.csv", "text/csv", text))
}
