// Where the page gets its purchases. It's a port so that a page test can supply a month that's
// small enough to score by hand.
import ../scoring/card { Card }
import ./month { make_month }

pub port Months {
  cards(number: Int) pure -> List<Card>
}

pub data MadeUpMonths {}

pub MadeUpMonths is Months {
  fn cards(self, number: Int) -> List<Card> { make_month(number) }
}
