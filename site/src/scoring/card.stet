// A card's purchases, each labeled with its true nature.
import ../engine/purchase { Purchase }

pub table Story | label: Str         | is_fraud: Bool | blurb: Str {
  card_testing  | "Card testing"     | true           | "A thief tries the number with small charges, then spends big."
  stolen_wallet | "Stolen wallet"    | true           | "A thief hurries from shop to shop with the card in hand."
  cloned_card   | "Cloned card"      | true           | "A copy of the card is used abroad while its owner is at home."
  takeover      | "Account takeover" | true           | "A thief places a large order online, with no warning."
  slow_drip     | "Slow drip"        | true           | "A thief buys a modest gift card every day or so."
  everyday      | "Everyday"         | false          | "Ordinary shopping."
  errands       | "Quick errands"    | false          | "A few small stops within minutes, and sometimes a big one."
  new_phone     | "New phone"        | false          | "Signing up for several apps, then buying accessories."
  vacation      | "Vacation"         | false          | "A real trip abroad."
  splurge       | "Splurge"          | false          | "One large purchase, saved up for."
  shopping_day  | "Shopping day"     | false          | "An afternoon at the mall."
  presents      | "Presents"         | false          | "Gift cards for the family."
  fraud         | "From your file"   | true           | "Your file labels it fraud."
  honest        | "From your file"   | false          | "Your file labels it honest."
}

// A purchase from a file has only its label.
pub fn Story.is_told(self) -> Bool { self is not :fraud | :honest }

pub data Labeled { purchase: Purchase, story: Story }

// The history is in order of time, so what a replay has already decided is really the past.
pub data Card { holder: Text, history: List<Labeled> }
  where every i in 1..history.size { history[i - 1].purchase.at <= history[i].purchase.at }

pub fn Card.new(holder: Str, history: [Labeled]) -> Card {
  claim result.holder == holder and is_permutation(result.history, history)

  // Purchases in the same second stay in the order that they came in.
  claim keeps_ties(result.history, history, (one, other) => one.purchase.at < other.purchase.at)

  Card { holder, history: history.sorted_by(it => it.purchase.at) }
}

// The history as the bank sees it, with no labels.
pub fn Card.purchases(self) -> List<Purchase> {
  claim result.size == @history.size and every i, it in @history { result[i] == it.purchase }

  @history.map(it => it.purchase)
}
