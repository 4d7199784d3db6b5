// A card's purchases, each labeled with its true nature.
import ../engine/purchase { Purchase }

// What a thief or an owner is up to, in a sample month.
pub table Story | label: Str         | is_fraud: Bool | blurb: Str {
  card_testing  | "Card testing"     | true           | "A thief tries the number with small charges, then spends big."
  stolen_wallet | "Stolen wallet"    | true           | "A thief hurries from shop to shop with the card in hand."
  cloned_card   | "Cloned card"      | true           | "A copy of the card is used abroad while its owner is at home."
  takeover      | "Account takeover" | true           | "A thief places a large order online, with no warning."
  slow_drip     | "Slow drip"        | true           | "A thief buys a modest gift card every day or so."
  everyday      | "Everyday"         | false          | "Ordinary shopping."
  errands       | "Quick errands"    | false          | "A few small stops within minutes, and sometimes a big one."
  new_phone     | "New phone"        | false          | "Signing up for several apps, then buying accessories."
  vacation      | "Vacation"         | false          | "A real trip abroad."
  splurge       | "Splurge"          | false          | "One large purchase, saved up for."
  shopping_day  | "Shopping day"     | false          | "An afternoon at the mall."
  presents      | "Presents"         | false          | "Gift cards for the family."
}

// What a purchase really was. A sample's is part of a story, and a file's has only its label.
pub type Truth = told(Story) | fraud | honest

pub fn Truth.is_fraud(self) -> Bool {
  claim result == (self == :fraud or (self is :told(story) and story.is_fraud))

  match self {
    :told(story) => story.is_fraud
    :fraud => true
    :honest => false
  }
}

pub fn Truth.story(self) -> Story? {
  if self is :told(story) { story } else { none }
}

pub data Labeled { purchase: Purchase, truth: Truth }

// The history is in order of time, so what a replay has already decided is really the past.
pub data Card { holder: Text, history: List<Labeled> }
  where every i in 1..history.size { history[i - 1].purchase.at <= history[i].purchase.at }

pub fn Card.new(holder: Str, history: [Labeled]) -> Card {
  claim result.holder == holder and is_permutation(result.history, history)

  // Purchases in the same second stay in the order that they came in.
  claim keeps_ties(result.history, history, (one, other) => one.purchase.at < other.purchase.at)

  Card { holder, history: history.sorted_by(it => it.purchase.at) }
}

// The history as the bank sees it, with no labels.
pub fn Card.purchases(self) -> List<Purchase> {
  claim result.size == @history.size and every i, it in @history { result[i] == it.purchase }

  @history.map(it => it.purchase)
}
