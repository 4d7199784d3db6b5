// What a bank knows about a purchase. Nothing in engine/ can say whether one is really fraud.
import ./shop { Shop }

// Seconds since the first day began.
pub type Time = Int where 0 <= it <= 1_000_000_000

pub type Price = Int where 1 <= it <= 100_000_000

// This goes with the purchase, since one shop can sell gift cards and groceries.
pub type Category = gift_cards | luxury | other

pub data Purchase { at: Time, cents: Price, shop: Shop, category: Category }

// A purchase that's sent to review still goes through. Only a decline stops the money.
pub table Outcome | label: Str {
  approved        | "Approved"
  reviewed        | "Sent to review"
  declined        | "Declined"
}

// A purchase that has been decided. `fired` has the positions of the rules that it set off.
pub data Attempt { purchase: Purchase, outcome: Outcome, fired: List<Size> = [] }
