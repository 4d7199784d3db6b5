// A window chooses which of a card's purchases a clause looks at.
import ./purchase { Purchase, Time }

pub table Period | label: Str   | seconds: Int {
  minutes_2      | "2 minutes"  | 120
  minutes_5      | "5 minutes"  | 300
  minutes_10     | "10 minutes" | 600
  minutes_15     | "15 minutes" | 900
  minutes_30     | "30 minutes" | 1_800
  hour           | "1 hour"     | 3_600
  hours_2        | "2 hours"    | 7_200
  hours_6        | "6 hours"    | 21_600
  hours_12       | "12 hours"   | 43_200
  day            | "24 hours"   | 86_400
  days_3         | "3 days"     | 259_200
  days_7         | "7 days"     | 604_800
  days_30        | "30 days"    | 2_592_000
}

// Whether `then` is in the period that ends at `now`. Both ends are included.
pub fn Period.covers(self, then: Time, now: Time) -> Bool {
  claim result == (now - @seconds <= then <= now)

  then <= now and now - then <= @seconds
}

pub table Scope | label: Str {
  anywhere      | "anywhere"
  online        | "online"
  in_person     | "in person"
  abroad        | "abroad"
  same_shop     | "at this shop"
  gift_cards    | "for gift cards"
  luxury        | "for luxury goods"
}

// `current` is the purchase that's being decided.
pub fn Scope.includes(self, other: Purchase, current: Purchase) -> Bool {
  spec place = other.shop.place
  claim result == match self {
    :anywhere => true
    :online => place == :online
    :in_person => place is :home | :abroad(_)
    :abroad => place != :online and place != :home
    :same_shop => other.shop.name == current.shop.name and place == current.shop.place
    :gift_cards => other.category == :gift_cards
    :luxury => other.category == :luxury
  }

  match self {
    :anywhere => true
    :online => other.shop.place is :online
    :in_person => other.shop.place is not :online
    :abroad => other.shop.place is :abroad(_)
    :same_shop => other.shop == current.shop
    :gift_cards => other.category == :gift_cards
    :luxury => other.category == :luxury
  }
}

pub type Dollars = Int where 1 <= it <= 1_000_000, "Enter whole dollars, from 1 to 1,000,000."

pub data Window { period: Period = :hour, scope: Scope = :anywhere, under: Dollars? = none }

// Whether `other` is in the window as it stands when `current` is being decided.
pub fn Window.includes(self, other: Purchase, current: Purchase) -> Bool {
  spec is_recent = current.at - @period.seconds <= other.at <= current.at
  spec is_too_large = @under is some(dollars) and other.cents / 100 >= dollars
  claim result == (is_recent and @scope.includes(other, current) and not is_too_large)

  // No window takes in a later purchase, and one with no filters always has the current one.
  claim if other.at > current.at { not result }
  claim if other == current and @scope == :anywhere and @under is none { result }

  @period.covers(other.at, current.at)
    and @scope.includes(other, current)
    and (if @under is some(dollars) { other.cents < dollars * 100 } else { true })
}
