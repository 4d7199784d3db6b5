import ./purchase { Attempt, Outcome, Purchase }
import ./shop { Shop }

pub fn buy(minute: Int, dollars: Int, shop: Shop = :greenway) -> Purchase {
  Purchase { at: minute * 60, cents: dollars * 100, shop }
}

pub fn tried(minute: Int, dollars: Int, outcome: Outcome, shop: Shop = :greenway) -> Attempt {
  Attempt { purchase: buy(minute, dollars, shop), outcome }
}
