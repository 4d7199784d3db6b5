import ../month/shops { SampleShop }
import ./purchase { Attempt, Outcome, Purchase }

pub fn buy(minute: Int, dollars: Int, shop: SampleShop = :greenway) -> Purchase {
  shop.sell(minute * 60, dollars * 100)
}

pub fn tried(minute: Int, dollars: Int, outcome: Outcome, shop: SampleShop = :greenway) -> Attempt {
  Attempt { purchase: buy(minute, dollars, shop), outcome }
}
