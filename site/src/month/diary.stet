// A diary is one card's month while it's being made up. A story sets its clock, and then waits and
// buys as a person would.
import random { Rng }
import ../engine/shop { Place }
import ../scoring/card { Labeled, Story }
import ./calendar { day, days_in_month, hour }
import ./shops { SampleShop, Trade }

pub data Diary { rng: Rng, history: List<Labeled> = [], story: Story = :everyday, now: Int = 0 }

// Starts a story early enough in the month that it has `days` to run.
pub fn Diary.begin(edit self, story: Story, days: Int = 1) {
  @story = story
  @go_to(@rng.between(0, days_in_month - days))
}

// Sets the clock to some time in a day's waking hours.
pub fn Diary.go_to(edit self, day_number: Int) {
  @now = day_number * day + @rng.between(7 * hour, 21 * hour)
}

pub fn Diary.wait(edit self, least: Int, most: Int) { @now += @rng.between(least, most) }

// The price is between two amounts in dollars, and is more often near the lower.
pub fn Diary.buy(edit self, shop: SampleShop, least: Int, most: Int) {
  cents = min(@rng.between(least * 100, most * 100), @rng.between(least * 100, most * 100))
  @history.push(Labeled { purchase: shop.sell(@now, cents), truth: :told(@story) })
}

pub fn Diary.buy_any(edit self, trade: Trade, place: Place, least: Int, most: Int) {
  @buy(@pick(shops_of(trade, place)), least, most)
}

pub fn Diary.pick<T: Copy>(edit self, choices: [T]) -> T {
  @rng.choice(choices) else panic("a story only picks from lists that have something in them")
}

pub fn shops_of(trade: Trade, place: Place) -> List<SampleShop> {
  SampleShop.all.filter(shop => shop.trade == trade and shop.place == place)
}
