// What thieves and honest people do. Each theft is followed by the honest story that looks like it,
// so that no rule is free.
import ../engine/shop { Place }
import ../scoring/card { Story }
import ./calendar { day_of, days_in_month, hour, minute }
import ./diary { Diary, shops_of }
import ./shops { SampleShop, japan, mexico, portugal }

pub fn tell(edit diary: Diary, story: Story) {
  diary.begin(story, days: days_needed(story))
  match story {
    :everyday => everyday(edit diary)
    :card_testing => card_testing(edit diary)
    :errands => errands(edit diary)
    :new_phone => new_phone(edit diary)
    :stolen_wallet => stolen_wallet(edit diary)
    :shopping_day => shopping_day(edit diary)
    :cloned_card => cloned_card(edit diary)
    :vacation => vacation(edit diary)
    :takeover => takeover(edit diary)
    :splurge => diary.buy(diary.pick(SampleShop.all.filter(is_near_luxury)), 250, 1_500)
    :slow_drip => slow_drip(edit diary)
    :presents => presents(edit diary)
  }
}

table days_needed(story: Story) -> Int {
  :vacation or :slow_drip => 10
  else                    => 2
}

fn is_near_luxury(shop: SampleShop) -> Bool {
  shop.trade == :luxury and shop.place is not :abroad(_)
}

const mall: List<SampleShop> = [:hatch, :thread, :summit, :volt, :aurum]
const countries: List<Place> = [mexico, portugal, japan]

fn everyday(edit diary: Diary) {
  for _ in 0..diary.rng.between(10, 34) {
    diary.go_to(diary.rng.below(days_in_month))
    match diary.rng.below(20) {
      0..=5 => diary.buy_any(:snacks, :home, 2, 16)
      6..=9 => diary.buy_any(:groceries, :home, 12, 170)
      10 => diary.buy_any(:groceries, :online, 40, 190)
      11..=12 => diary.buy_any(:dining, :home, 12, 110)
      13 => diary.buy_any(:dining, :online, 15, 60)
      14..=15 => diary.buy_any(:fuel, :home, 25, 80)
      16 => diary.buy_any(:digital, :online, 1, 20)
      17 => diary.buy_any(:goods, :home, 10, 260)
      else => diary.buy_any(:goods, :online, 8, 220)
    }
  }
}

fn card_testing(edit diary: Diary) {
  for shop in diary.rng.sample(shops_of(:digital, :online), diary.pick([2, 3, 3, 3, 3, 4, 4, 5])) {
    diary.buy(shop, 1, 6)
    diary.wait(20, 4 * minute)
  }

  // A patient thief lets some hours pass before cashing in.
  diary.wait(2 * minute, if diary.rng.chance(0.45) { 6 * hour } else { 25 * minute })
  for _ in 0..diary.rng.between(1, 2) {
    diary.buy_any(:luxury, :online, 220, 1_500)
    diary.wait(2 * minute, 15 * minute)
  }
}

fn errands(edit diary: Diary) {
  for shop in diary.rng.sample(shops_of(:snacks, :home), diary.pick([3, 3, 4])) {
    diary.buy(shop, 2, 12)
    diary.wait(minute, 6 * minute)
  }

  diary.wait(5 * minute, hour)
  if diary.rng.chance(0.5) { diary.buy(diary.pick(mall), 90, 520) }
}

fn new_phone(edit diary: Diary) {
  for shop in diary.rng.sample(shops_of(:digital, :online), diary.pick([2, 3, 4])) {
    diary.buy(shop, 2, 16)
    diary.wait(minute, 7 * minute)
  }

  diary.wait(5 * minute, 4 * hour)
  if diary.rng.chance(0.6) { diary.buy(:gadget_barn, 60, 480) }
}

fn stolen_wallet(edit diary: Diary) {
  for _ in 0..diary.rng.between(4, 7) {
    diary.buy(diary.pick(mall), 90, 480)
    diary.wait(4 * minute, 18 * minute)
  }
}

fn shopping_day(edit diary: Diary) {
  for shop in diary.rng.sample(mall, diary.pick([3, 4, 5])) {
    diary.buy(shop, 30, 380)
    diary.wait(12 * minute, 55 * minute)
  }
}

fn cloned_card(edit diary: Diary) {
  country = diary.pick(countries)

  // The owner still has the real card, and has often just used it.
  diary.story = :everyday
  if diary.rng.chance(0.7) { diary.buy_any(:snacks, :home, 2, 16) }

  diary.story = :cloned_card
  for _ in 0..diary.rng.between(2, 4) {
    diary.wait(15 * minute, 2 * hour)
    diary.buy_any(if diary.rng.chance(0.6) { :luxury } else { :goods }, country, 120, 750)
  }
}

fn vacation(edit diary: Diary) {
  country = diary.pick(countries)
  arrival = diary.now
  diary.buy_any(:dining, country, 8, 60)
  for _ in 0..diary.rng.between(3, 7) {
    diary.go_to(day_of(diary.now) + 1)
    diary.buy_any(:dining, country, 10, 120)
    diary.wait(20 * minute, 3 * hour)
    if diary.rng.chance(0.12) {
      diary.buy_any(:luxury, country, 90, 700)
    } else {
      diary.buy_any(:goods, country, 10, 180)
    }
  }

  // A traveler can't also be shopping at home, or while on the plane.
  flight = if country == mexico { 3 * hour } else { 9 * hour }
  (left, returned) = (arrival - flight, diary.now + flight)
  diary.history.retain(
    it => it.purchase.shop.place != :home or not (left <= it.purchase.at <= returned)
  )
}

fn takeover(edit diary: Diary) {
  for _ in 0..diary.rng.between(1, 2) {
    diary.buy_any(:luxury, :online, 550, 2_000)
    diary.wait(3 * minute, 30 * minute)
  }
}

fn slow_drip(edit diary: Diary) {
  for _ in 0..diary.rng.between(5, 8) {
    diary.buy_any(:gift_cards, :online, 50, 150)
    diary.wait(14 * hour, 30 * hour)
  }
}

fn presents(edit diary: Diary) {
  for _ in 0..diary.pick([1, 1, 2, 2, 3, 4]) {
    diary.buy_any(:gift_cards, :online, 20, 120)
    diary.wait(2 * minute, 5 * hour)
  }
}
