// "Money spent, plus this one", narrowed by "Made" or "Each under".
import test_tabs { BrowserTab, css }
import ../app
import ../engine/clause { Clause, Threshold }
import ../engine/purchase { Price }
import ../engine/rule { Action, Rule }
import ../engine/window { Window }
import ../month/shops { SampleShop }
import ../month/source { MadeUpMonths, Months }
import ../scoring/card { Card, Labeled }
import ./sample_page { figures, open_purchase, open_sample, set_capacity }

with test_tabs, Months = MadeUpMonths {}

// A month in which a thief makes these purchases on Ann's card, a minute apart.
data OneCard { purchases: List<(Price, SampleShop)> }

OneCard is Months {
  fn cards(self, number: Int) -> List<Card> {
    var history = List<Labeled>()
    for minute, (cents, shop) in @purchases {
      history.push(Labeled { purchase: shop.sell(minute * 60, cents), truth: :told(:takeover) })
    }

    [Card("Ann", history)]
  }
}

fn total(threshold: Threshold, window: Window) -> Clause {
  Clause { measure: :spent_plus_this, window, threshold }
}

const gift_cards = total(300, Window { period: :days_7, scope: :gift_cards })
const small_purchases = total(15, Window { period: :minutes_10, under: 10 })

fn open_rule(clauses: [Clause], action: Action) -> BrowserTab {
  open_sample([Rule { name: "Limit", clauses, action }])
}

fn report(tab: BrowserTab) -> Text {
  [prevented, declined, _, net] = figures(tab) else panic("the scoreboard has four figures")
  "{prevented} prevented, {tab.texts(css(".thefts h2"))[0]}, {declined} declined, {net} net"
}

fn reviews(tab: BrowserTab) -> List<Text> { tab.texts(css(".review-load .legend li")) }

fn theft_on(holder: Str) -> Text { css(".tile[aria-label^='{holder}:']") }

// The decision on the open purchase, and what stands beside each clause.
fn decision(tab: BrowserTab) -> Text {
  "{tab.texts(css(".verdict strong"))[0]} ({tab.texts(css(".reading")).join("; ")})"
}

fn decisions_on_ann(tab: BrowserTab) -> List<Text> {
  open_purchase(tab, theft_on("Ann"), 1)
  var decisions = List<Text>()
  for _ in 0..tab.count(css(".timeline button")) {
    decisions.push(decision(tab))
    tab.press("right")
  }

  decisions
}

test "a limit on gift cards doesn't decline a purchase at a jeweler" {
  set_time_limit(120s)
  tab = open_rule([gift_cards], :decline)
  expect report(tab) == "$1,389 prevented, 7 of 50 thefts caught, 0 declined, $1,389 net"
  open_purchase(tab, theft_on("Ada Abara"), 7)
  expect decision(tab) == "Approved: $425.38 at Aurum Jewelers (not for gift cards)"
}

test "a limit on gift cards sends only gift cards to review" {
  tab = open_rule([gift_cards], :review)
  expect reviews(tab) == ["18 fraud", "0 honest"] and figures(tab)[3] == "$90"
}

test "a limit on spending abroad declines nothing at home" {
  tab = open_rule([total(500, Window { period: :day, scope: :abroad })], :decline)
  expect report(tab) == "$3,772 prevented, 7 of 50 thefts caught, 5 declined, $2,522 net"
}

test "a total of small purchases sends no large one to review" {
  tab = open_rule([small_purchases], :review)
  expect reviews(tab) == ["0 fraud", "81 honest"] and figures(tab)[3] == "−$1,155"

  // A team that checks five a day leaves four of them, which a larger one has to pay for.
  expect tab.texts(css(".day .count")).filter_map(it => it.to_int()).sum(it => max(it - 5, 0)) == 4
  set_capacity(tab, 81)
  expect figures(tab)[3] == "−$1,215"
}

test "a total that has been met stays true for a later purchase of another kind" {
  set_time_limit(120s)
  probes = total(8, Window { period: :minutes_10, scope: :online, under: 10 })
  large = Clause { measure: :amount, threshold: 150 }
  tab = open_rule([Clause { ..probes, memory: :hours_6 }, large], :decline)
  expect report(tab) == "$8,764 prevented, 9 of 50 thefts caught, 11 declined, $6,014 net"
  open_purchase(tab, theft_on("Ada Abara"), 7)
  expect decision(tab) == "Approved: $425.38 at Aurum Jewelers (not online; saw $425.38)"
}

test "$10 isn't under $10, whatever was spent before it"
    with Months = OneCard {
      purchases: [(600, :crumb), (1_000, :crumb), (999, :crumb), (5_000, :crumb)],
    } {
  expect decisions_on_ann(open_rule([small_purchases], :review)) == [
    "Approved: $6.00 at Crumb Bakery (saw $6.00)",
    "Approved: $10.00 at Crumb Bakery (not under $10)",
    "Sent to review: $9.99 at Crumb Bakery (saw $15.99)",
    "Approved: $50.00 at Crumb Bakery (not under $10)",
  ]
}

test "a gift card that's declined doesn't use up the limit"
    with Months = OneCard {
      purchases: [(20_000, :gift_now), (10_000, :gift_now), (9_999, :gift_now)],
    } {
  expect decisions_on_ann(open_rule([gift_cards], :decline)) == [
    "Approved: $200.00 at GiftNow Cards (saw $200.00)",
    "Declined: $100.00 at GiftNow Cards (saw $300.00)",
    "Approved: $99.99 at GiftNow Cards (saw $299.99)",
  ]
}

test "a purchase in person isn't under a limit on spending online"
    with Months = OneCard { purchases: [(500, :crumb), (500, :tune_box)] } {
  clause = Clause { ..total(50, Window { period: :day, scope: :online }), comparison: :under }
  expect decisions_on_ann(open_rule([clause], :review)) == [
    "Approved: $5.00 at Crumb Bakery (not online)",
    "Sent to review: $5.00 at TuneBox (saw $5.00)",
  ]
}

test "the shop is the reason before the amount, and a remembered total comes before both"
    with Months = OneCard {
      purchases: [(200_000, :volt), (100_000, :gadget_barn), (900, :tune_box), (200_000, :volt)],
    } {
  clause = Clause { ..total(8, Window { scope: :online, under: 1_000 }), memory: :hour }
  expect decisions_on_ann(open_rule([clause], :review)) == [
    "Approved: $2,000.00 at Volt Electronics (not online)",
    "Approved: $1,000.00 at GadgetBarn (not under $1,000)",
    "Sent to review: $9.00 at TuneBox (saw $9.00)",
    "Sent to review: $2,000.00 at Volt Electronics (saw $9.00, 1m 00s ago)",
  ]
}

test "a total that's remembered from a declined purchase says so" {
  set_time_limit(120s)
  tab = open_rule([Clause { ..total(600, Window {}), memory: :day }], :decline)
  expect figures(tab)[1] == "66"
  open_purchase(tab, "Sam Fischer was declined", 21)
  expect tab.texts(css(".reading")) == ["saw $682.76"]
  tab.press("right")
  expect tab.texts(css(".verdict strong"))[0].starts_with("Declined: $1.90 at ")
  expect tab.texts(css(".reading")) == ["saw $682.76, 10m 55s ago, on a declined attempt"]
}
