import test_tabs { css }
import ../app
import ../desk/ideas { starting_rules }
import ../engine/clause { Clause }
import ../engine/rule { Rule }
import ../engine/samples { buy }
import ../month/source { Months }
import ../scoring/card { Card, Labeled }
import ./sample_page { SampleMonths, drawn_size, open_sample, set_capacity }

with test_tabs, Months = SampleMonths {}

test "a theft opens at the purchase that was caught, and steps back to the one that wasn't" {
  tab = open_sample()
  tab.click("Ann: $900 of $902 prevented")
  expect tab.texts(css(".verdict strong")) == ["Declined: $900.00 at GadgetBarn", "Really fraud"]
  expect tab.texts(css(".reason .badge")) == ["Decline", "Decline", "Review"]
  expect tab.texts(css(".earlier td")) == ["10m 00s", "TipJar Online", "$2.00"]
  expect drawn_size(tab, ".timeline .missed span", "height") == 0.2
  expect drawn_size(tab, ".timeline .prevented span", "height") == 100.0

  tab.press("left")
  tab.press("left")
  expect tab.is_visible("Purchase 1 of 2") and tab.count(css(".future")) == 1
  expect tab.texts(css(".reading")) == ["saw $2.00", "not for luxury goods", "saw $2.00"]
  expect tab.texts(css(".reason .badge")).all(text => text == "Didn't fire")
  expect tab.is_visible("This is the card's first purchase.")
}

test "a victim who was also declined opens at the side that was chosen" {
  tab = open_sample()
  tab.click("Cat was declined")
  expect tab.texts(css(".verdict strong"))
    == ["Declined: $600.00 at Hatch Hardware", "Really honest"]
  tab.press("escape")
  tab.click("Cat: $0 of $40 prevented")
  expect tab.texts(css(".verdict strong")) == ["Approved: $40.00 at GiftNow Cards", "Really fraud"]
}

test "the readings count declined purchases as attempts, and not as money" {
  large = Clause { measure: :amount, threshold: 300 }
  clauses: List<Clause> = [
    Clause { measure: :attempts, threshold: 2 },
    Clause { measure: :spent, threshold: 1 },
    Clause { ..large, threshold: 340, memory: :hour },
    Clause { measure: :versus_largest, threshold: 1 },
  ]
  tab = open_sample([
    Rule { name: "Large", clauses: [large], action: :decline },
    Rule { name: "Probe", clauses, action: :review },
  ])
  tab.click("Dev was declined")
  tab.click("Next purchase")
  expect tab.texts(css(".reading"))
    == ["saw $320.00", "saw 2", "saw $0.00", "saw $350.00, 30m 00s ago", "needs 3 to compare with"]
  expect tab.texts(css(".holds .reading")) == ["saw $320.00", "saw 2", "saw $350.00, 30m 00s ago"]
  expect tab.texts(css(".earlier del")) == ["$350.00"]
}

test "a bar goes to its purchase, and there's no step past the last" {
  tab = open_sample()
  tab.click("Dev was declined")
  tab.click("Jun 2, 15:00: $110.00 at Greenway Market")
  expect tab.texts(css(".verdict strong"))[0] == "Sent to review: $110.00 at Greenway Market"
  tab.press("right")
  expect tab.is_visible("Purchase 3 of 3") and tab.count(css(".future")) == 0
}

test "all that the rules could see is the purchases before this one, going either way" {
  tab = open_sample()
  tab.click("Dev was declined")
  expect tab.is_visible("This is the card's first purchase.")
  tab.click("Next purchase")
  tab.click("Next purchase")
  expect tab.texts(css(".earlier td")) == [
    "1h 10m", "Aurum Jewelers In person", "Declined $320.00",
    "1h 40m", "Volt Electronics In person", "Declined $350.00",
  ]

  tab.click("Previous purchase")
  expect tab.texts(css(".earlier td"))
    == ["30m 00s", "Volt Electronics In person", "Declined $350.00"]
}

test "a purchase that was only reviewed is shown as spent, and not as prevented" {
  tab = open_sample()
  tab.click("Ben: $0 of $250 prevented")
  tab.click("Next purchase")
  expect tab.texts(css(".earlier td")) == ["1m 00s", "GiftNow Cards Online", "$120.00"]
  expect tab.count(css(".timeline .flagged")) == 2 and tab.count(css(".verdict.flagged")) == 1
}

test "only the purchase that went unchecked says so, as she steps through a card" {
  tab = open_sample()
  set_capacity(tab, 1)
  expect tab.is_visible("1 review went unchecked this month, holding $0.00 of fraud.")

  // Each of Ben's reviews is the first of its day.
  tab.click("Ben: $0 of $250 prevented")
  for _ in 0..2 {
    expect tab.count(css(".replay .unchecked")) == 0
    tab.press("right")
  }

  tab.press("escape")
  tab.click("Dev was declined")
  for _ in 0..2 {
    expect tab.count(css(".replay .unchecked")) == 0
    tab.press("right")
  }

  expect tab.texts(css(".replay .unchecked"))
    == ["This review went unchecked. It was number 2 on Jun 2, and your team can check 1 a day."]
}

test "each rule that's on has its own verdict, under its own letter" {
  tab = open_sample()
  tab.click("Use Luxury")
  tab.click("Cat was declined")
  expect tab.texts(css(".reason h4")) == ["A Large Decline", "C Watch Review"]
  expect tab.count(css(".timeline .honest")) == 1 and tab.count(css(".timeline .missed")) == 1
  tab.press("escape")
  tab.click("Ben: $0 of $250 prevented")
  expect tab.texts(css(".reason h4")) == ["A Large Didn't fire", "C Watch Review"]
}

test "a theft that no rule caught opens at its largest purchase" {
  tab = open_sample([])
  tab.click("Ann: $0 of $902 prevented")
  expect tab.texts(css(".verdict strong"))[0] == "Approved: $900.00 at GadgetBarn"
}

// The brief's own example, with one large purchase on each side of the hour.
data CardTesting {}

CardTesting is Months {
  fn cards(self, number: Int) -> List<Card> {
    purchases = [
      buy(0, 1, :tip_jar), buy(4, 2, :tune_box), buy(10, 9, :pixel_arcade),
      buy(70, 150, :volt), buy(71, 800, :volt),
    ]
    [Card("Ann", purchases.map(purchase => Labeled { purchase, truth: :told(:card_testing) }))]
  }
}

test "three small purchases stay true for an hour, and no longer" with Months = CardTesting {} {
  tab = open_sample(starting_rules[..1])
  tab.click("Ann: $150 of $962 prevented")
  expect tab.texts(css(".reading")) == ["saw 3, 1h 00m ago", "saw $150.00"]
  expect tab.count(css(".check [aria-label=True]")) == 2
  tab.click("Next purchase")
  expect tab.texts(css(".reading")) == ["saw 0", "saw $800.00"]
  expect tab.count(css(".check [aria-label=True]")) == 1
}
