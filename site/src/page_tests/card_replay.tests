import test_tabs { css }
import ../app
import ../engine/clause { Clause }
import ../engine/rule { Rule }
import ../month/source { Months }
import ./sample_page { SampleMonths, drawn_size, open_sample }

with test_tabs, Months = SampleMonths {}

test "a theft opens at the purchase that was caught, and steps back to the one that wasn't" {
  tab = open_sample()
  tab.click("Ann: $900 of $902 prevented")
  expect tab.texts(css(".verdict strong")) == ["Declined: $900.00 at GadgetBarn", "Really fraud"]
  expect tab.texts(css(".reason .badge")) == ["Decline", "Decline", "Review"]
  expect tab.texts(css(".earlier td")) == ["10m 00s", "TipJar Online", "$2.00"]
  expect drawn_size(tab, ".timeline .missed span", "height") == 0.2
  expect drawn_size(tab, ".timeline .prevented span", "height") == 100.0

  tab.press("left")
  tab.press("left")
  expect tab.is_visible("Purchase 1 of 2") and tab.count(css(".future")) == 1
  expect tab.texts(css(".reading")) == ["saw $2.00", "not for luxury goods", "saw $2.00"]
  expect tab.texts(css(".reason .badge")).all(text => text == "Didn't fire")
  expect tab.is_visible("This is the card's first purchase.")
}

test "a victim who was also declined opens at the side that was chosen" {
  tab = open_sample()
  tab.click("Cat was declined")
  expect tab.texts(css(".verdict strong"))
    == ["Declined: $600.00 at Hatch Hardware", "Really honest"]
  tab.press("escape")
  tab.click("Cat: $0 of $40 prevented")
  expect tab.texts(css(".verdict strong")) == ["Approved: $40.00 at GiftNow Cards", "Really fraud"]
}

test "the readings count declined purchases as attempts, and not as money" {
  large = Clause { measure: :amount, threshold: 300 }
  clauses: List<Clause> = [
    Clause { measure: :attempts, threshold: 2 },
    Clause { measure: :spent, threshold: 1 },
    Clause { ..large, threshold: 340, memory: :hour },
    Clause { measure: :versus_largest, threshold: 1 },
  ]
  tab = open_sample([
    Rule { name: "Large", clauses: [large], action: :decline },
    Rule { name: "Probe", clauses, action: :review },
  ])
  tab.click("Dev was declined")
  tab.click("Next purchase")
  expect tab.texts(css(".reading"))
    == ["saw $320.00", "saw 2", "saw $0.00", "saw $350.00, 30m 00s ago", "needs 3 to compare with"]
  expect tab.texts(css(".holds .reading")) == ["saw $320.00", "saw 2", "saw $350.00, 30m 00s ago"]
  expect tab.texts(css(".earlier del")) == ["$350.00"]
}

test "a bar goes to its purchase, and there's no step past the last" {
  tab = open_sample()
  tab.click("Dev was declined")
  tab.click("Jun 2, 15:00: $110.00 at Greenway Market")
  expect tab.texts(css(".verdict strong"))[0] == "Sent to review: $110.00 at Greenway Market"
  tab.press("right")
  expect tab.is_visible("Purchase 3 of 3") and tab.count(css(".future")) == 0
}
