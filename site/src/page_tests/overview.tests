import test_tabs { css, role, wait }
import ../app
import ../engine/rule { Rule }
import ../month/source { Months }
import ../scoring/samples
import ./sample_page { SampleMonths, drawn_size, open_sample, set_capacity }

with test_tabs, Months = SampleMonths {}

test "the thefts are grouped by story, and drawn by where their money went" {
  tab = open_sample()
  expect tab.texts(css(".thefts h2")) == ["2 of 3 thefts caught"]
  expect tab.texts(css(".thefts li")) == ["$900 declined", "$250 only reviewed", "$42 missed"]
  expect tab.texts(css(".thefts h3")) == ["Card testing", "Slow drip"]
  expect tab.texts(css(".thefts small"))
    == ["1 of 1 caught, $2 missed", "1 of 2 caught, $40 missed"]
  for (part, whole, ann) in [
    ("prevented", 75.5, 99.8), ("flagged", 21.0, 0.0), ("missed", 3.5, 0.2),
  ] {
    expect drawn_size(tab, ".whole .{part}", "width") == whole
    expect drawn_size(tab, "[aria-label='Ann: $900 of $902 prevented'] .{part}", "width") == ann
  }
}

test "each good customer who was declined appears once, a theft's victim among them" {
  tab = open_sample()
  expect tab.texts(css(".turned-away h2")) == ["2 good customers declined"]
  expect tab.texts(css(".turned-away h3")) == ["Splurge", "Shopping day"]
  expect tab.texts(css(".turned-away small")) == ["1 person", "1 person"]
  expect tab.count(css(".person")) == 2
  expect tab.is_visible("Cat was declined") and tab.is_visible("Dev was declined")
}

test "a customer who's declined on two outings is listed once, under the first" {
  tab = open_sample([Rule { ..samples.rules[2], action: :decline }])

  // Dev's third purchase, which is everyday shopping, is now declined too.
  expect tab.texts(css(".turned-away h3")) == ["Splurge", "Shopping day"]
  expect tab.count(css(".person")) == 2
}

test "reviews fall on their own days, and a day that's just at capacity isn't over it" {
  tab = open_sample()
  second_day = "[aria-label='Jun 2: 1 fraud, 1 honest']"
  expect tab.count(css(".day")) == 30 and tab.texts(css(".day .count")) == ["1", "2"]
  expect tab.texts(css(".review-load li")) == ["2 fraud", "1 honest"]
  expect drawn_size(tab, "[aria-label='Jun 1: 1 fraud, 0 honest'] .flagged", "height") == 20.0
  expect drawn_size(tab, "[aria-label='Jun 1: 1 fraud, 0 honest'] .honest", "height") == 0.0
  expect tab.is_visible("No day goes over.")

  set_capacity(tab, 1)
  expect tab.is_visible("That's too few on 1 day.")
  expect drawn_size(tab, "{second_day} .honest", "height") == 50.0
  expect drawn_size(tab, ".capacity", "bottom") == 50.0
}

test "a keyboard can read each day's reviews" {
  tab = open_sample()
  tab.focus("Reviews your team can do in a day")
  for summary in ["Jun 1: 1 fraud, 0 honest", "Jun 2: 1 fraud, 1 honest"] {
    tab.press("tab")
    wait(1s)
    expect tab.texts(role(:tooltip)) == [summary]
  }
}

test "Tab reaches whatever has a tooltip" {
  // A card's replay spells out these two, which are a story's blurb and a rule's name.
  said_elsewhere = ".group h3, .rule-tag"

  tab = open_sample()
  tab.click("Edit Large")
  tab.click("Try other thresholds")
  tab.click(each("Overview", "Rule by rule", "Purchases"))
  wait(1s)
  expect tab.count(css("[data-tip]")) > 7
  expect tab.count(css("[data-tip]:not(button, [tabindex='0'], {said_elsewhere})")) == 0
}

test "a large team still sees each day's count" {
  tab = open_sample()
  set_capacity(tab, each(100, 10000))
  expect tab.texts(css(".day .count")) == ["1", "2"]
}

test "with no rules, the overview says that nothing was stopped" {
  tab = open_sample([])
  expect tab.is_visible("0 of 3 thefts caught")
    and tab.is_visible("Every honest purchase went through.")
  set_capacity(tab, 0)
  expect tab.is_visible("No day goes over.")
}
