import test_tabs { css, open_tab, wait }
import ../app
import ../engine/clause { Clause }
import ../engine/rule { Rule }
import ../files/samples { file_of, small_file }
import ../month/source { MadeUpMonths, Months }
import ./file_page { download, load, net, summary }
import ./sample_page { SampleMonths, figures, open_sample, set_capacity, set_field }

with test_tabs, Months = SampleMonths {}

test "a download follows the team's capacity and an unsaved edit" {
  tab = open_tab("/")
  load(tab, small_file)
  lines = download(tab).lines().map(line => "{line}")
  expect lines.size == 10 and lines[1].starts_with("K3,")
  expect lines[9].ends_with(",review_checked,Out of character")
  expect tab.downloads().map(file => file.name) == ["decisions.csv"]

  set_capacity(tab, 0)
  expect download(tab).lines()[9].ends_with(",review_unchecked,Out of character")

  tab.click("Edit Out of character")
  tab.type("Rule name", "Odd")
  tab.click("Decline")
  wait(200ms)
  expect download(tab).lines()[9].ends_with(",declined,Odd")
}

test "two purchases in one second keep the file's order, in its download too" {
  honest = "K4,2026-12-31 23:59:59,500,Volt,US,other,honest"
  fraud = "K4,2026-12-31 23:59:59,300,Volt,US,other,fraud"
  tab = open_sample([
    Rule {
      name: "Limit",
      clauses: [Clause { measure: :spent_plus_this, threshold: 600 }],
      action: :decline,
    },
  ])
  for (rows, benefit) in [([honest, fraud], "$300.00"), ([fraud, honest], "−$250.00")] {
    load(tab, file_of(rows.map(row => "{row}")))
    expect net(tab) == benefit
    load(tab, download(tab), "again.csv")
    expect summary(tab)[0] == "again.csv" and net(tab) == benefit
  }
}

test "sample month 1's download loads to the month's own figures" with Months = MadeUpMonths {} {
  set_time_limit(120s)
  tab = open_tab("/")
  text = download(tab)
  expect text.lines().size == 1 + 14_754
  expect text.lines().has(
    "Ivan Haddad,2026-06-20 20:07:08,724.50,WatchVault,online,luxury,fraud,review_unchecked,Out of character"
  )

  load(tab, text)
  expect summary(tab)[1..] == ["14,754 purchases on 600 cards", "Jun 1 to Jun 30, 2026 (30 days)"]
  expect tab.is_visible("36 of 50 thefts caught") and figures(tab)[1..3] == ["31", "3.7"]
  expect net(tab) == "$10,939.73" and download(tab) == text

  tab.click("Rule by rule")
  wait(1s)
  expect tab.texts(css("td strong")) == ["−$3,227", "$5,005", "$2,754"]
}

test "six copies of that month are scored as one file" with Months = MadeUpMonths {} {
  set_time_limit(180s)
  tab = open_tab("/")
  text = download(tab)
  var rows = List<Text>()
  for number in 1..=6 {
    for line in text.lines()[1..] {
      (card, rest) = line.cut(',')
      rows.push("{card} {number},{rest else ""}")
    }
  }

  load(tab, "{text.lines()[0]}\n{rows.join("\n")}")
  expect summary(tab)[1] == "88,524 purchases on 3,600 cards"
  expect tab.is_visible("216 of 300 thefts caught") and tab.is_visible("660 in the file")
  expect tab.texts(css(".ledger small"))[1..] == ["% of $27,558.70", "186 × $", "145 × $"]
  expect tab.texts(css(".ledger .amount"))[0] == "$95,615.88" and net(tab) == "$53,830.55"
}
