import ../engine/clause { Measure }

test "each measure has its own sentence" {
  expect Measure.all.map(measure => describe(Clause { measure, threshold: 3 }).text()) == [
    "this purchase is $3 or more",
    "3 or more attempts within 1 hour",
    "attempts at 3 or more shops within 1 hour",
    "attempts in 3 or more countries within 1 hour",
    "3 or more declined attempts within 1 hour",
    "$3 or more already spent within 1 hour",
    "this purchase would make $3 or more spent within 1 hour",
    "this purchase is 3% or more of the average one within 1 hour",
    "this purchase is 3% or more of the largest one within 1 hour",
  ]
}

test "a sentence has every setting that the measure uses, and no other" {
  window = Window { period: :days_7, scope: :online, under: 10 }
  clause = Clause { measure: :spent, window, comparison: :under, threshold: 1_500, memory: :day }
  expect describe(clause).text()
    == "under $1,500 already spent on purchases under $10 online within 7 days, now or up to 24 hours ago"
  expect describe(Clause { ..clause, measure: :amount, memory: none }).text()
    == "this purchase is under $1,500 online"
}
