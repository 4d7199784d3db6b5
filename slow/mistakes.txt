# Mistakes for plant_mistakes.py, grouped by subject. Paths are under site/src. Each replaces `right`
# with `wrong` in `file`, and `tests` then has to fail.

# Deciding a purchase

Online is a country
  file: engine/activity.stet
  right: places.filter(place => place != :online)
  wrong: places
  tests: scoring/case.tests

A memory gives the earliest purchase that met it
  file: engine/clause.stet
  right: for i in reverse 0..past.size
  wrong: for i in 0..past.size
  tests: views/reasons.tests

A remembered purchase is its own past
  file: engine/clause.stet
  right: @is_met(past[..i], earlier)
  wrong: @is_met(past[..i + 1], earlier)
  tests: views/reasons.tests

A figure on the threshold is under it
  file: engine/clause.stet
  right: :under => figure < limit
  wrong: :under => figure <= limit
  tests: scoring/case.tests

A busy card is measured afresh for each purchase
  file: engine/replay.stet
  right: clause.memory is not none
  wrong: clause.memory is none
  tests: engine/replay.tests

A track forgets how long ago it was met
  file: engine/track.stet
  right: memory.covers(past[i].purchase.at, current.at)
  wrong: memory.covers(current.at, current.at)
  tests: scoring/case.tests

A period leaves out its first second
  file: engine/window.stet
  right: now - then <= @seconds
  wrong: now - then < @seconds
  tests: scoring/case.tests

$10 is under $10
  file: engine/window.stet
  right: other.cents < dollars * 100
  wrong: other.cents <= dollars * 100
  tests: scoring/case.tests

A shop is known by its name alone
  file: engine/window.stet
  right: :same_shop => other.shop == current.shop
  wrong: :same_shop => other.shop.name == current.shop.name
  tests: scoring/case.tests

# Adding up the results

Only whole dollars are recovered
  file: scoring/balance.stet
  right: checked.fraud_cents * estimates.recovered_percent / 100
  wrong: checked.fraud_cents / 100 * estimates.recovered_percent
  tests: scoring/case.tests

A customer is listed under the last decline
  file: scoring/breakdown.stet
  right: first_where(line => line.is_wrongly
  wrong: last_where(line => line.is_wrongly
  tests: page_tests/overview.tests

A review rule is charged for another's declines
  file: scoring/credit.stet
  right: line.attempt.outcome == :reviewed
  wrong: line.attempt.outcome != :approved
  tests: scoring/case.tests

Only a theft that was caught is a theft
  file: scoring/totals.stet
  right: Int(case.is_theft())
  wrong: Int(case.is_caught())
  tests: scoring/case.tests

# The team's daily reviews

A review at midnight falls on the day before
  file: scoring/breakdown.stet
  right: day_of(line.attempt.purchase.at)
  wrong: day_of(max(line.attempt.purchase.at - 1, 0))
  tests: scoring/case.tests

The team checks one review more than it can
  file: scoring/queue.stet
  right: { @ahead < capacity }
  wrong: { @ahead <= capacity }
  tests: scoring/case.tests

The smaller of two reviews in a second goes first
  file: scoring/queue.stet
  right: (it.at, -it.cents,
  wrong: (it.at, it.cents,
  tests: scoring/case.tests

Reviews that tie go by their cards, and not by name
  file: scoring/queue.stet
  right: it.sort_name[..], it.holder[..], it.card,
  wrong: it.card,
  tests: scoring/case.tests

Capitals go first in a day's reviews
  file: scoring/queue.stet
  right: it.sort_name[..], it.holder[..]
  wrong: it.holder[..]
  tests: scoring/queue.tests

A large capacity takes the counts off the chart
  file: views/review_load.stet
  right: @busiest < 100
  wrong: @top < 100
  tests: page_tests/overview.tests

The daily load gives the checked reviews as unchecked
  file: views/review_load.stet
  right: (settings.estimates).unchecked
  wrong: (settings.estimates).checked
  tests: page_tests/capacity.tests

A file's 92 days have a date on every fifth
  file: views/review_load.stet
  right: day_count.ceil_div(6)
  wrong: min(day_count.ceil_div(6), 5)
  tests: page_tests/file_layout.tests

# The scoreboard, the overview and the sample months

Every sample month is the first
  file: month/source.stet
  right: make_month(number)
  wrong: make_month(min(number, 1))
  tests: app.tests

The ledger names the missed fraud as what was reviewed
  file: views/ledger.stet
  right: exact_dollars(checked.fraud_cents)
  wrong: exact_dollars(totals.missed)
  tests: page_tests/scoreboard.tests

The smallest crowd of declined customers comes first
  file: views/overview.stet
  right: .sorted_by(group => -group.cards.size)
  wrong: .sorted_by(group => group.cards.size)
  tests: app.tests

# Rule by rule

A rule's worth is left over from another month
  file: desk/trials.stet
  right: restart on rule_sets, purchases.cards
  wrong: restart on rule_sets
  tests: page_tests/rule_report.tests

Thefts caught alone are given as caught by several
  file: views/rule_report.stet
  right: {(results.totals.caught - alone).with_commas()} by several
  wrong: {alone} by several
  tests: page_tests/drawn_rules.tests

Rules with a sole catch are counted, and not their thefts
  file: views/rule_report.stet
  right: @rows.sum(row => row.alone)
  wrong: @rows.count(row => row.alone > 0)
  tests: page_tests/drawn_rules.tests

A rule whose catches are all shared caught nothing
  file: views/rule_report.stet
  right: if credit.caught == 0 {
  wrong: if credit.caught_alone.size == 0 {
  tests: page_tests/drawn_rules.tests

A rule is shown with the whole month's losses prevented
  file: views/rule_report.stet
  right: prevented: credit.prevented,
  wrong: prevented: if credit.prevented > 0 { results.totals.prevented } else { 0 },
  tests: page_tests/drawn_rules.tests

# A card's replay

A missed theft opens at its smallest purchase
  file: scoring/case.stet
  right: { -attempt.purchase.cents } else { i }
  wrong: { attempt.purchase.cents } else { i }
  tests: page_tests/card_replay.tests

Every bar of a replay goes to the first purchase
  file: views/card_replay.stet
  right: on.click={@step = i}
  wrong: on.click={@step = 0}
  tests: page_tests/card_replay.tests

A replay steps past its last purchase
  file: views/card_replay.stet
  right: clamp(0, @case.lines.size - 1)
  wrong: clamp(0, @case.lines.size)
  tests: page_tests/card_replay.tests

All that the rules could see has the purchase being decided
  file: views/card_replay.stet
  right: <EarlierAttempts past={@past}
  wrong: <EarlierAttempts past={@case.lines[..max(@step, @case.lines.size - 2)].map(it => it.attempt)}
  tests: page_tests/card_replay.tests

Previous purchase goes forward
  file: views/card_replay.stet
  right: on.click={on.move(-1)}
  wrong: on.click={on.move(1)}
  tests: page_tests/card_replay.tests

A replay calls every purchase on a card unchecked
  file: views/card_replay.stet
  right: ahead_of(card, @step)
  wrong: ahead_of(card, @case.lines.size - 1)
  tests: page_tests/card_replay.tests

A reviewed purchase is struck out as declined
  file: views/earlier_attempts.stet
  right: attempt.outcome == :declined
  wrong: attempt.outcome != :approved
  tests: page_tests/card_replay.tests

A remembered clause is labeled false
  file: views/reasons.stet
  right: if holds { "True" } else { "False" }
  wrong: if clause.is_met(past, current) { "True" } else { "False" }
  tests: page_tests/card_replay.tests

A replay lists a rule that is off
  file: views/reasons.stet
  right: if not rule.is_on { continue }
  wrong: if not rule.is_on and position > 99 { continue }
  tests: page_tests/card_replay.tests

A replay gives one rule another's verdict
  file: views/reasons.stet
  right: attempt.fired.has(position)
  wrong: attempt.fired.size > position
  tests: page_tests/card_replay.tests

A remembered figure is read from the whole past
  file: views/reasons.stet
  right: reading_text(clause, past[..i], earlier)
  wrong: reading_text(clause, past, earlier)
  tests: views/reasons.tests

A remembered total that was only reviewed is called declined
  file: views/reasons.stet
  right: past[i].outcome == :declined
  wrong: past[i].outcome != :approved
  tests: views/reasons.tests

Reviewed fraud is colored as prevented
  file: views/rule_parts.stet
  right: true  | :reviewed => "flagged"
  wrong: true  | :reviewed => "prevented"
  tests: page_tests/card_replay.tests

An honest purchase that was declined is colored as ordinary
  file: views/rule_parts.stet
  right: false | _         => "honest"
  wrong: false | _         => "ordinary"
  tests: page_tests/card_replay.tests

# Editing rules

A new rule is lettered A
  file: desk/draft.stet
  right: else saved_rules.book.rules.size)
  wrong: else 0)
  tests: page_tests/two_tabs.tests

A new comparison looks back two minutes
  file: views/clause_fields.stet
  right: @clause.window.period.set(:days_30)
  wrong: @clause.window.period.set(:minutes_2)
  tests: page_tests/editing.tests

A hidden mistake in Each under stops every save
  file: views/clause_fields.stet
  right: chosen == :amount and
  wrong: chosen == :spent and
  tests: page_tests/mistyping.tests

The editor shows the change in losses as the net
  file: views/rule_editor.stet
  right: <Change figure={:net}/>
  wrong: <Change figure={:prevented}/>
  tests: page_tests/editing.tests

A rule can't be switched back on
  file: views/rule_list.stet
  right: saved_rules.switch(rule.id, checked)
  wrong: saved_rules.switch(rule.id, false)
  tests: page_tests/scoreboard.tests

# The threshold chart

A threshold that is picked goes to the first clause
  file: views/rule_editor.stet
  right: @rule.clauses[index].threshold.set(value)
  wrong: @rule.clauses[0].threshold.set(value)
  tests: page_tests/tuner.tests

The threshold chart leaves out the other rules
  file: views/tuner.stet
  right: saved_rules.book.rules_with(with_threshold(rule, index, choice))
  wrong: saved_rules.book.rules_with(with_threshold(rule, index, choice)).filter(it => it.name == rule.name)
  tests: page_tests/tuner.tests

The threshold chart always varies the first clause
  file: views/tuner.stet
  right: rule.clauses[index].threshold = threshold
  wrong: rule.clauses[min(index, 0)].threshold = threshold
  tests: page_tests/tuner.tests

A threshold's tip calls all the fraud prevented
  file: views/tuner.stet
  right: dollars(totals.prevented)} prevented
  wrong: dollars(totals.fraud())} prevented
  tests: page_tests/tuner.tests

A threshold that gains is colored as a loss
  file: views/tuner.stet
  right: (net else 0) < 0
  wrong: (net else 0) > 0
  tests: page_tests/tuner.tests

A loss rises from the zero line
  file: views/tuner.stet
  right: scale.level(min(net else 0, 0))
  wrong: scale.level(0)
  tests: page_tests/tuner_layout.tests

Long figures on the threshold chart run into each other
  file: views/tuner.stet
  right: label.char_count() > 6
  wrong: label.char_count() > 60
  tests: page_tests/tuner_layout.tests

# Undo

Undo switches a rule on
  file: desk/saved_rules.stet
  right: it.insert(position, rule)
  wrong: it.insert(position, Rule { ..rule, is_on: true })
  tests: page_tests/undoing.tests

Undo's time runs between late frames
  file: desk/undo.stet
  right: shortest_freeze = 50ms
  wrong: shortest_freeze = 50m
  tests: page_tests/undoing.tests

Undo goes while it has the focus
  file: desk/undo.stet
  right: .toast:hover, .toast:focus-within
  wrong: .toast:hover
  tests: page_tests/undoing.tests

Undo is timed by its toast
  file: desk/undo.stet
  right: duration: 0s
  wrong: duration: 11s
  tests: page_tests/undoing.tests

# Two tabs, and saves that can't be read

Saving a starting rule as it is leaves the unreadable ones
  file: desk/saved_rules.stet
  right: if was_unreadable {
  wrong: if not was_unreadable {
  tests: page_tests/unreadable.tests

Setting the share recovered resets the cost of a review
  file: views/ledger.stet
  right: it => it.recovered_percent = value
  wrong: it => { it.recovered_percent = value; it.review_dollars = 15 }
  tests: page_tests/two_tabs.tests

Setting the team's capacity resets the prices
  file: views/review_load.stet
  right: it => it.reviews_a_day = value
  wrong: it => { it.reviews_a_day = value; it.customer_dollars = 250 }
  tests: page_tests/two_tabs.tests

The editor doesn't follow another tab's save
  file: views/rule_editor.stet
  right: saved_rules.find(@opened.id) else @opened
  wrong: saved_rules.find(0) else @opened
  tests: page_tests/two_tabs.tests

Unreadable rules get a notice about estimates too
  file: views/unreadable.stet
  right: if settings.is_unreadable {
  wrong: if settings.is_unreadable or saved_rules.is_unreadable {
  tests: page_tests/unreadable.tests

# Loading a file

A refused file takes the loaded one away
  file: desk/loading.stet
  right: @refused = RefusedFile { name, refusal }
  wrong: @refused = RefusedFile { name, refusal }; purchases.close_file()
  tests: page_tests/loading.tests

A file's last day isn't counted
  file: files/batch.stet
  right: last - first + 1
  wrong: max(last - first, 1)
  tests: files/batch.tests

$2.5 is $2.05
  file: files/row.stet
  right: pad_end(2, '0')
  wrong: pad_start(2, '0')
  tests: files/row.tests

A file's one bad row is skipped
  file: files/sheet.stet
  right: sheet.bad_count > 0
  wrong: sheet.bad_count > 1
  tests: files/sheet.tests

A file's stray comma splits an amount
  file: files/sheet.stet
  right: cells.size > @width
  wrong: cells.size > @width + 1
  tests: files/sheet.tests

A file's reviews are averaged over 30 days
  file: views/scoreboard.stet
  right: purchases.calendar.days
  wrong: 30
  tests: page_tests/loading.tests

# Card numbers

A card number is shown in full
  file: files/card_numbers.stet
  right: rows.map(row => if is_card_number(row.holder) {
  wrong: rows.map(row => if aliases.has(row.holder) {
  tests: page_tests/hidden_numbers.tests

A card number can't have 19 digits
  file: files/card_numbers.stet
  right: digits_of(cell).size <= 19
  wrong: digits_of(cell).size < 19
  tests: files/card_numbers.tests

A card number can't have a no-break space
  file: files/card_numbers.stet
  right: it is 'A'..='Z' | 'a'..='z'
  wrong: it is 'A'..='Z' | 'a'..='z' | 128..=255
  tests: files/card_numbers.tests

A card number may have a small letter
  file: files/card_numbers.stet
  right: it is 'A'..='Z' | 'a'..='z'
  wrong: it is 'A'..='Z'
  tests: files/card_numbers.tests

A card number's .00 is part of it
  file: files/card_numbers.stet
  right: cell.trim_suffix(".00")
  wrong: cell
  tests: files/card_numbers.tests

Two card numbers that end alike share a name
  file: files/card_numbers.stet
  right: rank += 1
  wrong: rank = 1
  tests: files/card_numbers.tests

A card number takes another card's name
  file: files/card_numbers.stet
  right: if taken.is_empty() {
  wrong: if taken.size <= 1 {
  tests: files/card_numbers.tests

A card number with stars is taken for an alias
  file: files/card_numbers.stet
  right: if is_card_number(cell) { none } else { ending }
  wrong: ending
  tests: files/card_numbers.tests

A card number that's written again gets another letter
  file: files/card_numbers.stet
  right: if aliases.has(digits) {
  wrong: if aliases.has(row.holder) {
  tests: files/card_numbers.tests

A card number's letter gives away the order of its hidden digits
  file: files/card_numbers.stet
  right: (row.day, row.second)
  wrong: (row.day, row.second, row.holder[..])
  tests: files/card_numbers.tests

A card number's letter goes by a later purchase that's higher in the file
  file: files/card_numbers.stet
  right: (row.day, row.second)
  wrong: row.day
  tests: files/card_numbers.tests

A rounded card number loads if it has a comma
  file: files/row.stet
  right: '.' | ','
  wrong: '.'
  tests: files/sheet.tests

# Downloading

A download ignores the team's capacity
  file: desk/results.stet
  right: settings.estimates.reviews_a_day
  wrong: max(settings.estimates.reviews_a_day, 5)
  tests: page_tests/downloading.tests

A download puts a card's smaller purchase first
  file: files/download.stet
  right: cases[card].holder[..],
  wrong: cases[card].holder[..], cases[card].lines[step].attempt.purchase.cents,
  tests: files/download.tests

Any file loses the mark before a formula
  file: files/sheet.stet
  right: names == download_header
  wrong: names.size > 0
  tests: files/download.tests
