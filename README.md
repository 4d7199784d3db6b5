# Card Fraud Rule Backtester

Write rules over a card's recent activity, replay a month of made-up purchases or a file of your own through them, and weigh the fraud that they stop against the honest customers that they turn away. It's a web page with no server, written in Stet. Stet's pages are experimental, and this one has been tried only in Chromium.

    stet run --watch    # serves it at http://127.0.0.1:8080, and needs Node 22.15 or later
    stet test           # some of the tests need Chromium, and --scripts adds the largest files
    stet prove

`slow/plant_mistakes.py` plants each mistake in slow/mistakes.txt in a copy of the project, and sees that a test catches it. It takes about fifteen minutes. `slow/undo_in_a_slow_replay.py` deletes rules and brings them back while each replay freezes the page, and takes about two.

## Using it

- **Edit or add a rule.** Its clauses count, total or compare activity over a sliding period, and it ends in review or decline. The results follow as you type, and wait while a number isn't a whole one. A clause can *stay true* for a while, which is how to say "three small purchases, and later a large one".
- **Delete a rule,** and Undo is offered for at least 10 seconds in which you can press it. Time in which the page is frozen or its tab is hidden doesn't count, and the 10 seconds start over while the pointer or the focus is on an Undo.
- **Try other thresholds** charts the net benefit at seven values for one clause. Gains rise from a zero line and losses hang below it, on one scale.
- **Overview** has each theft, each good customer who was declined, the daily review load with what went unchecked, and your cost estimates.
- **Rule by rule** has what each rule is worth, and the thefts that only one rule caught.
- **Open any card or purchase** to step through that card's month, and see what each clause saw and whether a review went unchecked.
- **Go to another sample month** to see whether your rules hold up.
- **Load my purchases** replays a file of your own, and **Download decisions** saves what the rules decided.

Rules and estimates are saved in the browser. The browser asks before a reload loses an edit, though a phone may not. If another tab changes the rule that you're editing, its change comes in beside yours, and Save asks which to keep where you've both changed the name or the clauses.

If the saved rules or estimates can't be read, the page shows the starting ones, with a notice for each. A notice stays until you dismiss it or save over what it's about. One that's dismissed comes back on the next visit, if the text still can't be read. Saving over it keeps the old text in the browser's storage, as `rulebook.unread` or `estimates.unread`.

## Your own purchases

"Load my purchases" opens a UTF-8 CSV file. Its first row names these columns, once each, in any order.

| Column | What it holds |
|-|-|
| card | Any text but empty or a rounded number. It serves as the cardholder's name, unless it's a card number. |
| time | A real date and time, as `2026-03-07 14:05:09`. Every day has 24 hours. |
| amount | Dollars, from 0.01 to 1000000, with at most two decimals, and no sign or commas. |
| shop | Any text but empty. |
| place | `online`, or any two letters from A to Z for a country. `US` is home, and the others are abroad. |
| category | `gift_cards`, `luxury` or `other`. |
| label | `fraud` or `honest`. |

    card,time,amount,shop,place,category,label
    K1,2024-02-29 00:20:00,400,GadgetHut,online,luxury,fraud
    K2,2024-03-03 09:00:00,4.00,"Bean, Inc.",US,other,honest

**A file may have 100,000 purchases, 1,000 on one card, and 92 days.** Its days run from its earliest date to its latest, including empty ones, and each has its bar and the team's capacity.

- Spaces around a cell don't count, and capitals matter only in card and shop. Other columns and blank lines are ignored, and so is a row whose cells are all empty.
- Rows come in any order. A card's purchases are replayed in order of time, and in the file's order within one second. Identical rows are separate purchases.
- Two purchases are at the same shop when both shop and place match. Category goes by the row.
- **A file is replayed whole or not at all.** One that breaks the form or a limit, or has no purchases, is refused and changes no result. For bad rows, the page says how many there are, and gives the line and the faults of the first ten. That's the line of the text on which the row starts.
- A row with more cells than the header is bad, since a stray comma may have split one. A row may leave off its last cells, if those columns are ignored.

The file takes the sample month's place everywhere, so what this page says of "the month" goes for it too. It has no stories, so its thefts form one group, and so do its declined customers. Your rules, estimates and unsaved edit stay as they are. Another file replaces it, "Back to the samples" returns to the month that you left, and a reload to month 1. **Your purchases are never sent anywhere, or kept in the browser's storage.**

Thefts and declined customers are drawn 600 at a time, with a button for more. Beyond 31 days, a daily bar gives its count only in its tooltip. A busy card's bars scroll sideways in its replay.

A file of 100,000 purchases usually shows in about a second. The slowest that was found, with each card's 1,000 purchases in ten minutes at different shops, took 8 seconds, and so does each replay of it.

### Card numbers

A card is a *card number* when it has 13 to 19 digits, from 0 to 9, and no letter from A to Z, capital or not. Whatever else is in the cell doesn't count, and a `.0` or `.00` at its very end isn't part of the number. No check digit is tested. **Neither the page nor a download names a card by more of its number than the last four digits.** `4111 1111 1111 1234`, `="4111111111111234"` and `4111111111111234.0` are `****1234` everywhere, even in the notice about a refused file. The search and alphabetical order go by that name too. Any other card keeps its name.

**Only the `card` column is looked at, so a number in a shop's name or the file's name stays.** **So does one that has a letter from A to Z in its cell,** such as `K4111111111114321`, which shows in full.

- **Card numbers with the same digits are one card,** however each is written. It has one name, one history and one limit of 1,000 purchases. Other cards are told apart as they're written.
- **Two cards never share a name,** so they stay two cards when a download is loaded. Those that end alike are `****1234`, `****1234 (B)`, `****1234 (C)` and so on, with `(AA)` after `(Z)`. They go in the order of their first purchases, and in the file's order within one second, so a letter doesn't come from the hidden digits. The same card may get another letter in another file.
- **A file is refused if it has both a card number and a card whose name begins with `****` and that number's last four digits,** since nobody can tell whether they're the same card. The notice names one such ending.
- **A number that a spreadsheet has rounded makes a bad row,** since `4.11111E+15` could be many cards. That's one digit, then perhaps a point or comma and more digits, then `E+` or `e+`, then digits. The notice says to export that column as text, and doesn't repeat the cell.

### Downloading

"Download decisions" saves every purchase that's being replayed, as the page now decides it, with any unsaved edit. Rows go by time, then card alphabetically, then the card's own order. After the seven columns come `decision`, which is `approved`, `declined`, `review_checked` or `review_unchecked`, and `rules`, the names of those that fired, in your list's order, joined by "; ". A sample month is June 2026, and its countries are US, MX, PT and JP.

**Loading a download gives the same decisions and the same net benefit,** under the same rules and estimates.

A name that a spreadsheet would run as a formula, such as a shop called `=1+1`, is written with a `'` before it. That's any that starts with `=`, `@`, `+` or `-`. The mark comes off again when a file with just a download's nine columns is loaded. In any other file, a `'` is part of the name.

## What "Made" and "Each under" apply to

They choose the earlier purchases that a clause counts, totals or compares with. Whether they also apply to the purchase that's being decided depends on the measure.

| Measure | Do they apply to this purchase? |
|-|-|
| This purchase's amount | "Made" does, and a purchase that doesn't fit it can't meet the clause. There's no "Each under". |
| Attempts, Different shops, Different countries | Yes, it's counted only if it fits both. If it doesn't, the earlier ones can still meet the clause. |
| Declined attempts, Money already spent | No. It's never part of the figure, and can be of any kind. |
| Money spent, plus this one | Yes, and a purchase that doesn't fit both can't meet the clause, whatever was spent before it. |
| Amount against the average, Amount against the largest | No. A purchase of any kind is compared with the earlier ones that fit. |

A purchase that can't meet a clause is neither "at least" nor "under". The card's replay gives the reason in place of a figure, such as "not for gift cards" or "not under $10", and the one for "Made" if it fails both.

Once it's met, a clause that *stays true* does so for later purchases of any kind, and the replay shows what it saw then, and how long ago. There, "at this shop" means the shop of the purchase that met it. That purchase may have been declined, so a declined one that would have taken "Money spent, plus this one" to its limit keeps the clause true. That remembers an attempt, and puts it in no total. The replay then adds ", on a declined attempt" to what that measure saw. It goes by the purchase whose figure it shows, which is the latest that met the clause.

## Where the brief was silent

- **A review doesn't stop a purchase.** It counts as money spent, and not as a loss prevented. Letting a reviewer block the card would leak the true label into later decisions. Instead, the net benefit credits a share of the fraud in checked reviews as recovered. You set the share, and it's rounded down to a cent once for the month.
- **Only a review that gets done counts.** Each day, from midnight to midnight, the team checks that day's first reviews, up to its capacity, in order of time across all cards. In the same second, the larger amount goes first, then the cardholder's name alphabetically, then the card's own order. Capitals and accents only decide between names that are otherwise the same. The rest are *unchecked*, and cost and recover nothing. They aren't carried over, and neither is spare capacity.
- Every net benefit follows the capacity, including Worth, the threshold chart and an unsaved edit's change. No decision does. "Reviews a day", the daily bars, each rule's reviews and the thefts' split of money count everything that was sent to review.
- A theft is all the fraud on one card. It's *caught* if any rule fires on any of the thief's purchases, even if nothing was stopped or the review went unchecked.
- A good customer is anyone who has an honest purchase declined, even a theft's victim, and counts once.
- A decline outranks a review, so the order of rules doesn't matter.
- A period includes both its ends. The purchase that's being decided counts as an attempt if it fits the clause, but isn't money spent yet. Only the measure "Money spent, plus this one" adds it in. A comparison with a card's average or largest purchase needs three that went through.
- Nobody reacts to a decline: thieves and owners go on to make the same purchases.
- Each sample month has 600 cards and 50 thefts. That's far more fraud than a real bank sees, so the figures say nothing about real cards.

## The rules that it keeps

These are **proved** for any rules and purchases.

| Rule | Where, in site/src |
|-|-|
| **A decision never sees later purchases or the true label.** Two cards that begin with the same purchases get the same decisions on them, however they're labeled and whatever follows. | `decisions_are_blind` in scoring/case.stet |
| **A declined purchase is an attempt, and never money spent.** Adding one to a card's past changes no total, average or largest amount, and adds one to any count of attempts that it fits. A clause that it met can still stay true, as described above. | engine/clause.stet, engine/activity.stet |
| **A theft counts once,** however many rules caught it. So does its money, and so does a declined customer. Prevented, reviewed and missed fraud add up to exactly what the thieves tried. | `Totals.of` in scoring/totals.stet |
| **The brief's example.** After three purchases under $10, at different shops within 10 minutes, the unedited "Three small, then big" fires on $150 or more for an hour. It never fires on less, or without three attempts under $10 in the last 70 minutes. | desk/ideas.stet |
| A clause's *window*, which is what it looks at, has exactly the purchases that are in its period, and fit "Made" and "Each under". | engine/window.stet |
| Each of the nine measures gives the figure that's described above, and has none only in the cases that are given there. A percentage is rounded down. | `Clause.reading` in engine/clause.stet, engine/activity.stet |
| A clause is met exactly when it has a figure on the chosen side of its threshold. One that's right on it is "at least". | `Clause.is_met` in engine/clause.stet |
| A clause holds exactly when this purchase meets it, or an earlier one did within "Stays true for". It remembers the latest of those earlier ones. | `Clause.holds` and `Clause.remembered` in engine/clause.stet |
| A purchase that's outside a clause's window adds nothing to its counts or totals, even if it's the one that's being decided. An earlier one changes no average or largest amount either. | the two `…_left_out_adds_nothing` proofs in engine/clause.stet |
| "Money spent, plus this one" has a total exactly when this purchase is in the window, and only then can this purchase meet it. The total is its amount plus what was spent in the window. | `Clause.reading` and `Clause.is_met` in engine/clause.stet |
| When a clause has a reason in place of a figure, that reason is true of the purchase. | `Clause.reading` in engine/clause.stet |
| A purchase is declined exactly when a decline rule fires, and approved exactly when no rule does. | `decide` in engine/rule.stet |
| A replay gives each purchase that decision, from the card's earlier purchases. The answers that it keeps to save time change no decision. | `replay` in engine/replay.stet, engine/track.stet |
| **Each row that's read from a file becomes exactly one purchase,** on the one card that has its name. The rows are refused exactly when there are none, they span more than 92 days, or a card has more than 1,000. The days run from the earliest date to the latest. Reading the rows from the text is only tested, and so is that a purchase has its row's time, amount, shop, category and label. | files/batch.stet |
| **No row that's read from a file still has a card number for its card.** A number's name begins with `****` and its last four digits, and has no other digit. Two rows get one name exactly when their cards are written alike, or are numbers with the same digits. Nothing else in a row changes, so a file with no card numbers keeps its rows. The rows are refused here exactly when a card that keeps its name begins with `****` and a number's last four digits. | files/card_numbers.stet, `read_rows` in files/sheet.stet |
| A card's purchases in one second keep the file's order. It's proved that sorting them by time keeps their order, and only tested that they're in the file's order before that. | `Card.new` in scoring/card.stet |
| No name in a download starts with `=`, `@`, `+` or `-`. It's proved that the `'` mark sees to that, and comes off to give the name back. That a download marks every name is only tested. | files/formulas.stet |
| The thefts listed for one rule alone are exactly those that it caught and no other did. | scoring/credit.stet |
| Prevented, reviewed and missed are the fraud that was declined, sent to review and approved. Each card with any fraud is one theft, and each reviewed purchase is one review. | `Totals.of` in scoring/totals.stet |
| Each day has just its own reviews, fraud and honest, and the days add up to the month's. Each theft and each declined customer is in just one story's group. | scoring/breakdown.stet |
| A decline rule answers for the fraud and the good customers that it fired on, and a review rule for those of its purchases that weren't declined. No rule has more thefts caught, losses prevented, customers declined or reviews than the month has. | `Credit.of` and `no_rule_outdoes_the_total` in scoring/credit.stet |
| **No day has more reviews checked than the team's capacity,** or leaves one unchecked while there's room. Those that are checked are that day's first, in the order given above, and each purchase that was sent to review has one place in it. The checked and the unchecked add up to the month's reviews, and so does their fraud. | `queue_of` and `Workload.of` in scoring/queue.stet |
| **Whether a review is checked never depends on a true label, or on a later second.** If two months list the same cards in the same order, and have the same purchases up to some second, the same reviews are checked until then. That a later row in a file changes no earlier check, when it adds a card, is only tested. | `checks_are_blind` in scoring/queue.stet |
| **Only a checked review costs or recovers anything.** The net benefit is the losses prevented, plus your share of the fraud in checked reviews rounded down to a cent, less your price for each declined customer and each checked review. It's never more than the fraud that was declined or reviewed. | scoring/balance.stet |
| Doing worse never pays. Other things being equal, the net benefit never rises when less fraud is declined or checked, when fraud is checked in place of being declined, or when more customers are declined or more reviews checked. | `doing_worse_never_pays` in scoring/balance.stet |
| Saving, switching, deleting or restoring a rule changes no other rule, and no two share an id. | desk/rulebook.stet |

**Where the proofs stop:**

- They're about calls that return. It isn't proved that the code never panics.
- They take the tables as given: each period's length, each sample shop's place and trade, and which stories are fraud.
- They compare names letter by letter, as `sort_name` gives them. That it takes off capitals and accents is only tested. A letter such as Ø, which isn't a plain one with an accent, goes after Z.
- They take the cards' names as given, and names break ties between reviews. That a later row never changes an earlier card's name is only tested, in files/download.tests.
- Each is about one step. That the steps are joined up rightly is only tested: that the page replays your rules and cards, and that the net benefit is worked out from that replay's totals and reviews. So is all that the page draws, stores and downloads.

These are **checked as it runs**: that a card's purchases are in order of time, that a review falls within the days that are replayed, and that thresholds and estimates are in range, whether they're typed or read from storage.

This is **checked by the compiler**, from package.stet: the page has no request, link or address to send anything by, and only the three files that keep the rules, the estimates and the dismissed tip may use the browser's storage. That those don't store a purchase is only tested.

These are **only tested**:

- **That a file is replayed whole or not at all,** and that a refused one changes no result. So are the form of each cell, the limit of 100,000, and the words and line numbers of a refusal.
- **That loading a download gives the same decisions and net benefit,** for drawn rules, cards and names and for two sample months. files/download.tests also compares a download's order and decisions with a plain version.
- **That the page, its search, its refusals and a download show no hidden digit,** in page_tests/hidden_numbers.tests. So is which card gets which letter, that other hidden digits give the same download, and that a rounded number is refused.
- That the page fits from 360 px up with a file's long names, billions of dollars, 92 days and 1,000 purchases on a card. test/largest_files.py times the largest files in the built page, and sees that nothing is sent.
- **That Undo is offered for 10 seconds in which it can be pressed.** test/undo_time.py measures that in the built page, among freezes of drawn lengths.
- That no decision in a whole month depends on the order of the rules. That's in scoring/case.tests, which also compares whole backtests of drawn and ready-made rules with a plain version.
- **That the capacity never changes a decision.** The proved replay is given only rules and cards, and a test sees that the page's decisions stay put as the capacity changes, while each net benefit follows it.
- The words for a clause and for its reason. views/reasons.tests compares what the replay says with a plain version of each measure, under each filter, with and without "Stays true for".
- A rule's worth, the thefts caught "by several", the threshold chart, the results of an unsaved edit, and the purchase that a card opens at.
- The periods' lengths and the made-up months. Most rows of the table of shops have no check.
- Where the threshold chart's bars end, and that its labels fit from 360 px up, which are measured in Chromium.
- The notices about what couldn't be read, and which purchase a replay calls unchecked.
- That a mistyped number is never replayed or saved, and that a save doesn't undo another tab's.
- All else that the page draws and saves. The tests in page_tests/ read it back on a five-card month that was scored by hand, and against the plain backtest for drawn rules. app.tests compares the full month with a plain version of the starting rules.

## The code

| In site/src | |
|-|-|
| engine/ | Decides purchases. It has no type for a true label. |
| scoring/ | Puts the labels back, queues the reviews, and adds up the results. |
| month/ | Makes up the purchases, and names the days. |
| files/ | Reads a file of purchases, hides its card numbers, and writes the decisions. |
| desk/ | Keeps the rules, the draft, the estimates and the loaded file. |
| views/ | Draws them. |

It uses Stet's look, form drafts, data table, dialog, tabs, menus, toasts, tooltips, file button and icons. These parts might have fitted, and were left:

- extra/sortable, since the order of rules changes nothing.
- extra/panes, since the page scrolls as one and becomes a single column on a phone.
- combobox, since each choice is from a short list.
- shortcuts, since the only keys are two arrows in one dialog.
- filters, since a clause is about a period of a card's history, and not one row.
- uploads' queue and drop zone, since a file is never sent, and one button opens it.
- a toast's own timer, for Undo, since it runs on while the page is frozen.
- toasts, for a refused file, since its list of lines has to stay while you mend them.
- toasts, for the notices about what couldn't be read, since the page can't take a toast away once you've saved.

Stet has no part for charts here, so those are plain elements.
