# Card Fraud Rule Backtester

This page helps a fraud analyst find out whether a rule is worth having. You write rules over a card's recent activity, and it replays purchases whose true nature is known, from a made-up month or a file of your own. It then weighs the fraud that your rules stop against the honest customers that they turn away. It has no server.

## Trying a rule on your own purchases

1. Run `stet run --watch` in this folder, which needs Node 22.15 or later, and open http://127.0.0.1:8080. This example needs the starting rules and estimates, so use a private window if you've changed them.

2. Save these lines as `example.csv`, press **Load my purchases**, and choose that file. A thief tests Ann's card online and then spends $400, while Ben runs three errands and then spends $180.

   ```
   card,time,amount,shop,place,category,label
   Ann,2026-03-07 14:00:00,1.00,Tunes,online,other,fraud
   Ann,2026-03-07 14:02:00,2.00,Arcade,online,other,fraud
   Ann,2026-03-07 14:04:00,3.00,Books,online,other,fraud
   Ann,2026-03-07 14:10:00,400.00,GadgetHut,online,luxury,fraud
   Ben,2026-03-07 09:00:00,7.00,Cafe,US,other,honest
   Ben,2026-03-07 09:03:00,8.00,Bakery,US,other,honest
   Ben,2026-03-07 09:06:00,9.00,Kiosk,US,other,honest
   Ben,2026-03-07 09:30:00,180.00,Sports,US,other,honest
   ```

3. The rule "Three small, then big" stops the thief, but it declines Ben too. Press its **Edit** button, and in its first clause change **Made** from "anywhere" to "online". Then press **Save rule**.

   | | Losses prevented | Good customers declined | Reviews a day | Net benefit |
   |-|-|-|-|-|
   | Before the edit | $400 | 1 | 0.0 | $150 |
   | After it | $400 | 0 | 1.0 | $385 |

   Declining Ben cost an estimated $250. Now the rule "Out of character" only sends his purchase to review, which costs $15.

4. Press **Download decisions**. These are two of the eight rows in `decisions.csv`.

   ```
   Ben,2026-03-07 09:30:00,180.00,Sports,US,other,honest,review_checked,Out of character
   Ann,2026-03-07 14:10:00,400.00,GadgetHut,online,luxury,fraud,declined,"Three small, then big; Out of character"
   ```

These parts of the page show why a rule does well or badly.

- **Overview** shows each theft, each declined customer, the daily reviews with what went unchecked, and your cost estimates.
- **Rule by rule** shows the thefts that only one rule caught, and each rule's *worth*, which is how far the net benefit falls without it.
- **Purchases** lets you search those that were fraud or set off a rule. Open any card or purchase to step through that card's history, and see what each clause saw and whether a review went unchecked.
- **Try other thresholds**, in the editor, charts the net benefit at seven values for one clause. Gains rise from a zero line and losses hang below it, on one scale.
- The arrows beside the sample month let you see whether your rules hold up in another.

### What your file needs

It has to be a UTF-8 CSV file whose first row names these columns, once each, in any order. It may have 100,000 purchases, 1,000 on one card, and 92 days.

| Column | What it holds |
|-|-|
| card | Any text but empty. It serves as the cardholder's name, unless it's a card number. |
| time | A real date and time, as `2026-03-07 14:05:09`. |
| amount | Dollars, from 0.01 to 1000000, with at most two decimals, and no sign or commas. |
| shop | Any text but empty. |
| place | `online`, or any two letters from A to Z for a country. `US` is home, and the others are abroad. |
| category | `gift_cards`, `luxury` or `other`. It goes by the row, and not by the shop. |
| label | `fraud` or `honest`. |

**Export times in UTC.** Every day here has 24 hours, so on the night that local clocks go back, purchases could be replayed out of order and a theft missed.

**Keep card numbers whole.** One that a spreadsheet has rounded, such as `4.11111E+15`, makes a bad row, since it could be many cards. That's one digit, then perhaps a point or comma and more digits, then `E+` or `e+`, then digits. The notice says to export that column as text, and doesn't repeat the cell. A bare `="4111111111111234"` makes a bad row too, because of its quotes. It loads when it's quoted as CSV, as `"=""4111111111111234"""`.

## What is proved, and what is only tested

A *proved* rule holds for any rules and purchases, and a *tested* one has held for those that the tests tried. Paths are under site/src.

### Rules that must always hold

- **A decision never sees later purchases or the true label.** Two cards that begin with the same purchases get the same decisions on them. This is proved by `decisions_are_blind` in scoring/case.stet.
- **A declined purchase is an attempt, and never money spent.** Adding one to a card's past changes no total, average or largest amount, and adds one to any count of attempts that it fits. This is proved in engine/clause.stet.
- **A theft counts once, however many rules caught it.** So does its money, and so does a declined customer. This is proved in scoring/totals.stet.
- **No day has more reviews checked than the team's capacity,** or leaves one unchecked while there's room. This is proved in scoring/queue.stet.
- **Whether a review is checked never depends on a true label, or on a later second.** For two months that list the same cards in the same order, this is proved in scoring/blind_checks.stet. It's only tested that a later row in a file changes no earlier check or card's name, when it adds a card.
- **Only a checked review costs or recovers anything.** This is proved in scoring/balance.stet.
- **Your purchases are never sent anywhere, or kept in the browser's storage.** The compiler checks, from package.stet, that the page has no request, link or address to send anything by. It also lets only three files use the storage, for the rules, the estimates and the dismissed tip. That those store no purchase is only tested.
- **Neither the page nor a download names a card by more of its number than the last four digits.** It's proved in files/reading.stet that no card from a file still has a card number for its name. That the page, its search, its refusals and a download show no hidden digit is only tested.
- **A file is replayed whole or not at all,** and one that's refused changes no result. This is only tested.
- **Loading a download gives the same decisions and net benefit,** under the same rules and estimates. This is only tested.

### Deciding a purchase

A rule ends in review or decline, and fires when all its clauses hold. A clause measures a *window* of the card's purchases, and compares the figure with a threshold.

These are proved, in engine/.

- A purchase is declined exactly when a decline rule fires, and approved exactly when no rule does. A replay decides each one from that card's earlier purchases, and the answers that it keeps to save time change no decision.
- A window has exactly the purchases that are in its period, including both ends, and that fit "Made" and "Each under". Any other adds nothing to a count or total, and an earlier one changes no average or largest amount. Two purchases are at the same shop when both shop and place match.
- Each measure treats the purchase that's being decided as this table says. A percentage is rounded down.

  | Measure | Do "Made" and "Each under" apply to this purchase? |
  |-|-|
  | This purchase's amount | "Made" does, and a purchase that doesn't fit it has no figure. There's no "Each under". |
  | Attempts, Different shops, Different countries | Yes, it's counted only if it fits both. If it doesn't, the earlier ones can still meet the clause. |
  | Declined attempts, Money already spent | No. It's never part of the figure, and can be of any kind. |
  | Money spent, plus this one | Yes. If it fits both, its amount is added to what was spent in the window, and otherwise it has no figure. |
  | Amount against the average, Amount against the largest | No. It's compared with the earlier ones that fit, and has no figure until three of those have gone through. |

- A purchase *meets* a clause exactly when it has a figure on the chosen side of the threshold. A figure that's right on it is "at least". With no figure, a purchase is neither "at least" nor "under", and gets a reason that's true of it, such as "not under $10". If it fails both filters, the reason is the one for "Made".
- A clause *holds* exactly when this purchase meets it, or an earlier one did within "Stays true for". That's how to say "three small purchases, and later a large one". The clause remembers the latest of those earlier ones, even if it was declined, and holds for later purchases of any kind. "At this shop" then means the shop of the one that met it.
- After three purchases under $10, at different shops within 10 minutes, the unedited "Three small, then big" fires on $150 or more for an hour. It never fires on less, or without three attempts under $10 in the last 70 minutes. That proof is in desk/ideas.stet.

These are only tested.

- The order of the rules changes no decision in a whole month, and nor does the team's capacity.
- A card's replay shows each clause's figure or reason. For a remembered clause, it shows what was seen then and how long ago. It adds ", on a declined attempt" if that was "Money spent, plus this one" on a declined purchase.
- Nobody reacts to a decline, so thieves and owners go on to make the same purchases.

### Scoring the decisions

A reviewed purchase counts as money spent, and not as a loss prevented. Letting a reviewer block the card would leak the true label into later decisions.

These are proved, in scoring/.

- A *theft* is all the fraud on one card. It's *caught* if any rule fires on any of the thief's purchases, even if nothing was stopped or the review went unchecked. A *good customer* is anyone who has an honest purchase declined, even a theft's victim.
- Prevented, reviewed and missed are the fraud that was declined, sent to review and approved. They add up to exactly what the thieves tried.
- Each reviewed purchase is one review, on its own day, from midnight to midnight. The days' reviews add up to the month's, and each theft and each declined customer is in just one of the Overview's groups.
- Each day, the team checks that day's first reviews, in order of time across all cards. In the same second, the larger amount goes first, then the cardholder's name alphabetically, then the card's own order. The rest are *unchecked*. They aren't carried over, and neither is spare capacity. The checked and the unchecked add up to all the reviews, and so does their fraud.
- The *net benefit* is the losses prevented, plus the share that you expect to recover of the fraud in checked reviews, less your price for each declined customer and each checked review. That share is rounded down to a cent once, for the whole month. The net benefit is never more than the fraud that was declined or reviewed.
- Other things being equal, the net benefit never rises when less fraud is declined or checked, when fraud is checked in place of being declined, or when more customers are declined or more reviews checked.
- A decline rule answers for the fraud and the good customers that it fired on, and a review rule for those of its purchases that weren't declined. No rule has more thefts caught, losses prevented, customers declined or reviews than the month has. The thefts listed for one rule alone are exactly those that it caught and no other did.

These are only tested.

- Capitals and accents only decide between names that are otherwise the same. A letter such as Ø, which isn't a plain one with an accent, goes after Z.
- Every net benefit follows the capacity, including a rule's worth, the threshold chart and an unsaved edit's change. "Reviews a day", the daily bars, each rule's reviews and the thefts' split of money count unchecked reviews too.
- A card's replay and a download say which purchases went unchecked.
- Each sample month is June 2026, with 600 cards and 50 thefts, in the countries US, MX, PT and JP. That's far more fraud than a real bank sees, so its figures say nothing about real cards.

### Loading a file

These are proved, in files/batch.stet, of the rows once they've been read from the text.

- Each row becomes exactly one purchase, on the one card that has its name. So identical rows are separate purchases.
- The file's days run from its earliest date to its latest, including empty ones. The rows are refused here exactly when there are none, or they break the limit on days or on one card's purchases.

These are only tested.

- A file keeps to the form and the 100,000 purchases given above, and a purchase has its row's values. Spaces around a cell don't count, and capitals matter only in card and shop. Other columns and blank lines are ignored, and so is a row whose cells are all empty.
- A row with more cells than the header is bad, since a stray comma may have split one. A row may leave off its last cells, if those columns are ignored.
- Rows may come in any order. A card's purchases are replayed in order of time, and in the file's order within one second. Only that the sort keeps ties in order is proved, in scoring/card.stet.
- A file is refused for the first of these that it has: text that isn't UTF-8, a bad header, too many good rows, bad rows, an alias that could be two cards, no purchases, too many days, or too many purchases on one card. For bad rows, the page says how many there are, and gives the faults of the first ten, with the line of the text on which each starts.
- The file takes the sample month's place everywhere, so what's said here of a month goes for it too. It has no stories, so its thefts form one group, and so do its declined customers. Your rules, estimates and unsaved edit stay as they are. Another file replaces it, "Back to the samples" returns to the month that you left, and a reload returns to month 1.

### Hiding card numbers

These are proved, in files/card_numbers.stet.

- A card is a *card number* when it has 13 to 19 digits, from 0 to 9, and no letter from A to Z, capital or not. Whatever else is in the cell doesn't count, and a `.0` or `.00` at its very end isn't part of the number. No check digit is tested.
- A card number is replaced by an *alias*, which begins with `****` and its last four digits, and has no other digit. So `4111 1111 1111 1234` and `4111111111111234.0` both become `****1234`. Any other card keeps its name, and nothing else in a row changes.
- Two rows get one name exactly when their cards are written alike, or are card numbers with the same digits. So a number has one history and one limit, however it's written.
- The rows are refused here exactly when they have a card number, and also a card whose own name begins with `****` and that number's last four digits. Nobody can tell whether those are the same card.

These are only tested.

- Numbers that end alike are `****1234`, `****1234 (B)`, `****1234 (C)` and so on, with `(AA)` after `(Z)`. They go in the order of their first purchases, and in the file's order within one second, so a letter doesn't come from the hidden digits.
- The search, alphabetical order and refusals go by the alias. If several aliases could each be two cards, the notice names one.

### Downloading

A spreadsheet would run a name that starts with `=`, `@`, `+` or `-` as a formula. It's proved in files/formulas.stet that marking such a name with a `'` leaves none that starts that way, and that taking the mark off gives the name back.

These are only tested.

- A download marks every such name. The mark comes off when a file with just a download's nine columns is loaded, and in any other file a `'` is part of the name.
- A download has every purchase that's being replayed, as the page now decides it, with any unsaved edit. Rows go by time, then card alphabetically, then the card's own order.
- After the seven columns comes `decision`, which is `approved`, `declined`, `review_checked` or `review_unchecked`. Then `rules` has the names of those that fired, in your list's order, joined by "; ".

### Editing, saving and drawing

It's proved in desk/rulebook.stet that saving, switching, deleting or restoring a rule changes no other rule, and that no two share an id.

These are only tested.

- The results follow an edit as you type, and wait while a number isn't a whole one in range. Such a number is never replayed or saved. The browser asks before a reload loses an edit, though a phone may not.
- When you delete a rule, Undo is offered for at least 10 seconds in which you can press it. Time in which the page is frozen or its tab is hidden doesn't count, and the 10 seconds start over while the pointer or the focus is on an Undo.
- Rules and estimates are saved in the browser, and a save doesn't undo another tab's. If another tab changes the rule that you're editing, its change comes in beside yours. Save asks which to keep where you've both changed the name or the clauses.
- If the saved rules or estimates can't be read, the page shows the starting ones, with a notice for each. A notice stays until you dismiss it or save over what it's about, and a dismissed one comes back on the next visit if the text still can't be read. Saving over the text keeps a copy in the browser's storage, as `rulebook.unread` or `estimates.unread`.
- The page fits from 360 px up, even with long names and billions of dollars. Thefts and declined customers are drawn 600 at a time, with a button for more. Each day has a bar, which beyond 31 days gives its count only in its tooltip. A busy card's bars scroll sideways in its replay.

### Where the proofs stop

- They're about calls that return. It isn't proved that the code never panics.
- They take the tables as given: each period's length, each sample shop's place and trade, and which stories are fraud. The periods and the made-up months are tested, but most rows of the table of shops have no check.
- Each is about one step. It's only tested that the page replays your rules and cards, and works out the net benefit from that replay. So is all that it draws, stores and downloads, such as a rule's worth, the thefts caught "by several" and the purchase that a card opens at.
- Three things are checked as the page runs: that a card's purchases are in order of time, that a review falls within the days that are replayed, and that thresholds and estimates are in range, whether they're typed or read from storage.

## Known limits

The page warns of none of these.

- **A replay can freeze the page.** 100,000 purchases usually take about a second. On 100 cards, they've taken 8 seconds when packed into ten minutes, and 16 under eight rules, several of which count shops over 30 days. More rules take longer. Any edit replays the file, even to a name, and "Rule by rule" has taken 98 seconds.
- **Some card numbers show in full.** Only the `card` column is looked at, so one in a shop's name or the file's name stays. So does one with a letter in its cell, such as `K4111111111114321`.
- **A `.0` with anything after it counts as a digit.** Inside `="…"`, it gives a card the wrong last four digits, and leaves a 19-digit number in full.
- **An alias may mean another card in the next file,** since the letters go by who buys first. Don't match two downloads by alias.
- **Two stray quotes swallow the rows between them,** since a quoted cell may have line breaks. Ditto marks can do that, and in the `card` column it shows numbers in full.
- **A thousands comma can turn $1,400 into $1,** if the amount is followed only by ignored columns and the row leaves one off.
- **A formula after a semicolon isn't marked.** A spreadsheet that splits cells at semicolons could run part of a shop called `x;=1+1;`.
- **Deleting a rule in one tab upsets an edit of it in another.** The editor drops any change that had come in from the other tab. If the delete is undone, saving the edit adds a second copy of the rule.
- **Trying another measure can change the period.** Choosing or passing over "Amount against the average" or "the largest" sets "Within" to 30 days, and going back doesn't restore it.
- **A search can't pick out a day.** "Jun 2" finds other days too, and "2026-06-20" finds none.
- **A bad row's line can be too low,** since a lone carriage return inside quotes isn't counted as a line.
- **Only Chromium has been tried,** and Stet's pages are experimental.

## For programmers

`stet doc first page` teaches Stet, and these commands check the page.

    stet prove
    stet test                       # needs Chromium, and --scripts adds the largest files and Undo's timing
    slow/plant_mistakes.py          # sees that a test catches each of slow/mistakes.txt, in about 15 minutes
    slow/undo_in_a_slow_replay.py   # tries Undo while each replay freezes the page, in about two

- engine/ decides purchases, and has no type for a true label.
- scoring/ puts the labels back, queues the reviews, and adds up the results.
- month/ makes up the sample purchases, and names the days.
- files/ reads a file, starting at reading.stet, and writes the decisions.
- desk/ holds the page's state, and views/ draws it.
- page_tests/ reads the page back, a subject to a file. Its example.tests follows the example above.

The tests use a five-card month that was scored by hand, and compare drawn and ready-made rules with slow, plain versions in engine/plain.tests and scoring/plain_report.tests. Keep those, and the claims' spec functions, apart from the code that they check.

The page uses Stet's look, form drafts, data table, dialog, tabs, menus, toasts, tooltips, file button and icons. Stet has no part for charts here, so those are plain elements. These parts might have fitted, and were left.

- It needs no extra/sortable, since the order of rules changes nothing, or extra/panes, since the page scrolls as one.
- Its lists are too short for combobox, and two arrow keys are too few for shortcuts.
- filters are about one row, where a clause is about a period.
- A file is never sent, so it needs no uploads' queue, and one button does for a drop zone.
- Undo has its own timer, since a toast's runs on while the page is frozen.
- Notices aren't toasts, since a refusal has to stay while you mend the file, and the page can't take a toast away once you've saved.
