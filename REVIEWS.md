# Reviews

## 2027-01-08, of 74927da

One small bug, and six gaps for the owner to decide. Each was seen in the built page, in Chromium.

### What I tried

- 150 drawn sets of rules, estimates and files against a separate model, with ties, the ends of periods and card numbers that end alike. Every name, decision, checked review, net benefit and Worth agreed, and each download loaded back unchanged.
- Odd dates, amounts, names, quotes, line endings and encodings, a file that's cut short or doubled, and a mended file under the same name.
- 100,000 purchases on 100, 5,000 and 100,000 cards, through each tab, the editor and a download. Also 67 columns (12 s), and two million rows (refused in 7 s).
- 300 sample months, mistyped numbers, full storage, Undo, two tabs and a phone's width. About 8,000 random clicks and edits raised no error and showed no hidden digit.

### Bug

**Saving an edit adds a second copy of the rule, if another tab has deleted the rule and pressed Undo.**

- Input: with the starting rules and sample month 1, edit "Spending spree" in one tab, and change $600 to $700. In another tab, delete "Spending spree" and press Undo. In the first, press "Save rule".
- Right answer: three rules, with "Spending spree" at $700, 26 good customers declined and a net benefit of $11,786.63. That's what the same edit gives without the delete, which was undone.
- What it did: it saved four rules, with no notice. "Spending spree" is on twice, at $600 and at $700, so the old limit still declines 31 customers in all and the net benefit stays $10,939.73. Nothing is lost, and deleting the old copy puts it right.

### For the owner to decide

These follow the ticket, README.md or the rules of CSV, but could hurt a user. The page warns of none of them.

1. **A card number with anything else in its cell shows in full,** on the page and in the download. I saw that for `'4111111111111234`, `="4111111111111234"` and `4111111111111234.0`, which are ways that exports write long numbers, and for `4111–1111–1111–1234`, with en dashes. It also happens with an invisible character beside the digits, such as U+200B or U+202A, where the cell looks just like a card number. Should these be hidden, or the file refused?
2. **Two stray quotes swallow the rows between them.** Take five fraud rows of $100 to $500 with a last column, `note`, that has `stolen` in the first and a ditto mark, `"`, in the other four. The page loads 3 purchases and $700 of fraud, not 5 and $1,500, since a quoted cell may have line breaks. In the `card` column, `"4111111111111234` on one row and `4111111111111234"` on the next become one name that shows both numbers in full.
3. **A thousands comma can turn $1,400 into $1.** Under the header `card,time,shop,place,category,label,amount,note`, the row `K,2026-03-07 14:05:09,Volt,US,other,fraud,1,400.00` loads as $1 of fraud. The row leaves off its note, so it has no more cells than the header.
4. **One number that's written two ways is two cards.** Fraud of $1, $2 and $3 at three shops within four minutes on `4111111111111234`, and then $400 on `4111 1111 1111 1234`, gives "0 of 2 thefts caught" and $0. Written one way, it's "1 of 1" and $400. The names are `****1234` and `****1234 (B)`, as for two real cards, so the page gives her no way to notice.
5. **`****1234` may be another card in the next file.** Of `4111111111111234` and `5500000000001234`, whichever buys first gets that name. A colleague with two downloads could act on the wrong card.
6. **A later row can change which earlier review was checked.** Review anything of $1 or more, with a capacity of 1. Give `4111111111111234` (fraud) and a card written `****1234 (B)` (honest) $100 each in the same second, and the net benefit is $10.00. Add a $0.50 purchase 13 days later on a card written `****1234`, and it's −$15.00. This needs a file that mixes numbers with names that are already hidden.

## 2027-01-08, of f230d35

A second look at the same code, where the review above didn't go. Two bugs, and six more gaps for the owner to decide. Each was seen in the built page, in Chromium.

### What I tried

- A real mouse and keyboard: double clicks at three widths, clicks while the page is busy, several Undos in either order, and whether each kind of edit is saved and guarded against a reload.
- Every page of Purchases in all ten orders, against the download, and its search and Decision filter. All 999 earlier attempts of a busy card can be scrolled to, on a phone too.
- 150 drawn files whose names have quotes, commas, line breaks and invisible characters. Each loaded rightly, its download loaded back unchanged, and a planted fault got the right line. A lone carriage return inside quotes isn't counted as a line.
- Names that look like HTML, 20,000 rows of broken quotes, and eight large files in a row, after which memory hadn't grown.
- Large files under seven to ten rules, more edits in two tabs, blocked storage, Back, a German locale, another time zone, dark mode and a phone on its side.

### Bugs

**1. A deleted rule can't be brought back when a replay is slow, since Undo is gone before it can be pressed.**

- Input: beside the starting rules, add five that each review "Different shops" within 30 days, at 10, 20, 30, 40 and 50. Add a last one from scratch, called "Mine". Load the file that this prints, which has 100 cards with 11 purchases a day each, and delete "Mine".

      from datetime import datetime, timedelta
      print("card,time,amount,shop,place,category,label")
      for i in range(100_000):
          at = datetime(2026, 1, 1) + timedelta(seconds=78 * i)
          print(f"K{i % 100},{at},20,Shop {i // 100 % 50},US,other,honest")

- Right answer: the rule goes, and Undo is offered for long enough to press, as it is for 10 s on a sample month. Deleting asks no question, so Undo is all that guards a rule.
- What it did: the page froze for 15 to 18 s, and then had Undo for under 0.04 s, three times out of three. The rule was gone from storage too. When I clicked again 3 s into the freeze, as if the first click had missed, the rule above was lost in the same way. A shorter freeze also comes out of Undo's time: one of 3.5 s left 6.5 s.

**2. An open editor goes back to an old threshold when another tab deletes the rule.** This one is small, and needs no Undo, unlike the bug in the review above.

- Input: with the starting rules and sample month 1, edit "Spending spree" in one tab, and change only its name. In another tab, change its $600 to $700 and save. The first tab now shows $700. Delete the rule in the second tab, and then press "Save rule" in the first.
- Right answer: the rule is saved at $700, and the month nets $11,787. README.md says that another tab's change comes in beside yours, and nobody changed it back.
- What it did: at the delete, the editor went back to $600 with no notice, and then saved that. The month nets $10,940.

### For the owner to decide

These could be meant, but could hurt a user. The page warns of none of them.

1. **Card numbers that a spreadsheet has rounded become one card.** Excel writes a 16-digit number as `4.11111E+15`. Three honest $250 purchases a minute apart, on `4111111111111234`, `4111112222225678` and `4111113333339012`, are all approved. Written that way they're one card, a good customer is declined, and the net benefit is −$250. The name also shows the numbers' first six digits. Should such a file be refused?
2. **Trying another measure and going back changes the period.** Edit "Three small, then big", choose "Amount against the average" for its first clause, and then "Different shops" again. "Within" is now 30 days, not 10 minutes, and month 1 nets −$20,435 in place of $10,940. Passing over that measure with the arrow keys does it too. The form shows the new period, but nothing points to it.
3. **Replays can take longer than the 8 s that README.md gives as the slowest.** With the rules and file of bug 1, loading takes 17 s, and "Rule by rule" takes 98 s, with the page frozen during each replay. Typing a rule's name replays the file too: under the seven ready-made rules, it froze for 2 s at each pause.
4. **The night that clocks go back can hide a theft.** Fraud of $1, $2 and $3 at three shops, at 01:52, 01:54 and 01:56 on 2026-11-01, is followed nine minutes later by $400, which a local clock writes as 01:05. The $400 is replayed first and approved, where on another night it's declined. README.md says that every day has 24 hours, but not to export in UTC.
5. **A search can't pick out a day.** In month 1's Purchases, "Jun 2" finds 264 of the 330 rows, though 10 are on that day. "2026-06-20", as a file writes a date, finds none.
6. **A formula after a semicolon isn't marked.** A shop called `x;=1+1;` is downloaded just so, with no quotes. A spreadsheet that splits cells at semicolons, as is usual in much of Europe, would get `=1+1` as a cell. I saw the download, but had no spreadsheet to open it in.
