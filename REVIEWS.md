# Reviews

## 2027-01-08, of 74927da

One small bug, and six gaps for the owner to decide. Each was seen in the built page, in Chromium.

### What I tried

- 150 drawn sets of rules, estimates and files against a separate model, with ties, the ends of periods and card numbers that end alike. Every name, decision, checked review, net benefit and Worth agreed, and each download loaded back unchanged.
- Odd dates, amounts, names, quotes, line endings and encodings, a file that's cut short or doubled, and a mended file under the same name.
- 100,000 purchases on 100, 5,000 and 100,000 cards, through each tab, the editor and a download. Also 67 columns (12 s), and two million rows (refused in 7 s).
- 300 sample months, mistyped numbers, full storage, Undo, two tabs and a phone's width. About 8,000 random clicks and edits raised no error and showed no hidden digit.

### Bug

**Saving an edit adds a second copy of the rule, if another tab has deleted the rule and pressed Undo.**

- Input: with the starting rules and sample month 1, edit "Spending spree" in one tab, and change $600 to $700. In another tab, delete "Spending spree" and press Undo. In the first, press "Save rule".
- Right answer: three rules, with "Spending spree" at $700, 26 good customers declined and a net benefit of $11,786.63. That's what the same edit gives without the delete, which was undone.
- What it did: it saved four rules, with no notice. "Spending spree" is on twice, at $600 and at $700, so the old limit still declines 31 customers in all and the net benefit stays $10,939.73. Nothing is lost, and deleting the old copy puts it right.

### For the owner to decide

These follow the ticket, README.md or the rules of CSV, but could hurt a user. The page warns of none of them.

1. **A card number with anything else in its cell shows in full,** on the page and in the download. I saw that for `'4111111111111234`, `="4111111111111234"` and `4111111111111234.0`, which are ways that exports write long numbers, and for `4111–1111–1111–1234`, with en dashes. It also happens with an invisible character beside the digits, such as U+200B or U+202A, where the cell looks just like a card number. Should these be hidden, or the file refused?
2. **Two stray quotes swallow the rows between them.** Take five fraud rows of $100 to $500 with a last column, `note`, that has `stolen` in the first and a ditto mark, `"`, in the other four. The page loads 3 purchases and $700 of fraud, not 5 and $1,500, since a quoted cell may have line breaks. In the `card` column, `"4111111111111234` on one row and `4111111111111234"` on the next become one name that shows both numbers in full.
3. **A thousands comma can turn $1,400 into $1.** Under the header `card,time,shop,place,category,label,amount,note`, the row `K,2026-03-07 14:05:09,Volt,US,other,fraud,1,400.00` loads as $1 of fraud. The row leaves off its note, so it has no more cells than the header.
4. **One number that's written two ways is two cards.** Fraud of $1, $2 and $3 at three shops within four minutes on `4111111111111234`, and then $400 on `4111 1111 1111 1234`, gives "0 of 2 thefts caught" and $0. Written one way, it's "1 of 1" and $400. The names are `****1234` and `****1234 (B)`, as for two real cards, so the page gives her no way to notice.
5. **`****1234` may be another card in the next file.** Of `4111111111111234` and `5500000000001234`, whichever buys first gets that name. A colleague with two downloads could act on the wrong card.
6. **A later row can change which earlier review was checked.** Review anything of $1 or more, with a capacity of 1. Give `4111111111111234` (fraud) and a card written `****1234 (B)` (honest) $100 each in the same second, and the net benefit is $10.00. Add a $0.50 purchase 13 days later on a card written `****1234`, and it's −$15.00. This needs a file that mixes numbers with names that are already hidden.
