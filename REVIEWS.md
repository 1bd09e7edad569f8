# Reviews

## 2027-01-07, after the ticket on tips

Tried on the built server: the ticket's cases, tips beside each other role, the gaps that README.md
and NOTES.md name, odd amounts, six code pages, printer commands, bad layouts, the largest receipts
(40 ms at most), and a shutdown in mid-receipt with a restart. 20,000 generated sales from 25 boxes at
once all came back as they were rung up. 100 streams of random text gave no panic, and the same replies
when they were sent in small pieces.

Below, the layout is the demo's with `"tip": ["Tip {amount}"]`, and then the members that are shown. A
bar separates lines. A receipt starts with `CORNER CAFE|Receipt 7 12:01` and ends with `Thank you`,
unless its first line is given.

### Bugs
1. **After a row of dots, 24.50 is read as 0.24, and the sale is good.**
   - Input: `Steak.......24.50A|Cake........12.00B|TOTAL.......36.50`, where the letters are tax codes,
     with `"item": ["{name}{amount}{*}"], "total": ["TOTAL{*}{amount}{*}"]`.
   - Right: 2450 and 1200 cents with a total of 3650, or else `review`. The printed total is 36.50, and
     a good sale has to equal it to the cent. With spaces for the dots, the steak is 2450.
   - Got: `good`, with items of 24 and 12 cents, and `total_cents` 36.
   - A tip goes the same way, and needs nothing to add up. With `"tip": ["Tip{*}{amount}{*}"]`,
     `Tea 20.00|TOTAL 20.00|Tip......12.50` is `good` with `tip_cents` 12, though a tip of 9.50 gives 950.
2. **A notice about tips turns the subtotal into a tip, and the sale is good.**
   - Input: `Tea 2.00|Tip not included|Subtotal 2.00|Tax 0.16|TOTAL 2.16`, with
     `"tip": ["Tip {*} {amount}"], "subtotal": ["Subtotal {amount}"], "header_end": ["Receipt {*}"],
     "wrap_before": ["{*}"]`.
   - Right: no `tip_cents`, and `review` with `unread_line` for the notice, which is what it gets
     without `tip` or without `wrap_before`. No tip was printed, and `Subtotal 2.00` is a whole line of
     another role.
   - Got: `good` with `tip_cents` 200, so the owner pays the whole subtotal out to the staff.
   - The reverse loses a tip, though README.md says that every line that fits `tip` is counted, and
     that a tip ends a wrapped name. With that layout and `"tip": ["Tip {amount}"]`,
     `Tea 2.00|Tax exempt|Tip 0.50|TOTAL 2.50` is `good`, with a tax of 50 and no `tip_cents`.

### For the owner to decide
These follow the written rules, but could cost someone money. README.md's Limits don't list the first
four.
- **A refund can be a good sale.** A minus that doesn't touch the amount goes into a name or a `{*}`.
  With `"total": ["TOTAL {*} {amount}"]`, `Tea - 2.00|TOTAL - 2.00` is `good` at +200. So is
  `Tea -€ 2,00|TOTAL -€ 2,00` with a decimal comma and the currency `"€"`, though `"€ "` reads it right.
  With `{*}{amount}` and `{name}{amount}`, `−2.00` (U+2212) loses its sign, and `1'234.50` its thousands.
- **Two receipts that run together can be one good sale,** if they have no numbers.
  `CORNER CAFE|Tea 2.00|TOTAL 2.00|Thank yCORNER CAFE|Pie 2.00|TOTAL 2.00|Tip 0.50|Thank you` gets one
  reply, `good`, for the tea with the pie's tip. The pie is lost with no warning. This now also happens
  if the second total is the first plus its tip. With `ends_at_next`, one garbled first line is enough.
- **With `ends_at_next`, a banner above a reprint marks the sale before it.** Sale 7, sale 8 and then
  `** REPRINT **` above a copy of 7, with no cut between, come back as `good`, `reprint` and `good`. So
  7 counts twice, and 8 not at all. README.md only warns of this for marks both above and below.
- **A void below the total is skipped with no warning.**
  `Tea 2.00|TOTAL 2.00|Tip 5.00|VOID Tip -5.00|Tip 0.50` is `good` with `tip_cents` 550. Above the
  total, that void sends the sale to review.
- **A first total that includes the tip goes to review,** though the ticket says that it shouldn't:
  `Tea 2.00|Tip 0.50|TOTAL 2.50`. So does `Tea 2.00|Tip 0.50|TOTAL 2.00|TOTAL 2.50`. NOTES.md asks about both.
- **A good sale's tip can be doubled or missing.** `Tea 2.00|Tip 0.50|TOTAL 2.00|Tip 0.50|TOTAL 2.50`
  has `tip_cents` 100, as the ticket asks. A tip has no trace in any reply if it's below the total and
  is garbled (`Tip 0.5?`) or wrapped, or if it's below the `end` line or a cut and no total follows it.
- **A reprint can be good,** if its mark is below its `end` line or above a cut, or if the receipt above
  jams below its total and a line of the banner matches `end`. A receipt that's sent twice is good twice.
- **A sale can be lost.** A broken picture swallowed two whole receipts with no reply, and a receipt
  with a garbled first line and total got none. `TRAINING report|Sales 9.00` between receipts makes the
  next sale `practice`.
- **A good sale can have the wrong items.**
  - `Burger 5.00|+ Extra smoked|bacon 1.00`, with `wrap_before`, has bacon as an item.
  - `Bacon 1.00|Burger 5.00|+ Bacon 1.00|VOID Bacon -1.00` cancels the first bacon, and of two burgers
    with different free extras, a void always cancels the later.
  - `Fuel 30.00|  20 @ 1.499`, with `quantity_after`, is one item named `Fuel 20 @ 1.499`.
  - `Service 0.30` is an item, and in the demo's layout `Taxi fare 9.00` is a tax.
  - `1 234,50` is 234,50 without `space_thousands`, and `€1 234,50` is too without `currency`.
