# Reviews

## 2027-01-07, after the ticket on tips

Tried on the built server: the ticket's cases, tips beside each other role, the gaps that README.md
and NOTES.md name, odd amounts, six code pages, printer commands, bad layouts, the largest receipts
(40 ms at most), and a shutdown in mid-receipt with a restart. 20,000 generated sales from 25 boxes at
once all came back as they were rung up. 100 streams of random text gave no panic, and the same replies
when they were sent in small pieces.

Below, the layout is the demo's with `"tip": ["Tip {amount}"]`, and then the members that are shown. A
bar separates lines. A receipt starts with `CORNER CAFE|Receipt 7 12:01` and ends with `Thank you`,
unless its first line is given.

### Bugs
1. **After a row of dots, 24.50 is read as 0.24, and the sale is good.**
   - Input: `Steak.......24.50A|Cake........12.00B|TOTAL.......36.50`, where the letters are tax codes,
     with `"item": ["{name}{amount}{*}"], "total": ["TOTAL{*}{amount}{*}"]`.
   - Right: 2450 and 1200 cents with a total of 3650, or else `review`. The printed total is 36.50, and
     a good sale has to equal it to the cent. With spaces for the dots, the steak is 2450.
   - Got: `good`, with items of 24 and 12 cents, and `total_cents` 36.
   - A tip goes the same way, and needs nothing to add up. With `"tip": ["Tip{*}{amount}{*}"]`,
     `Tea 20.00|TOTAL 20.00|Tip......12.50` is `good` with `tip_cents` 12, though a tip of 9.50 gives 950.
2. **A notice about tips turns the subtotal into a tip, and the sale is good.**
   - Input: `Tea 2.00|Tip not included|Subtotal 2.00|Tax 0.16|TOTAL 2.16`, with
     `"tip": ["Tip {*} {amount}"], "subtotal": ["Subtotal {amount}"], "header_end": ["Receipt {*}"],
     "wrap_before": ["{*}"]`.
   - Right: no `tip_cents`, and `review` with `unread_line` for the notice, which is what it gets
     without `tip` or without `wrap_before`. No tip was printed, and `Subtotal 2.00` is a whole line of
     another role.
   - Got: `good` with `tip_cents` 200, so the owner pays the whole subtotal out to the staff.
   - The reverse loses a tip, though README.md says that every line that fits `tip` is counted, and
     that a tip ends a wrapped name. With that layout and `"tip": ["Tip {amount}"]`,
     `Tea 2.00|Tax exempt|Tip 0.50|TOTAL 2.50` is `good`, with a tax of 50 and no `tip_cents`.

### For the owner to decide
These follow the written rules, but could cost someone money. README.md's Limits don't list the first
four.
- **A refund can be a good sale.** A minus that doesn't touch the amount goes into a name or a `{*}`.
  With `"total": ["TOTAL {*} {amount}"]`, `Tea - 2.00|TOTAL - 2.00` is `good` at +200. So is
  `Tea -€ 2,00|TOTAL -€ 2,00` with a decimal comma and the currency `"€"`, though `"€ "` reads it right.
  With `{*}{amount}` and `{name}{amount}`, `−2.00` (U+2212) loses its sign, and `1'234.50` its thousands.
- **Two receipts that run together can be one good sale,** if they have no numbers.
  `CORNER CAFE|Tea 2.00|TOTAL 2.00|Thank yCORNER CAFE|Pie 2.00|TOTAL 2.00|Tip 0.50|Thank you` gets one
  reply, `good`, for the tea with the pie's tip. The pie is lost with no warning. This now also happens
  if the second total is the first plus its tip. With `ends_at_next`, one garbled first line is enough.
- **With `ends_at_next`, a banner above a reprint marks the sale before it.** Sale 7, sale 8 and then
  `** REPRINT **` above a copy of 7, with no cut between, come back as `good`, `reprint` and `good`. So
  7 counts twice, and 8 not at all. README.md only warns of this for marks both above and below.
- **A void below the total is skipped with no warning.**
  `Tea 2.00|TOTAL 2.00|Tip 5.00|VOID Tip -5.00|Tip 0.50` is `good` with `tip_cents` 550. Above the
  total, that void sends the sale to review.
- **A first total that includes the tip goes to review,** though the ticket says that it shouldn't:
  `Tea 2.00|Tip 0.50|TOTAL 2.50`. So does `Tea 2.00|Tip 0.50|TOTAL 2.00|TOTAL 2.50`. NOTES.md asks about both.
- **A good sale's tip can be doubled or missing.** `Tea 2.00|Tip 0.50|TOTAL 2.00|Tip 0.50|TOTAL 2.50`
  has `tip_cents` 100, as the ticket asks. A tip has no trace in any reply if it's below the total and
  is garbled (`Tip 0.5?`) or wrapped, or if it's below the `end` line or a cut and no total follows it.
- **A reprint can be good,** if its mark is below its `end` line or above a cut, or if the receipt above
  jams below its total and a line of the banner matches `end`. A receipt that's sent twice is good twice.
- **A sale can be lost.** A broken picture swallowed two whole receipts with no reply, and a receipt
  with a garbled first line and total got none. `TRAINING report|Sales 9.00` between receipts makes the
  next sale `practice`.
- **A good sale can have the wrong items.**
  - `Burger 5.00|+ Extra smoked|bacon 1.00`, with `wrap_before`, has bacon as an item.
  - `Bacon 1.00|Burger 5.00|+ Bacon 1.00|VOID Bacon -1.00` cancels the first bacon, and of two burgers
    with different free extras, a void always cancels the later.
  - `Fuel 30.00|  20 @ 1.499`, with `quantity_after`, is one item named `Fuel 20 @ 1.499`.
  - `Service 0.30` is an item, and in the demo's layout `Taxi fare 9.00` is a tax.
  - `1 234,50` is 234,50 without `space_thousands`, and `€1 234,50` is too without `currency`.

## 2027-01-07, a second look at the same code

Tried on the built server, where the review above didn't look: rarer printer commands, one slip inside
another, voids with no name, odd quantities, and layouts that are malformed, at their size limit or
built to be slow (1 s for a receipt, while another box waited 21 ms). 200,000 sales on one connection
all came back in order, in 3 MB of memory, and a box that stopped reading for 20 s lost no reply.
15,000 generated sales were printed in fixed columns, over 1,500 random mixes of number style, wrapping,
margin, line ending and receipt ending. Their amounts, quantities, voids and tips were all right, and
bug 3 was the only fault in their items' names. The two bugs above are still there.

Layouts and receipts are written as above.

### Bugs
1. **A printer command that defines a character cuts the receipt, so a marked reprint is good, or a tip
   is lost.**
   - Input: `<char>` is the bytes `1B 26 03 7E 7E 0C` and then 36 zeros. That's ESC/POS's `ESC &`, which
     gives the printer a character that it lacks, such as `€`, at the usual width of 12 dots. With the
     demo's layout, send `** REPRINT **|<char>CORNER CAFE|Receipt 7 12:01|Tea 2.00|TOTAL 2.00|Thank you`.
   - Right: one reply, `reprint`, as without `<char>`. The command prints nothing and cuts nothing, and
     a marked reprint never counts as a new sale. NOTES.md only promises to skip common commands, but
     nothing says which those are, or that another can make a reprint good.
   - Got: an empty `reprint` with `no_begin`, and then sale 7 as `good`.
   - With no `end` in the layout, `CORNER CAFE|Receipt 7 12:01|Tea 2.00|TOTAL 2.00|<char>Tip 0.50|` and a
     cut is `good` with no `tip_cents`, and no other reply has the tip. With `** REPRINT **` for the tip,
     the copy is `good`. Above the items, `<char>` splits a sound sale into two for review.
   - `FS q`, which stores a logo, also made a reprint good when the logo had a byte `0C`. `GS T`, as
     `1D 54 31` in front of `2 x Tea 4.00`, gave a good sale of 12 teas.
2. **A weight of .748 is read as 748, and the sale is good.**
   - Input: `Ham 1.49|  .748 kg|TOTAL 1.49`, with `"quantity_after": ["{*}{quantity} kg"]`.
   - Right: a `quantity` of 0.748, as for `0.748 kg`, and as the amount `.50` is 50 cents. Or else the
     line doesn't fit, and the item counts as one, as README.md's Limits say.
   - Got: `good`, with a `quantity` of 748. Only a unit price on the line sends it to review.
   - So it goes for `Ham   .748 kg  1.49` with `"item": ["{name}{quantity} kg {amount}"]`. Likewise
     `1/2 lb` is a quantity of 2 with `{*}{quantity} lb`. With `space_thousands` and a decimal comma,
     `Flyers 1 200 x 60,00` is 200 of `Flyers 1` with `{name} {quantity} x {amount}`.
3. **With `wrap_column`, a name can come back with a word split, or two words run together.**
   - Input: `Chocolate chip cooki    2.00|  e|TOTAL 2.00`, with `"item": ["{name}{amount}"],
     "wrap_column": 20`. Also `Large oat milk      104.00|  latte|TOTAL 104.00`.
   - Right: `Chocolate chip cookie` and `Large oat milk latte`, as with `{name} {amount}`. The first
     name reaches column 20, and the second stops at 14.
   - Got: `good`, with `Chocolate chip cooki e` and `Large oat milklatte`. The money is right.
   - With `"header_end": ["Receipt {*}"], "wrap_before": ["{*}"]` in place of `wrap_after`, a word is
     split whenever its next line is indented. `2 x Chocolate chip c|    ookie   4.00|TOTAL 4.00` gives
     `Chocolate chip c ookie`. A left margin of one space on every line does the same.

### For the owner to decide
These follow the written rules, or the paper could be read either way.
- **A line that matches `begin` inside a reprint can start a good sale.** With `** REPRINT **` above the
  receipt, `Tea 2.00|TOTAL 2.00|CORNER CAFE|Visa sale 2.00|TOTAL 2.00` is a `reprint` and then a `good`
  sale of `Visa sale`. `Free sticker 0.00|  Corner Cafe|Tea 2.00|TOTAL 2.00` sells the tea again. Such a
  card slip below an ordinary sale's `end` line is a second good sale too.
- **Text for a customer display is read as if it were printed.** A tip that's shown there, between
  `1B 3D 02` and `1B 3D 01`, and then printed, is doubled in a good sale. The byte that clears a display,
  `0C`, cuts the receipt as in bug 1. A tip that's struck twice, with a carriage return, is doubled too.
- **A row of dashes makes a sale a refund.** `Tea------2.00|TOTAL----2.00` is `good` at -200, with
  `{name}{amount}` and `TOTAL{*}{amount}`. It's the same if the patterns have their own dash, as in
  `{name}-{amount}`, and `Tip------0.50` is -50 with `Tip{*}-{amount}`.
- **A word in an item's name can set a real sale apart.** In the demo's layout,
  `Dog treats 3.00|  training size|TOTAL 3.00` is `practice` with no problems, and `Photo reprint 3.00`
  makes its sale a `reprint`.
- **A mark that nearly matches leaves a reprint good.** `** REPRINT **` as a pattern misses that line
  after a byte order mark or no-break spaces, and `{*} REPRINT {*}` misses `REPRINT` at the left edge. A
  shutdown between a banner and its receipt does the same, if the box carries on where it stopped.
- **A good sale can have the wrong thing voided.**
  - With `"void": ["VOID {amount}"]`, `Tea 2.00|Bun 2.00|+ Jam 0.50|VOID -2.00|VOID -0.50|TOTAL 2.00`
    cancels the tea and the jam, and sells the bun. If the jam's void has its name, it cancels the bun.
  - A void's quantity and unit price don't count against an extra. Below
    `4 x Shot 2.00|Latte 4.00|+ Cream 1.00`, `VOID 2 @ 0.50 -1.00` cancels the cream, with
    `"void": ["VOID {quantity} @ {unit_price} {amount}"]`.
  - `Tea 2.00|TOTAL 2.00|VOID Tea -2.00|Pie 2.00|TOTAL 2.00` sells the tea, and has no pie.
- **A receipt whose `header_end` is never found is good if its total is zero.**
  `Tea 2.00|Coupon Tea -2.00|Tip 1.00|TOTAL 0.00` then has no items and no `tip_cents`.
- **A tax whose name wraps below its amount goes to review,** even with `{name}` in its pattern:
  `Tea 2.00|Tax city and 0.16|  county|TOTAL 2.16`. So does a discount whose pattern has no name or item.
  NOTES.md says that both are named "with what wraps", and README.md's Limits list neither.
