# Notes

## Open questions
None.

## Rules that must always hold
1. A sale is marked good only when its items, discounts and tax equal the printed total to the cent.
   So a first total that includes a tip is a `total_mismatch`.
2. A marked reprint never counts as a new sale, and nor does a practice receipt, whatever data is
   inside a command that README.md lists, within the limit on its size. A receipt with `unclear_mark`
   is never good.
3. A void cancels all or part of at most one item, which was printed earlier and matches it. What's
   left of a line and its voided parts always add up to its printed quantity and amount.
4. An extra or a discount goes to the item that it belongs to. If there's none, the sale isn't good.
5. No receipt that the server has begun to read is dropped silently, and half of one is never good.
6. What comes back depends only on what my own box sent, however the network split it up.
7. In a good sale, each quantity line went to exactly one item or void, and each unit price agrees
   with its line as printed.
8. Each tip that's read is counted once, on its own receipt. It's never an item or in `computed_cents`,
   and no extra, discount or void applies to it.
9. The `tip` role changes no receipt's reply in a layout that doesn't have it.

## Other rules
- An unmarked copy is a new sale, even with the same number, since registers reuse their numbers.
- A receipt with several kinds of mark is a reprint before it's practice, and practice before other.
- If a receipt is interrupted by the next, a reprint or practice mark in it or above it is its own
  only if its first line and its first item were read, and that item is below the mark. Otherwise the
  mark sets neither apart, and both have `unclear_mark`. So does a third, if the second has no item.
- The same goes for a receipt that reaches its `end` line with no total, and the next one on the same
  paper, even if the first is a report or was too long to read. The `end` line can have the mark, but
  doesn't count as a first item.
- An interrupted receipt is set apart by its own marks and by any `other` mark. The next one still
  has `unclear_mark`, unless they were on or above the first line of a receipt that has an item.
  With `ends_at_next`, a receipt keeps all of its marks if it has a total, or is only marked `other`.
- A mark below a layout's `end` line is the next receipt's banner, unless the paper is cut first.
- A mark in a line that's too long, outside any receipt, is a banner like any other. It sets the next
  receipt apart, and the reply for that line too.
- Text outside a receipt is dropped, unless it has a total, is too long or has a line that is, or
  has a mark that no receipt follows on the same paper. Then it's answered with `no_begin`.
- Without `header_end`, lines that fit no pattern are skipped until the first item. Below the total,
  they always are. Subtotals and payments aren't checked.
- A cut before the layout's `end` line, a shutdown or the end of the connection makes the open receipt
  `cut_short`. A last line with no line ending is still read.
- Names match whatever their case and spaces, but an abbreviation doesn't match.
- A discount always takes money off, and a void's amount and quantity match with either sign. An item
  or a tax keeps its signs, so a refund can be good.
- A header line, a mark, a skipped line or another quantity line, even an unmatched one, keeps a
  quantity line from its item. An unmatched one doesn't end the extras that are listed below a void.
- A quantity line doesn't count as a first item. Like any other line, it's skipped above `header_end`
  and below the total. A name doesn't wrap past it.
- A voided part shows its item's unit price, and never the void's.
- An item with no discount left can lose a part even if its negative extras then outweigh it.
- A voided part has no extras or discounts to repeat. So below it, a discount that names the item is
  a new one, and a void of an extra or a discount cancels one that's still in the sale.
- A void's amount can be an item's own price or its price with extras and discounts. Of the items
  that match, it chooses one whose extras are all listed just below it (the most, if several are),
  and then one that matches the second way. If no item matches, it can cancel an extra or a discount,
  on the latest item that has one to match, and that item's extra before its discount.
- The discounts that are listed below a void don't choose its item, since they may be new ones.
- A void with only an amount cancels the latest matching extra that was printed after the item that
  it would choose, even one of that item's own, unless listed extras chose the item. A later discount
  doesn't come before an item.
- An extra, a discount or a void that follows an item's void, and repeats one of that item's extras
  or discounts, is part of that void, until the next item or subtotal. Any other extra there is
  unmatched. So is any other unnamed discount, unless a subtotal has put it on the whole sale.
- A line that fits an `extra` pattern with no amount is a whole extra, even with `wrap_before`.
- A service charge, cash rounding or a tip that fits no `tip` pattern is an item if it fits an item's
  pattern above the total. Otherwise the sale goes to review.
- Like a tax, a tip is skipped above `header_end`, doesn't count as a first item, and doesn't keep an
  extra, a discount or a void from the item above it.
- A later total may only add the tips between it and the first, so
  `Tea 2.00|Tip 0.50|TOTAL 2.00|TOTAL 2.50` is a `conflict`.
- A tip outside any receipt is dropped with the text around it, or else is in that text's `no_begin`
  reply. It never goes to the receipt above or below.
- A discount that's worth more than its item is unmatched. One that names an item goes to the latest
  that doesn't have the same discount yet, or else to the latest.
- A discount or a tax whose pattern has no name is named by the rest of its line, with what wraps.
- A tab is two spaces, in a pattern too.
- `ESC &` defines no characters if its last code is below its first.
- If a picture is broken off, the next bytes are the rest of it, however long the pause before them.
- A layout has up to 16 KiB, with 32 patterns of 120 characters for each role, and has 30 s to start.
- A receipt has up to 2,000 lines that aren't blank, 512 bytes in each and 128 KiB in all. Past that
  it's `too_long`, though its marks still count. A longer line is only searched for marks, in each
  piece of 512 bytes and each pair of pieces, so it neither begins nor ends a receipt.
- With `space_thousands`, a line doesn't match a pattern that needs an amount's first groups for a
  name, a star or a quantity. Digits at the end of a word, as in `A4 150,00`, aren't a group unless
  the pattern has no space before its amount. A break that `wrap_before` joins counts as one space.
- Beside a lone minus or a quantity's decimal mark, a letter or a digit is one of any script, with its
  accents. The currency's letters only count as the currency in the layout's own case.
- An amount is under a billion, and a quantity has up to three places.
- A box is disconnected after a quiet day, or after a few quiet seconds if the server is full.
