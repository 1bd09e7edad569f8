# Notes

## Open questions
None.

## Rules that must always hold
1. A sale is marked good only when its items, discounts and tax equal the printed total to the cent.
   So a first total that includes a tip is a `total_mismatch`.
2. A marked reprint never counts as a new sale, and nor does a practice receipt, whatever data is
   inside a command that README.md lists, within the limit on its size. A receipt with `unclear_mark`
   is never good.
3. A void cancels all or part of at most one item, which was printed earlier and matches it. What's
   left of a line and its voided parts always add up to its printed quantity and amount.
4. An extra or a discount goes to the item that it belongs to. If there's none, the sale isn't good.
5. No receipt that the server has begun to read is dropped silently, and half of one is never good.
6. What comes back depends only on what my own box sent, however the network split it up.
7. In a good sale, each quantity line went to exactly one item or void, and each unit price agrees
   with its line as printed.
8. Each tip that's read is counted once, on its own receipt. It's never an item or in `computed_cents`,
   and no extra, discount or void applies to it.

## Other rules
**Receipts and marks**
- An unmarked copy is a new sale, even with the same number, since registers reuse their numbers.
- A receipt with several kinds of mark is a reprint before it's practice, and practice before other.
- Whose a mark is depends on where it is, and on how the receipt ends:
  - A mark outside any receipt is the next one's banner, unless the paper is cut first. That includes
    one below an `end` line, and one in a line that's too long. It marks that line's own reply too,
    unless the receipt above left a mark that may be either's.
  - A receipt keeps its marks unless it may have jammed. That's when the next one interrupts it, or it
    reaches its `end` line with no total, even if it's a report or was too long to read. With
    `ends_at_next`, the next one doesn't interrupt it if it has a total or is only marked `other`.
  - One that may have jammed is set apart by an `other` mark, and by a mark above its first item if its
    first line and that item were read. A tax, a tip, a quantity line or the `end` line isn't an item.
  - Any other reprint or practice mark in it or above it, even on its `end` line, sets neither receipt
    apart. It and the next on the same paper have `unclear_mark`. So does a third, if the second has
    no item.
  - If a mark does set an interrupted receipt apart, the next one still has `unclear_mark`, unless the
    mark was on or above the first line of a receipt that has an item.
- Text outside a receipt is dropped, unless it has a total, is too long or has a line that is, or
  has a mark that no receipt follows on the same paper. Then it's answered with `no_begin`. A tip in
  such text goes with it, and never to the receipt above or below.
- A cut before the layout's `end` line, a shutdown or the end of the connection makes the open receipt
  `cut_short`. A last line with no line ending is still read.
- Without `header_end`, lines that fit no pattern are skipped until the first item. Below the total,
  they always are. A tax, a tip or a quantity line is skipped above `header_end`, and so is a quantity
  line below the total. Subtotals and payments aren't checked.

**Items, extras and discounts**
- Names match whatever their case and spaces, but an abbreviation doesn't match.
- A discount always takes money off, and a void's amount and quantity match with either sign. An item
  or a tax keeps its signs, so a refund can be good.
- A discount that's worth more than its item is unmatched. One that names an item goes to the latest
  that doesn't have the same discount yet, or else to the latest.
- A discount or a tax whose pattern has no name is named by the rest of its line, with any start that
  `wrap_before` joined to it. Below the amount, only a discount's `{name}` or `{item}` can carry on.
- A tax or a tip doesn't keep an extra, a discount or a void from the item above it.
- A name doesn't wrap past a quantity line.

**Voids**
- A void chooses its line in this order, and what it leaves out can be anything:
  1. An extra or a discount of the item that was just voided, with no item or subtotal since. An extra
     or a discount there that repeats one of that item's is part of the void too. Any other extra is
     unmatched, and so is any other unnamed discount, unless a subtotal has put it on the whole sale.
  2. An item, at its own price or at its price with extras and discounts. It prefers one whose extras
     are all listed just below the void (the most, if several are), and then one that matches the
     second way. An unmatched quantity line doesn't end that list. Listed discounts don't choose, since
     they may be new ones. If the void has only an amount and no listed extras chose the item, it
     cancels the latest matching extra below that item instead, even the item's own, but not a discount.
  3. An extra or a discount, on the latest item that has one to match, and the extra first.
  4. A discount on the whole sale.
  5. Part of a line, as README.md says. An item with no discount left can lose a part even if its
     negative extras then outweigh it.
- A voided part shows its item's unit price, and never the void's. It has no extras or discounts to
  repeat, so below it a discount that names the item is a new one, and a void of an extra or a discount
  cancels one that's still in the sale.

**Text and numbers**
- A tab is two spaces, in a pattern too.
- `ESC &` defines no characters if its last code is below its first.
- If a picture is broken off, the next bytes are the rest of it, however long the pause before them.
- With `space_thousands`, a line doesn't match a pattern that needs an amount's first groups for a
  name, a star or a quantity. Digits at the end of a word, as in `A4 150,00`, aren't a group unless
  the pattern has no space before its amount. A break that `wrap_before` joins counts as one space.
- Beside a lone minus or a quantity's decimal mark, a letter or a digit is one of any script, with its
  accents. The currency's letters only count as the currency in the layout's own case.

**Sizes and times**
- An amount is under a billion, and a quantity has up to three places.
- A layout has up to 16 KiB, with 32 patterns of 120 characters for each role, a currency of up to 8
  characters and a `wrap_column` from 1 to 512. It has 30 s to start.
- A receipt has up to 2,000 lines that aren't blank, 512 bytes in each and 128 KiB in all. Past that
  it's `too_long`, though its marks still count. A longer line is only searched for marks, in each
  piece of 512 bytes and each pair of pieces, so it neither begins nor ends a receipt.
- A box is disconnected after a quiet day, or after a few quiet seconds if the server is full.
