# Receipts Back Into Sales

A TCP server that reads the text a cash register sends to its printer, and returns itemized sales.
It finds where receipts begin and end, joins wrapped names, ties extras, discounts and voids to
their items, and sets reprints and practice receipts apart.

    stet build
    tmp/main --listen 127.0.0.1:9000 &
    demo/box.py 127.0.0.1:9000 demo/layout.json < demo/receipts.txt

The demo has a sale, its reprint, a practice receipt and a garbled one. The first is printed as

            CORNER CAFE
    Receipt 41        6 Jan 09:30
    -----------------------------
    2 x Large oat milk       8.40
      latte
      + Extra shot           0.60
    Bun                      1.50
    VOID Bun                -1.50
    Coupon Large oat        -1.00
      milk latte
    Tax 8%                   0.64
    TOTAL                    8.64
    Cash                    10.00
             Thank you

and comes back, on one line, as

    {"type":"receipt","status":"good","number":"41","time":"6 Jan 09:30",
     "items":[
       {"name":"Large oat milk latte","quantity":2.000,"cents":840,"voided":false,
        "extras":[{"name":"Extra shot","cents":60,"voided":false}],
        "discounts":[{"name":"Coupon Large oat milk latte","cents":-100,"voided":false}]},
       {"name":"Bun","quantity":1.000,"cents":150,"voided":true,"extras":[],"discounts":[]}],
     "discounts":[],"taxes":[{"name":"Tax 8%","cents":64}],
     "total_cents":864,"computed_cents":864,"problems":[]}

The server keeps nothing, and has no sign-in or encryption, so run it on a network that you trust.

## The protocol
A box sends its layout as one line of JSON, and gets `{"type":"ready"}`. All that it sends after
that is the printer's bytes, and it gets a line of JSON as each receipt ends. It has to read these
as it goes. After `{"type":"error","message":"…"}` the connection closes.

| `status` | Meaning |
|-|-|
| `good` | A new sale that adds up and has no problems |
| `review` | Anything else that has no mark of its own. Don't count it until someone has looked |
| `reprint`, `practice`, `other` | Marked as such, and not a new sale |

An item's `cents` are for its whole line, without its extras and discounts. What's voided counts for
nothing, and nor do a voided item's extras and discounts. The outer `discounts` are on the whole sale.

A receipt with `problems` also has its printed `lines`. Each problem has a `kind`, and the `line` at
fault if there is one. The kinds are `no_begin`, `cut_short`, `no_total`, `total_mismatch`,
`conflict` (two different totals or numbers), `unread_line`, `unmatched_extra`,
`unmatched_discount`, `unmatched_void`, `too_long` and `unclear_mark`.

`unclear_mark` means that the paper doesn't show whether a mark was for this receipt or its neighbor.
So a sale that jams and is reprinted goes to review twice, and should be counted once. A receipt
that also has a mark of its own is still set apart.

## The layout
Most members are lists of patterns, as in [demo/layout.json](demo/layout.json). `begin`, `item` and
`total` are required. A line among the items takes the first role that fits, from `header` down.

| Role | The line | Fields (bold ones are needed) |
|-|-|-|
| `begin` | starts a receipt | |
| `end` | is the last of a receipt. With no `end`, a paper cut or a form feed ends it | |
| `reprint`, `practice`, `other` | marks a receipt, from inside it or above it. `other` is for reports and canceled sales | |
| `header` | gives the receipt's number or time, anywhere in it | number, time |
| `header_end` | ends the header. Nothing above it is an item | |
| `ignore` | means nothing | |
| `total` | has the total. Nothing below it is an item or a tax | **amount** |
| `tax` | has a tax that's added to the prices. If they include it, `ignore` the line | **amount**, name |
| `subtotal` | makes the discounts below it apply to the whole sale, unless they name an item | amount |
| `void` | cancels the latest item that agrees with its fields. With only an amount, it prefers a later extra | name, quantity, amount |
| `sale_discount` | is a discount on the whole sale | **amount**, name |
| `discount` | is a discount on the item that it names, or else on the one above | **amount**, name, item |
| `extra` | adds to the item above | **name**, amount |
| `item` | is an item | **name**, **amount**, quantity |
| `wrap_after` | continues the name or the `{item}` above, whichever came last | **name** |
| `wrap_before` | is the start of the next line, and is joined to it. This needs `header_end` | |

A pattern has to match the whole line, in either case of A to Z. `{*}` matches any text or none,
and a field of text takes as little as it can. Spaces, even at the start, match at least that many,
and the paper is blank past the end of a line, so `REPRINT {*}` matches `REPRINT`.
An amount has two decimal places, and may look like `1,234.50`, `-1.50`, `1.50-` or `(1.50)`.
A quantity may have a minus just in front, as in the return `-1 x Bun -1.50`.

| Setting | |
|-|-|
| `decimal` | `"point"`, or `"comma"` for `1.234,50` |
| `space_thousands` | `true` for `1 234,50`. One space or no-break space (U+00A0 or U+202F) then separates groups of three digits, in place of the point or comma. `1234,50` is still read |
| `currency` | A symbol that may come before an amount's digits |
| `wrap_column` | The last column of a name, if the register cuts names there even in mid-word |
| `code_page` | The 128 characters for bytes 0x80 to 0xFF. Without it, a line is UTF-8, or else Latin-1 |
| `ends_at_next` | `true` if a receipt runs on until the next begins, or until a cut |

**If the register prints `1 234,50`, set `space_thousands`.** Without it the `1` is part of the name,
and if the total's pattern has a `{*}` that takes its own `1`, the sale can be good at `234,50`. Set
`currency` too if a symbol touches the digits, or `€1` is taken for a word in the same way. An amount
takes every group that it can, so `Table no 2 150,00` is 2 150,00, and only two spaces keep a number
or a quantity apart from it.

**If the register prints its marks below a receipt, leave out `end`,** since a receipt is answered at
its `end` line, and a later mark can't take that back. If it doesn't cut the paper either, set
`ends_at_next`, and have the box send a form feed when the printer goes quiet.

**A mark outside any receipt is a banner for the next one.** So give `begin` the first line of each
report too, or a report can set the next sale apart.

**No line of a banner should match `end`,** since after a jam it ends the jammed receipt. If that has
no total, both it and the next receipt on the same paper go to review.

## Limits
**A sale can be good though it's misread, or isn't new.**
- A reprint can be good after a jam, if a line of its banner matches `end`. That takes a jam below
  the total, a banner with a line like a total, or a jam above the first item and a banner with a line
  like an item below its mark.
- A reprint is good if it has no mark, or if its mark is below its `end` line. So is a receipt that's
  sent twice. If marks come both above and below, and the paper is never cut, the box has to send a
  form feed between receipts.
- With `wrap_before`, a wrapped extra is read as a free extra and then an item, if its first line
  fits an `extra` pattern that has no amount.
- Of several lines that match a void, the wrong one may be canceled if the paper doesn't tell them
  apart, or only does so by the discounts below the void. If they come to the same, the sale is good.
  A void for part of a line can likewise cancel another line that matches it.
- A tip, a service charge, cash rounding or a tax that has no pattern is an item, if it fits an item's.
- Thousands can be dropped without `space_thousands`, as above.

**A sale can be lost, or set apart.**
- A picture that's broken off swallows what follows it, up to 256 KiB, as it would on a printer. Whole
  receipts in that get no reply. If it swallows a mark, the reprint can be good.
- A receipt gets no reply if neither its first line nor its total can be read.
- A report with neither a `begin` line nor a total is taken for the next sale's banner, as is a mark
  below an `end` line. That sale is set apart, with no problem to show it.

## What's proved
The proofs start from lines that have been matched to the layout's patterns, and stop at the receipt
that's handed over to be written as JSON.

**Totals**
- A receipt is good exactly when the items, extras, discounts and taxes in its answer equal its
  total to the cent, it has no mark, and no other problem was found.
- A good receipt began at a `begin` line, ended in a way that its layout allows, and wasn't found
  to be too long.

**Marks**
- A line that matches a mark's pattern marks the receipt that it begins or is in, or else the next
  one to be answered. That receipt is set apart, unless it's interrupted or has no total, and has
  `unclear_mark`. A receipt with `unclear_mark` is never good.
- An `other` mark, or one that was found to be the receipt's own, always sets it apart. No mark in a
  receipt sets the next apart.
- If a receipt has any other reprint or practice mark, and is interrupted or reaches its `end` line
  with no total, it and the next on the same paper have `unclear_mark`. This leaves out one that has a
  total in a layout with `ends_at_next`.
- If a receipt is marked below its first line and is then interrupted, the next one isn't good,
  unless the layout has `ends_at_next`.
- A line of up to 512 bytes that matches no mark's pattern doesn't mark anything.

**Voids, extras and discounts**
- A void cancels one item, or one extra or discount, or else changes nothing. What it cancels is
  already in the sale, isn't yet voided, and agrees with the void's name and amount, and for an item,
  its quantity, whatever their signs. Nothing else in the sale changes.
- If an item matches, one is canceled, unless the void repeats an extra or a discount of the item
  that was just voided, or has only an amount and cancels an extra that came after such an item. No
  other voided item's extras or discounts are touched. A void only goes unused if nothing in the sale
  matches it.
- A void never cancels an item's discount if it matches one of that item's extras.
- A void with only an amount never cancels an item above a matching extra that's still in the sale,
  unless that item's extras were found listed below the void.
- An extra goes to the item above it. An item's discount goes to one item that it names, or else to
  the one above it, and that item isn't voided and is worth at least the discount. If there's no such
  item, nothing changes. Under a void, either may instead cancel one of that item's own.
- A good sale has as many items, extras, discounts and voids as were read from its lines. So if one
  found no item, the sale isn't good, even if it adds up.

**Nothing is dropped**
- A receipt that has begun, and other text that was found to have a total or be too long, is answered
  by the next cut, the next `begin` line or the end of the text.
- Each line that's made from the printer's bytes is read, including what's left when the text stops.
  Each receipt that they end is passed on to the box, and so is the open one, unless a reply can't
  be sent.

**The proofs don't rule out a panic.** Indexes and sums are checked at run time, and a panic or a limit
on time or memory ends that box's connection, without an answer for its open receipt.

## What's only tested
- Reading bytes, printer commands, patterns and amounts, and so which role each line has.
- Counting a receipt's lines and bytes against its limits.
- Joining and comparing names, and carrying a line's name, quantity and amount into the sale.
- Whether a discount is on an item or on the whole sale, and which is chosen of several that match.
- Finding the extras that are listed below a void.
- Which marks are a receipt's own, how a doubt is handed down through several jams, and finding a
  mark across a break in a long line.
- The JSON of the replies, and that neither another box nor the network's splits can change them.

A model of a register prints generated sales, which have to come back as they were rung up. It has
coupons, voids that list their extras, names that wrap or are cut at a column, each way to end a
receipt, jams, and marks on any line that its layout allows. It leaves out two cases that the server
can misread: a void at the own price of two orders that no listed extras tell
apart, and a coupon just below the void of an item that had the same one. A script tries the built
server with 100 boxes and the largest receipts, and fills it until a quiet box gives up its place.

No real register's text has been tried.
