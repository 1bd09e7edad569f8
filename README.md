# Receipts Back Into Sales

This is a TCP server that turns the text that a cash register prints back into itemized sales. It's for
an owner who can't export from the register, but can copy what it sends to the receipt printer.

A small box by the register sends the server a *layout*, which describes that register's receipts, and
then passes on the printer's text. The server answers each receipt with a line of JSON. It joins wrapped
names, ties quantities, extras, discounts and voids to their items, and sets tips, reprints and practice
receipts apart. It only calls a sale `good` if that adds up to the printed total.

The server keeps nothing, and has no sign-in or encryption, so run it on a network that you trust.

The first four sections are enough to start with. The [fine points](#fine-points) follow them, and
[Limits](#limits) lists the ways in which a receipt can be misread.

## Try it
You need Stet, and Python 3 for the demo's box. Build the server and start it:

    stet build
    tmp/main --listen 127.0.0.1:9000

Once it says that it's listening, send it the demo's layout and receipts from another terminal:

    demo/box.py 127.0.0.1:9000 demo/layout.json < demo/receipts.txt

This is the layout, from [demo/layout.json](demo/layout.json):

    {
      "begin": ["CORNER CAFE"],
      "end": ["Thank you"],
      "header": ["Receipt {number} {time}"],
      "reprint": ["{*}REPRINT{*}"],
      "practice": ["{*}TRAINING{*}"],
      "ignore": ["---{*}"],
      "item": ["{quantity} x {name} {amount}", "{name} {amount}"],
      "wrap_after": ["  {name}"],
      "extra": ["+ {name} {amount}", "+ {name}"],
      "discount": ["Coupon {item} {amount}"],
      "void": ["VOID {name} {amount}"],
      "tax": ["Tax{*} {amount}"],
      "total": ["TOTAL {amount}"]
    }

The demo has a sale, its reprint, a practice receipt and a garbled one. The sale is printed like this:

            CORNER CAFE
    Receipt 41        6 Jan 09:30
    -----------------------------
    2 x Large oat milk       8.40
      latte
      + Extra shot           0.60
    Bun                      1.50
    VOID Bun                -1.50
    Coupon Large oat        -1.00
      milk latte
    Tax 8%                   0.64
    TOTAL                    8.64
    Cash                    10.00
             Thank you

The box shows `{"type":"ready"}`, and then a line for each receipt. This is the sale's, with line
breaks added:

    {"type":"receipt","status":"good","number":"41","time":"6 Jan 09:30",
     "items":[
       {"name":"Large oat milk latte","quantity":2.000,"cents":840,"voided":false,
        "extras":[{"name":"Extra shot","cents":60,"voided":false}],
        "discounts":[{"name":"Coupon Large oat milk latte","cents":-100,"voided":false}]},
       {"name":"Bun","quantity":1.000,"cents":150,"voided":true,"extras":[],"discounts":[]}],
     "discounts":[],"taxes":[{"name":"Tax 8%","cents":64}],
     "total_cents":864,"computed_cents":864,"problems":[]}

The other three come back as `reprint`, `practice` and `review`.

## Writing a layout
Copy the demo's layout, and change it to fit one of your own receipts. Each member names a *role* that
a line can have, and lists the *patterns* of such lines. Only `begin`, `item` and `total` are required.

A pattern is a line as it's printed, with a field in braces for each part that varies. So
`VOID {name} {amount}` matches `VOID Bun     -1.50`. A pattern has to match the whole line, and `{*}`
matches any text or none. A space matches one or more, and the case of A to Z doesn't matter.

A line among the items takes the first role that fits, from `header` down.

| Role | The line | Fields (bold ones are needed) |
|-|-|-|
| `begin` | starts a receipt | |
| `end` | is the last of a receipt. With no `end`, a paper cut or a form feed ends it | |
| `reprint`, `practice`, `other` | marks a receipt, from inside it or above it. `other` is for reports and canceled sales | |
| `header` | gives the receipt's number or time, anywhere in it | number, time |
| `header_end` | ends the header. Nothing above it is an item | |
| `ignore` | means nothing | |
| `total` | has the total. Nothing below it is an item or a tax | **amount** |
| `tip` | has a tip, above the total or below it | **amount** |
| `tax` | has a tax that's added to the prices. If they include it, `ignore` the line | **amount**, name |
| `subtotal` | makes the discounts below it apply to the whole sale, unless they name an item | amount |
| `void` | cancels the latest item that agrees with its fields. With only an amount, it prefers a later extra | name, quantity, unit_price, amount |
| `sale_discount` | is a discount on the whole sale | **amount**, name |
| `discount` | is a discount on the item that it names, or else on the one above | **amount**, name, item |
| `extra` | adds to the item above | **name**, amount |
| `quantity_after` | gives its fields to the item or void just above | **quantity**, unit_price |
| `quantity_before` | gives its fields to the item or void just below | **quantity**, unit_price |
| `item` | is an item | **name**, **amount**, quantity, unit_price |
| `wrap_after` | continues the name or the `{item}` above, whichever came last | **name** |
| `wrap_before` | is the start of the next line, and is joined to it. This needs `header_end` | |

Send some real receipts with your layout, and look at those that come back as `review`. Their problems
show which lines need a pattern. If your register prints `1.234,50` or `1 234,50`, see
[Settings](#settings).

## Talking to the server
A box sends its layout as one line of JSON, and gets `{"type":"ready"}`. All that it sends after
that is the printer's bytes, and it gets a line of JSON as each receipt ends. It has to read these
as it goes. After `{"type":"error","message":"…"}` the connection closes.

| `status` | Meaning |
|-|-|
| `good` | A new sale that adds up and has no problems |
| `review` | Anything else that has no mark of its own. Don't count it until someone has looked |
| `reprint`, `practice`, `other` | Marked as such, and not a new sale |

An item's `cents` are for its whole line, without its extras and discounts. What's voided counts for
nothing, and nor do a voided item's extras and discounts. The outer `discounts` are on the whole sale.

A receipt with `problems` also has its printed `lines`. Each problem has a `kind`, and the `line` at
fault if there is one. The kinds are `no_begin`, `cut_short`, `no_total`, `total_mismatch`,
`conflict` (two different numbers, or totals that tips don't explain), `unread_line`,
`unmatched_extra`, `unmatched_discount`, `unmatched_void`, `unmatched_quantity`, `price_mismatch`,
`too_long` and `unclear_mark`.

## What's proved, and what's only tested
Stet's compiler proves these rules for every input, once its lines have been matched to the layout:
- A sale is only good if the items, extras, discounts and taxes in its answer equal its total to the cent.
- A receipt that was found to have a mark, such as a reprint's, is never good.
- A void cancels at most one item, which is already in the sale and matches the void.
- A receipt that has begun is answered if the box can be reached, and half of one is never good.

Reading the text is only tested. That covers printer commands, patterns, amounts and wrapped names, and so
which role each line has. Carrying each line into the sale, choosing between several items that match, and
writing the JSON are only tested too. The proofs don't rule out a panic, which would end that box's
connection. No real register's text has been tried.

[The proofs in full](#the-proofs-in-full) and [The tests in full](#the-tests-in-full) say just what each covers.

# Fine points

## Replies
An item has `unit_cents` only if a unit price was printed for it, and its `quantity` is 1 if none was.
Each of its numbers keeps its printed sign, so a return can have a positive quantity and negative
`cents`. A reply has `tip_cents` only if the receipt has a tip line.

`unclear_mark` means that the paper doesn't show whether a mark was for this receipt or its neighbor.
So a sale that jams and is reprinted goes to review twice, and should be counted once. A receipt
that also has a mark of its own is still set apart.

## Patterns and amounts
A field of text takes as little as it can. Spaces, even at the start, match at least that many,
and the paper is blank past the end of a line, so `REPRINT {*}` matches `REPRINT`.

An amount has two decimal places, and may look like `1,234.50`, `-1.50`, `1.50-` or `(1.50)`.
It may start at its decimal mark, unless another amount starts just after that. So `Mint....50` is
50 cents, and `Steak....24.50` is 2450.
A quantity may have a minus just in front, as in the return `-1 x Bun -1.50`.
In either, a minus is `-` or `−` (U+2212).
A `{unit_price}` is written like an amount, and needs a `{quantity}` in the same pattern.

**A minus that's apart from a total or a tip may be its sign, or a dash.** So the line is `unread_line`
if a `{*}` takes a minus that no other touches, on either side of the amount, with no letter or digit
between them other than the currency's. The amount is still used as read, so `TOTAL - 2.00` is 200. If
it's always a dash, write it in the pattern, as in `TOTAL - {amount}`. For `-$2.00`, set `currency`.

## Settings
A layout can have these members besides its roles.

| Setting | Meaning |
|-|-|
| `decimal` | `"point"`, or `"comma"` for `1.234,50` |
| `space_thousands` | `true` for `1 234,50`. One space or no-break space (U+00A0 or U+202F) then separates groups of three digits, in place of the point or comma. `1234,50` is still read |
| `currency` | A symbol that may come before an amount's digits |
| `wrap_column` | The last column of a name, if the register cuts names there even in mid-word |
| `code_page` | The 128 characters for bytes 0x80 to 0xFF. Without it, a line is UTF-8, or else Latin-1 |
| `ends_at_next` | `true` if a receipt runs on until the next begins, or until a cut |

**If the register prints `1 234,50`, set `space_thousands`.** Without it the `1` is part of the name,
and if the total's pattern has a `{*}` that takes its own `1`, the sale can be good at `234,50`. Set
`currency` too if a symbol touches the digits, or `€1` is taken for a word in the same way. An amount
takes every group that it can, so `Table no 2 150,00` is 2 150,00, and only two spaces keep a number
or a quantity apart from it.

## Marks and endings
**If the register prints its marks below a receipt, leave out `end`,** since a receipt is answered at
its `end` line, and a later mark can't take that back. If it doesn't cut the paper either, set
`ends_at_next`, and have the box send a form feed when the printer goes quiet.

**A mark outside any receipt is a banner for the next one.** So give `begin` the first line of each
report too, or a report can set the next sale apart.

**No line of a banner should match `end`,** since after a jam it ends the jammed receipt. If that has
no total, both it and the next receipt on the same paper go to review.

## Quantities
**If a quantity has a line of its own,** add one of these to the demo's layout. Each reads its lines
as 3 coffees for 600 cents, with a `unit_cents` of 200.

    "quantity_after": ["{quantity} @ {unit_price}"]           Coffee                 6.00
                                                                3 @ 2.00

    "quantity_before": ["{quantity} @ {unit_price}"]            3 @ 2.00
                                                              Coffee                 6.00

Only a wrapped name, or blank or ignored lines, may come between the two. A quantity line changes
nothing, and is `unmatched_quantity`, if it has no such item or void, or that has already taken a
quantity line, or has another quantity or unit price, signs aside.

**A weight is a quantity,** with its unit in the pattern:

    "quantity_after": ["{quantity} kg @ {unit_price}/kg"]     Bananas                1.49
                                                                0.748 kg @ 1.99/kg

A quantity may start at its decimal mark, unless a letter, a digit or another such mark is just before
that. So `.748 kg` is 0.748 and never 748, but `Choc.2 kg` and `Rice....2 kg` are 2. Fractions aren't
read, and no quantity starts just after a digit and a slash.

If the amount is on the weight's line, that line is the item, and the name is wrapped above it:

    "header_end": ["Receipt {*}"],                            Salad bar
    "wrap_before": ["{*}"],                                     0.62 lb @ 8.99/lb    5.57
    "item": [
      "{name} {quantity} lb @ {unit_price}/lb {amount}",
      "{name} {amount}"
    ]

**A unit price is checked.** Times the quantity, it has to be less than a cent from the line's amount,
signs aside, so the salad may be 5.57 or 5.58. Otherwise the item or void has `price_mismatch`, and is
still used as printed. A void doesn't match an item that has another unit price, signs aside.

## Voids for part of a line
**A void can cancel part of a line,** if it has a name and an amount, and matches no whole item, extra
or discount. The part is the void's quantity, or else 1. It comes off the latest item for which all of
this holds:
- It has that name, and neither its quantity nor its amount is negative.
- Its quantity is more than the part, which isn't zero.
- The part's share of its own amount is less than a cent from the void's amount.
- What's left, with its extras, is still worth any discounts that it has.

The item keeps its extras and discounts, and the part is listed as a voided item where the void was
printed. So

    3 x Coffee               6.00
    Bun                      1.50
    VOID Coffee             -2.00

comes back as 2 coffees for 400 cents, the bun, and 1 voided coffee for 200.

## Tips
Add this to the demo's layout, and the sale is good, with one item. Its `total_cents` and
`computed_cents` are 200, and its `tip_cents` is 50.

    "tip": ["Tip {amount}"]                                   Tea                    2.00
                                                              TOTAL                  2.00
                                                              Tip                    0.50
                                                              TOTAL                  2.50

`tip_cents` is the sum of the receipt's tip lines, with their printed signs. A tip isn't an item or in
`computed_cents`, and no extra, discount or void applies to it. Like a tax, it ends a wrapped name and
keeps a quantity line from its item. A reprint shows its tips too, so don't pay them out again.

**Every line that fits `tip` is counted,** even a suggested tip or one that a card slip repeats. So
write a pattern that only fits the real one, or `ignore` the others.

**With `wrap_before`, a notice doesn't move money to or from the tips.** Text above a line never makes a
tip of it, if by itself it's a tax, a subtotal, a void, a discount of either kind, an extra or a quantity
line. Nor does it make a tax of a tip. The line keeps its own role, and the text is `unread_line`, so
`ignore` a notice that's always printed.

**A later total may add the tips.** It's no `conflict` if it equals the first total, or that plus all
the tips between the two. `total_cents` is always the first, and that one can't include a tip, since a
good sale's items, discounts and tax have to equal it.

## Printer commands
These ESC/POS commands are skipped whole, whatever bytes they hold.

| Commands | What's skipped after the code |
|-|-|
| `ESC` and a space, or one of `! % - 3 = ? E G M R T U V a r t u {` | 1 byte |
| `GS` and one of `! / B H I T a b f h r w` | 1 byte |
| `FS !`, `FS -`, `FS C`, `FS W`, `DLE EOT`, `DLE ENQ` | 1 byte |
| `ESC B`, `ESC c`, `FS p`, `GS $`, `GS L`, `GS P`, `GS W`, `GS \` | 2 bytes |
| `ESC p`, and `DLE DC4` with function 1 or 2 | 3 bytes |
| `ESC W` | 8 bytes |
| `ESC $`, `ESC \`, which leave two spaces | 2 bytes |
| `ESC d`, `ESC e`, `ESC J`, `ESC K`, which end the line | 1 byte |
| `ESC @`, which ends the line | nothing |
| `ESC D`, and `GS k` with a type below 65 | a list of up to 256 bytes, through its zero |
| `ESC *`, `GS *`, `GS v 0`, `GS 8 L`, `ESC (`, `FS (`, `GS (`, any other `GS k` | its size, and up to 256 KiB of data |
| `ESC &`, `FS q` | each character's or logo's size and data, with up to 256 KiB of data in all |

A size that goes past the limit is taken for noise. It ends the command, and what follows is read as text.
`GS V`, `ESC i`, `ESC m` and a form feed cut the paper.

**Any other command can change a sale, which may still be good.** It's taken to be two bytes long, so
its parameters and data are read as text, and as commands. A printable byte joins the line, where it can
make 12 teas of 2, change an amount or hide a mark. A byte `0C` cuts the paper, which can split a sale,
lose its tip, or part a reprint from its banner so that it counts as a new sale. Other bytes can end a
line, or start a picture that swallows receipts. Another function of `DLE DC4` is taken to have 3 bytes too.

## Limits
**A sale can be good though it's misread, or isn't new.**
- A reprint can be good after a jam, if a line of its banner matches `end`. That takes a jam below
  the total, a banner with a line like a total, or a jam above the first item and a banner with a line
  like an item below its mark.
- A reprint is good if it has no mark, or if its mark is below its `end` line or above a cut. So is a
  receipt that's sent twice. If marks come both above and below, and the paper is never cut, the box
  has to send a form feed between receipts.
- A mark that only nearly matches is missed, as after a byte order mark or a no-break space, or when
  `{*} REPRINT {*}` meets `REPRINT` at the left edge. So is a banner that was sent before a shutdown,
  if its receipt comes on the next connection.
- With `ends_at_next`, a banner above a reprint marks the sale before it, and the reprint is good.
- Any line that matches `begin` starts a receipt. So a card slip that repeats the shop's name can be a
  second good sale, even below a reprint, and so can the rest of a reprint below a name that matches.
- Two receipts with no numbers can be one good sale, if the first's `end` line and the second's `begin`
  line aren't read, and their totals agree. The second's items are lost, and its tip goes to the first.
  With `ends_at_next`, a garbled `begin` line is enough.
- A void below the total is skipped with no problem to show it, even a tip's, and so is an item there.
- If the `header_end` line is never found, a receipt whose total is zero is good, with no items or tips.
- A printer command that isn't listed above can do any of what's said there. Text for a customer
  display, after `ESC =`, is read as if it were printed, so it can repeat a tip, and the `0C` that
  clears a display cuts the paper.
- With `wrap_column`, a name can have a word split, or two run together. With `{name}{amount}`, the
  spaces before the amount count toward the column, which gives `cooki e` or `milklatte`. With
  `wrap_before`, a word is split if its next line is indented, even by a margin. The money is right.
- With `wrap_before`, a wrapped extra is read as a free extra and then an item, if its first line
  fits an `extra` pattern that has no amount.
- Of several lines that match a void, the wrong one may be canceled if the paper doesn't tell them
  apart, or only does so by the discounts below the void. If they come to the same, the sale is good.
  A void for part of a line can likewise cancel another line that matches it whole, or come off the
  wrong one of several.
- A void that names both an item and an extra cancels the item. One with only an amount can miss the item
  whose extra is voided next. A void's quantity and unit price don't keep it from canceling an extra.
- A quantity line that fits neither quantity role may be ignored, skipped above the first item, or
  taken for a wrapped name. Its item then counts as one. That includes a unit price with three
  places, as for fuel, which can only be passed over with `{*}`, and a fraction such as `1/2`. If a `{*}`
  follows `{quantity}`, that fraction is 1.
- A quantity has no thousands, even with `space_thousands`, so `Flyers 1 200 x` can be 200 of `Flyers 1`.
- A weight with no zero in front is too large if it touches a word or a row of dots, so `Ham....748 kg`
  is 748. So is `.748` if `decimal` is `"comma"`. And a count is too small after a dot that stands
  alone, so `Rice . . .2 kg` is 0.2. Only a unit price checks these.
- If the layout has `quantity_after` for `quantity_before`, or the reverse, a quantity can go to the
  wrong item. Only a unit price checks it, and not if the two items have the same amount.
- A quantity has no unit in the reply, so pounds and pieces look alike.
- A tip, a service charge, cash rounding or a tax that has no pattern is an item, if it fits an item's.
  An item can fit another role too, so in the demo's layout `Taxi fare 9.00` is a tax.
- A tip isn't checked, unless a later total includes it. One that's printed below the `end` line or a
  cut, or is garbled or wrapped below the total, is missing from its sale's `tip_cents`. One that's struck
  twice, with a carriage return, is counted twice.
- With `wrap_before`, a notice about tips still makes a tip of an item, of a total, or of a line that
  wraps itself. The sale is good if it adds up without that line, and has another total if that was one.
  Text above a tip can still give it any role but a tax's or an item's, or have it ignored.
- The last of a row of dots is a decimal point if two digits follow it that don't start an amount. So
  with `{name}{amount}{*}`, `Steak....24` and a garbled `Steak....24.5?` are both 24 cents.
- A row of dashes that touches an amount is its minus, even if the pattern has a dash there too. So with
  `{name}{amount}` and `TOTAL{*}{amount}`, `Tea-----2.00` and `TOTAL---2.00` are a good refund.
- A refund can be a sale, if its total's minus is doubled and apart from the amount, has a word between
  it and the amount, is matched by the pattern's own dash, or is another sign, such as `–` (U+2013) or
  `CR`. A tip can lose its sign in the same ways. No other line is reported for a lone minus, so only the
  total checks its sign.
- Thousands can be dropped without `space_thousands`, as under Settings. An apostrophe never separates
  them, so with `{name}{amount}`, `1'234.50` is 234.50.

**A sale can be lost, or set apart.**
- A picture, a logo or a character that's broken off swallows what follows it, up to 256 KiB of data,
  as it would on a printer. Whole receipts in that get no reply. If it swallows a mark, the reprint can
  be good.
- A receipt gets no reply if neither its first line nor its total can be read.
- A report with neither a `begin` line nor a total is taken for the next sale's banner, as is a mark
  below an `end` line. That sale is set apart, with no problem to show it.
- A mark's word in an item's name sets its sale apart. In the demo's layout, `training size` makes it
  `practice`, and `Photo reprint` makes it a `reprint`.

**A sale can go to review though the register was right.**
- The first total includes a tip, which is a `total_mismatch`. Or a later one includes a tip from above
  the first, which is a `conflict`.
- A `{*}` takes a lone dash beside a total or a tip, even one of a spaced row such as `- - -`.
- An extra or a discount comes between an item and its quantity line, or the name wraps past that line.
- A tax's name wraps below its amount, or a discount's does and its pattern has no `{name}` or `{item}`.
- A line's amount isn't its quantity times its unit price, as when an offer is already taken off.
- A void is for part of a return, spans two lines, or is for several units and gives no quantity. Or it's
  for part of a line, and has no name or no amount.
- The register takes a share of a line's extras or discounts off with a part, or lists them below it.
  They're never divided.

## The proofs in full
The proofs start from lines that have been matched to the layout's patterns, and stop at the receipt
that's handed over to be written as JSON. So they don't show that an amount was read as it was printed.

They also have a gap in the middle. It's only tested that the items, taxes and problems found on each
line are kept until the receipt ends, and that each line then enters the sale as the item, extra,
discount or void that it is. The rules below hold for what was kept and entered.

**Totals**
- A receipt is good exactly when the items, extras, discounts and taxes in its answer equal its
  total to the cent, it has no mark, and no other problem was found.
- A good receipt began at a `begin` line, ended in a way that its layout allows, and wasn't found
  to be too long.

**Tips**
- A receipt's `tip_cents` is the sum of the tips that were read for it, and is missing exactly when there
  were none. Its `computed_cents` is just its items, extras, discounts and taxes.
- A line adds at most one tip, and none in a layout without `tip`. A tip's line adds no item, extra,
  discount, void or tax.
- Between a receipt's header and its last line, a line adds its own amount as a tip exactly when it fits
  `tip` and no role that's tried first, within the limits on size. Finding the header's end is only
  tested. So is a line below text that `wrap_before` took, but for the next rule.
- Whatever text is above it, a line adds no tip if by itself it's a tax, a subtotal, a void, a discount,
  an extra or a quantity line. One that by itself is a tip adds no tax. That it then keeps its own role,
  and that the text is reported, is only tested.
- A tip's line adds no problem but `unread_line`. Unless it wraps, it adds that exactly when it was found
  to have a lone minus beside its amount.
- A receipt keeps its tips until it's answered, and the next one starts with none.
- The first total is kept. A line that was found to be a later total is a `conflict` exactly when it's
  neither the first, nor that plus the tips between the two.

**Marks**
- A line that matches a mark's pattern marks the receipt that it begins or is in, or else the next
  one to be answered. That receipt is set apart, though one that's interrupted or has no total may
  have `unclear_mark` instead. A receipt with `unclear_mark` is never good.
- An `other` mark, or one that was found to be the receipt's own, always sets it apart. No mark in a
  receipt sets the next apart.
- A reprint or practice mark that wasn't found to be the receipt's own may be the next one's banner.
  If the receipt is then interrupted, or reaches its `end` line with no total, it and the next on the
  same paper have `unclear_mark`. With `ends_at_next`, this only holds if it has no total.
- If a receipt is marked below its first line and is then interrupted, the next one isn't good,
  unless the layout has `ends_at_next`.
- A line of up to 512 bytes that matches no mark's pattern doesn't mark anything.

**Quantities and unit prices**
- A quantity line goes to the item or void that was found to be next to it, exactly when that has
  taken no other and agrees with it, signs aside. That one only gains the fields that it lacks.
  Otherwise the line is left over, and no item or void changes.
- A good sale has no quantity line left over. Wherever one of its items or voids was read with a unit
  price and an amount, its quantity times that price is less than a cent from the amount, signs aside.

**Voids, extras and discounts**
- A void cancels one item, part of one, or one extra or discount, or else changes nothing. What it
  cancels is already in the sale, isn't yet voided, and agrees with the void's name and amount, and for
  an item, its quantity and unit price, whatever their signs. Nothing else in the sale changes.
- A void cancels a part only if nothing whole matches it, and then from the latest item that meets the
  rule on voids for part of a line. That item loses just the void's quantity and amount, and is never left empty
  or negative. What's left of a line and its voided parts always add up to the quantity and amount
  that it entered the sale with.
- If an item matches, one is canceled, unless the void repeats an extra or a discount of the item
  that was just voided, or has only an amount and cancels an extra that came after such an item. No
  other voided item's extras or discounts are touched. A void only goes unused if nothing in the sale
  matches it, whole or in part.
- A void never cancels an item's discount if it matches one of that item's extras.
- A void with only an amount never cancels an item above a matching extra that's still in the sale,
  unless that item's extras were found listed below the void.
- An extra goes to the item above it. An item's discount goes to one item that it names, or else to
  the one above it, and that item isn't voided and is worth at least the discount. If there's no such
  item, nothing changes. Under a void, either may instead cancel one of that item's own.
- A good sale's items, extras, discounts and voids, counted together, are as many as were kept from its
  lines, where a voided part counts as a void. So if one is left over, the sale isn't good, even if it
  adds up.

**Nothing is dropped**
- A receipt that has begun, and other text that was found to have a total or be too long, is answered
  by the next cut, the next `begin` line or the end of the text. A receipt whose `begin` line can't be
  read hasn't begun, and may be taken for the rest of the one above it.
- Each line that's made from the printer's bytes is read, including what's left when the text stops.
  Each receipt that they end is passed on to the box, and so is the open one, unless a reply can't
  be sent.

**The proofs don't rule out a panic.** Indexes and sums are checked at run time, and a panic or a limit
on time or memory ends that box's connection, without an answer for its open receipt.

## The tests in full
These are tested, and not proved:
- Reading bytes, printer commands, patterns, amounts and quantities, and so which role each line has.
  Each command that's skipped is tried with generated data, and those that print nothing at any place
  in a reprint.
- Finding a lone minus beside an amount, and reporting it on a total.
- Counting a receipt's lines and bytes against its limits.
- Joining and comparing names, and carrying a line's name, quantity, unit price and amount into the sale.
- That a tip ends a wrapped name.
- Whether a quantity line is next to an item or a void, or something has come between them.
- Whether a discount is on an item or on the whole sale.
- Which item a discount or a whole void goes to, if several match.
- Finding the extras that are listed below a void.
- Which marks are a receipt's own, how a doubt is handed down through several jams, and finding a
  mark across a break in a long line.
- The JSON of the replies, and that neither another box nor the network's splits can change them.

A model of a register prints generated sales, which have to come back as they were rung up. It has
coupons, quantity lines above or below, voids of one unit, voids that list their extras, tips, card
slips, names that wrap or are cut at a column, each way to end a receipt, jams, and marks on any line
that its layout allows. It leaves out three cases that the server can misread: a void at the own price
of two orders that no listed extras tell apart, a void of one unit when the sale has a single of the
same product, and a coupon just below the void of an item that had the same one. A script tries the
built server with 100 boxes and the largest receipts, characters and logos, and fills it until a quiet
box gives up its place. Another runs the example at the top of this page.
