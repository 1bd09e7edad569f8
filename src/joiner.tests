import ./cafe {
  counted_voids, outline, problems_of, quantity_after, quantity_before, read_demo, read_one, sold,
  tip,
}
import ./receipt { Problem, Receipt }

const after = `"wrap_after": ["  {name}"]`
const before = `"header_end": ["==="], "wrap_before": ["{*}"]`

// Reads a receipt whose header ends with a rule, as `before` needs.
fn read_ruled(body: Str, changes: Str) -> Receipt { read_one("1 High St|===|{body}", changes) }

test "a name can carry on below its price" {
  expect sold(
    read_ruled("Large oat 4.00|  milk|  latte|+ Extra 0.50|  shot|Bun 1.00|TOTAL 5.50", after)
  ) == "1 Large oat milk latte 400 (Extra shot 50); 1 Bun 100"
}

test "a name can start above its price" {
  expect sold(read_ruled("2 x Large oat|milk|latte 4.00|Iced bun|      1.00|TOTAL 5.00", before))
    == "2 Large oat milk latte 400; 1 Iced bun 100"
}

test "a void or a coupon finds its item, wherever each of them wraps" {
  voided = "~1 Oat milk latte 400; 1 Oat milk tea 400 (Coupon Oat milk tea -100)"
  expect sold(
    read_ruled(
      "Oat milk 4.00|  latte|Oat milk 4.00|  tea|VOID Oat -4.00|  milk latte|Coupon Oat -1.00|  milk tea|TOTAL 3.00",
      after,
    )
  ) == voided
  expect sold(
    read_ruled("Oat milk|latte 4.00|Tea 4.00|VOID Oat|milk latte -4.00|TOTAL 4.00", before)
  ) == "~1 Oat milk latte 400; 1 Tea 400"
}

test "a tax can start above its amount" {
  sale = read_one("===|Tea 2.00|Tax, city of|Springfield 0.16|TOTAL 2.16", before)
  expect outline(sale) == "1 Tea 200" and sale.taxes.map(tax => tax.cents) == [16]
}

test "a coupon whose item wraps can be voided by name" {
  latte = "Oat milk 4.00|  latte|Coupon Oat -1.00|  milk latte"
  expect sold(read_ruled("{latte}|VOID Coupon 1.00|  Oat milk|  latte|TOTAL 4.00", after))
    == "1 Oat milk latte 400 (~Coupon Oat milk latte -100)"
}

test "a discount's own name carries on, if it comes after its item's" {
  expect sold(
    read_ruled(
      "Tea 4.00|Tea: Happy -1.00|  hour|TOTAL 3.00",
      after + `, "discount": ["{item}: {name} {amount}"]`,
    )
  ) == "1 Tea 400 (Happy hour -100)"
}

test "a void can be announced on a line of its own" {
  expect sold(read_ruled("Tea 2.00|VOID|Tea -2.00|TOTAL 0.00", before)) == "~1 Tea 200"
}

test "a word that's cut at the register's column is put back together" {
  column = `, "wrap_column": 8`
  expect sold(read_ruled("Crème br 4.00|  ûlée|Iced bun 1.00|   roll|TOTAL 5.00", after + column))
    == "1 Crème brûlée 400; 1 Iced bun roll 100"
  expect sold(read_ruled("Crème br|ûlée 4.00|Iced bun| roll 1.00|TOTAL 5.00", before + column))
    == "1 Crème brûlée 400; 1 Iced bun roll 100"
}

test "the start of a name that's never finished is reported" {
  next = each("", "Subtotal 2.00|", "Tax 0.00|Bun 0.00|", "Promo 0.00|")
  sale = read_one("===|Tea 2.00|Large oat|{next}TOTAL 2.00", before)
  expect sale.problems == [Problem { kind: :unread_line, line: "Large oat" }]
}

test "a payment below the total doesn't finish the start of a name above it" {
  sale = read_one("===|Tea 2.00|Large oat|TOTAL 2.00|Cash 5.00", before)
  expect sale.problems == [Problem { kind: :unread_line, line: "Large oat" }]
}

test "a name doesn't carry on past a subtotal or a tax" {
  sale = read_one("Tea 2.00|{each("Subtotal 2.00", "Tax 0.00")}|  latte|TOTAL 2.00", after)
  expect problems_of(sale) == [:unread_line] and outline(sale) == "1 Tea 200"
}

test "a name doesn't carry on past a line that wasn't read" {
  sale = read_one("Tea 2.00|B#n 1.5?|  roll|TOTAL 2.00", after)
  expect problems_of(sale) == [:unread_line, :unread_line] and outline(sale) == "1 Tea 200"
}

test "a name doesn't carry on past the start of the next one" {
  expect sold(read_ruled("Tea 2.00|Large|  oat|latte 4.00|TOTAL 6.00", "{before}, {after}"))
    == "1 Tea 200; 1 Large oat latte 400"
}

test "a void is joined to its start even if its last line looks like another void" {
  expect sold(read_ruled("Oat void tea 2.00|VOID Oat|void tea -2.00|TOTAL 0.00", before))
    == "~1 Oat void tea 200"
}

test "the start of a name can't grow without limit" {
  sale = read_one("===|{("a".repeat(300) + "|").repeat(3)}Tea 2.00|TOTAL 2.00", before)
  expect problems_of(sale) == [:unread_line]
}

// A line of every kind that can wrap, and whether it has a field that can carry on below its
// amount.
const every_kind: List<(Str, Str, Bool)> = [
  ("2 x Oat milk latte", "8.00", true),
  ("+ Extra large shot", "1.00", true),
  ("Coupon Oat milk latte", "-1.00", true),
  ("Oat milk latte: Happy hour deal", "-2.00", true),
  ("VOID Coupon Oat milk latte", "1.00", true),
  ("Points earned today", "9.00", false),
  ("Subtotal of items", "7.00", false),
  ("Tip for the staff", "1.25", false),
  ("Tax of the city", "0.50", false),
  ("TOTAL to pay", "7.50", false),
]

const every_role = `"extra": ["+ {name} {amount}"], "ignore": ["Points {*} 9.00"],`
  + `"discount": ["Coupon {item} {amount}", "{item}: {name} {amount}"],`
  + `"subtotal": ["Subtotal {*} {amount}"], "total": ["TOTAL {*} {amount}"],`
  + `"tip": ["Tip {*} {amount}"]`

test "a receipt is read the same, whichever line wraps and after whichever word" {
  var lines = every_kind.map(((text, amount, _)) => "{text} {amount}")
  wraps_after = each(false, true)
  changes = "{every_role}, {if wraps_after { after } else { before }}"
  unwrapped = read_one("===|{lines.join("|")}", changes)
  expect unwrapped.status == :good

  index = each(0..lines.size)
  (text, amount, can_carry_on) = every_kind[index]
  words = text.words().list()
  count = each(1..=words.size)
  first = words[..count].join(" ")
  rest = words[count..].join(" ")

  // A line that has the amount needs the start of its last field.
  if wraps_after and (not can_carry_on or count < words.size - 2) { return }
  lines[index] = if wraps_after { "{first} {amount}|  {rest}" } else { "{first}|{rest} {amount}" }
  expect read_one("===|{lines.join("|")}", changes) == unwrapped
}

// ## Quantity lines

test "a quantity line goes to the item above it, past its wrapped name" {
  body = "Tea 2.00|Large oat milk 8.40|  latte|  2 @ 4.20|+ Shot 0.60|Bun 1.50|TOTAL 12.50"
  expect sold(read_demo(body, quantity_after))
    == "1 Tea 200; 2 Large oat milk latte @420 840 (Shot 60); 1 Bun 150"
}

test "a quantity line goes to the item below it, past blank and ignored lines" {
  body = "3 @ 2.00|Coffee 6.00|Tea 2.00|2 @ 1.50|{each("---", "")}|Bun 3.00|TOTAL 11.00"
  expect sold(read_demo(body, quantity_before)) == "3 Coffee @200 600; 1 Tea 200; 2 Bun @150 300"
}

test "a weight can have a quantity line, and a price with three places can be passed over" {
  changes = `"quantity_after": ["{quantity} kg @ {unit_price}/kg", "{quantity} l @ {*}"]`
  body = "Bananas 1.49|  0.748 kg @ 1.99/kg|Diesel 17.59|  10 l @ 1.759|TOTAL 19.08"
  expect sold(read_demo(body, changes)) == "0.748 Bananas @199 149; 10 Diesel 1759"
}

test "a name or a quantity line can start on the line above" {
  quantity = each("2 @ 4.00", "2 @|4.00")
  (body, role) = each(
    ("{quantity}|Oat|latte 8.00", quantity_before),
    ("Oat|latte 8.00|{quantity}", quantity_after),
  )
  expect sold(read_one("===|{body}|TOTAL 8.00", "{before}, {role}")) == "2 Oat latte @400 800"
}

test "a quantity line that no item takes changes nothing, and is reported" {
  (body, role, line, items) = each(
    (
      "Burger 5.00|+ Bacon 1.00|2 @ 0.50|TOTAL 6.00",
      quantity_after,
      "2 @ 0.50",
      "1 Burger 500 (Bacon 100)",
    ),
    ("2 x Bun 3.00|3 @ 1.00|TOTAL 3.00", quantity_after, "3 @ 1.00", "2 Bun 300"),
    ("1 @ 2.00|Tea 2.00|TOTAL 2.00", quantity_after, "1 @ 2.00", "1 Tea 200"),
    ("Tea 2.00|3 @ 2.00|TOTAL 2.00", quantity_before, "3 @ 2.00", "1 Tea 200"),
  )
  sale = read_demo(body, role)
  expect sale.status == :review and outline(sale) == items
  expect sale.problems == [Problem { kind: :unmatched_quantity, line }]
}

test "a quantity line's wrong price is reported on its item's line" {
  sale = read_demo("Coffee 6.01|3 @ 2.00|TOTAL 6.01", quantity_after)
  expect sale.status == :review and outline(sale) == "3 Coffee @200 601"
  expect sale.problems == [Problem { kind: :price_mismatch, line: "Coffee 6.01" }]
}

test "a line that isn't blank, ignored or a wrapped name keeps a quantity line from its item" {
  between = each(
    "+ Milk",
    "Promo -0.10",
    "Loyalty -0.10",
    "Subtotal 6.00",
    "Tax 0.00",
    "Receipt 7 12:01",
    "REPRINT",
    "Smudge",
    "-".repeat(600),
  )
  (body, role) = each(
    ("Tea 6.00|{between}|3 @ 2.00", quantity_after),
    ("3 @ 2.00|{between}|Tea 6.00", quantity_before),
  )
  sale = read_one(body, role)
  expect sale.problems.has(Problem { kind: :unmatched_quantity, line: "3 @ 2.00" })
  expect outline(sale).starts_with("1 Tea 600")
}

test "the start of a name that's never finished keeps a quantity line from its item" {
  (body, role) = each(
    ("Tea 6.00|Large oat|3 @ 2.00|VOID Tea -6.00", quantity_after),
    ("3 x Tea 6.00|3 @ 2.00|Large oat|VOID Tea -6.00", quantity_before),
  )
  expect problems_of(read_one("===|{body}|TOTAL 0.00", "{before}, {role}"))
    == [:unread_line, :unmatched_quantity]
}

const both_roles = quantity_after + `, "quantity_before": ["Qty {quantity}"]`

test "an item takes only one quantity line" {
  (body, line, item) = each(
    ("Tea 6.00|3 @ 2.00|3  @ 2.00", "3  @ 2.00", "3 Tea @200 600"),
    ("Qty 2|Qty 3|Tea 6.00", "Qty 2", "3 Tea 600"),
    ("Qty 3|Tea 6.00|3 @ 2.00", "3 @ 2.00", "3 Tea 600"),
    ("Qty 2|3 x Tea 6.00|3 @ 2.00", "Qty 2", "3 Tea @200 600"),
  )
  sale = read_one("{body}|TOTAL 6.00", both_roles)
  expect outline(sale) == item and sale.problems == [Problem { kind: :unmatched_quantity, line }]
}

test "a line that fits both quantity roles is for the item above" {
  sale = read_one("Tea 6.00|3 @ 2.00|Bun 6.00|TOTAL 12.00", "{quantity_after}, {quantity_before}")
  expect sold(sale) == "3 Tea @200 600; 1 Bun 600"
}

test "an item's own fields keep their signs, and have to agree with its quantity line" {
  changes = quantity_after
    + `, "item": ["{name}: {quantity} at {unit_price} {amount}", "{quantity} x {name} {amount}"]`
  expect sold(read_one("-2 x Bun -3.00|2 @ -1.50|TOTAL -3.00", changes)) == "-2 Bun @-150 -300"

  bun = "Bun: 2 at -1.50 -3.00"
  expect sold(read_one("{bun}|-2 @ 1.50|TOTAL -3.00", changes)) == "2 Bun @-150 -300"
  expect problems_of(read_one("{bun}|2 @ 1.51|TOTAL -3.00", changes)) == [:unmatched_quantity]
}

test "a void's quantity line chooses its item, and its extras can be listed below that" {
  teas = "3 x Tea 6.00|+ Milk|3 x Tea 6.00|2 x Tea 6.00|+ Milk"
  void = each("VOID Tea -6.00|-3 @ 2.00", "Qty 3|VOID Tea -6.00", "VOID LAST|3 @ 2.00")
  expect sold(read_one("{teas}|{void}|+ Milk|TOTAL 12.00", both_roles))
    == "~3 Tea 600 (~Milk 0); 3 Tea 600; 2 Tea 600 (Milk 0)"
}

test "an unmatched quantity line doesn't hide the extras that are listed below a void" {
  burgers = "2 x Burger 8.00|+ No onion|+ No salt|2 x Burger 8.00"
  listed = each("3 @ 2.00|+ No onion|+ No salt", "+ No onion|3 @ 2.00|+ No salt")
  role = each(quantity_after, quantity_before)
  sale = read_demo("{burgers}|VOID 2 x Burger -8.00|{listed}|TOTAL 8.00", "{role}, {counted_voids}")
  expect outline(sale) == "~2 Burger 800 (~No onion 0, ~No salt 0); 2 Burger 800"
  expect problems_of(sale) == [:unmatched_quantity]
}

test "a name doesn't carry on past a quantity line" {
  sale = read_demo("Tea 6.00|3 @ 2.00|  latte|TOTAL 6.00", quantity_after)
  expect problems_of(sale) == [:unread_line] and outline(sale) == "3 Tea @200 600"
}

table Row      | line: Str      | quantity: Int? {
  tea          | "Tea 6.00"     | none
  two_teas     | "2 x Tea 6.00" | 2
  two_after    | "2 @ 3.00"     | 2
  three_after  | "3 @ 2.00"     | 3
  two_before   | "Qty 2"        | 2
  three_before | "Qty 3"        | 3
  ignored      | "---"          | none
  tax          | "Tax 0.00"     | none
}

// The rule from each item's side: it takes the first of its two neighbors that's for it and agrees.
// Returns the items' quantities, and the quantity lines that are left over.
fn count_slowly(printed: [Row]) -> (List<Int>, List<Text>) {
  rows = printed.filter(row => row is not :ignored)
  var quantities = List<Int>(), left = rows.map(row => some(row))
  for at, row in rows {
    if row is not :tea | :two_teas { continue }
    var offers = List<Int>()
    if rows.get(at - 1) is some(:two_before | :three_before) { offers.push(at - 1) }
    if rows.get(at + 1) is some(:two_after | :three_after) { offers.push(at + 1) }
    taken =
      offers.first_where(i => row.quantity is none or row.quantity == rows[i].quantity) else at
    quantities.push(rows[taken].quantity else 1)
    left[at] = none
    left[taken] = none
  }

  (quantities, left.filter_map(row => row).filter(row => row is not :tax).map(row => "{row.line}"))
}

// This keeps a receipt under its 2,000 lines.
type Rows = List<Row> where it.size <= 100

test "each quantity line goes to one neighbor or is reported, in any order of lines" (rows: Rows) {
  (quantities, left) = count_slowly(rows)
  body = rows.map(row => row.line).join("|")
  sale = read_one("{body}|TOTAL {6 * quantities.size}.00", both_roles)
  expect sale.items.map(item => item.quantity.units) == quantities.map(quantity => quantity * 1000)
  expect sale.problems == left.map(line => Problem { kind: :unmatched_quantity, line })
}

// ## Wrapping and quantity lines beside a tip

test "a tip ends a wrapped name" {
  below = read_one("Tea 2.00|Tip 0.50|  latte|TOTAL 2.00", "{after}, {tip}")
  expect problems_of(below) == [:unread_line] and outline(below) == "1 Tea 200"

  above = read_one("===|Large oat|Tip 0.50|Tea 2.00|TOTAL 2.00", "{before}, {tip}")
  expect above.problems == [Problem { kind: :unread_line, line: "Large oat" }]
  expect outline(above) == "1 Tea 200" and above.tip_cents == 50
}

test "a tip can start above its amount, but not below the total" {
  sale = read_one("===|Tea 2.00|Tip|0.50|TOTAL 2.00|Tip|0.25", "{before}, {tip}")
  expect sold(sale) == "1 Tea 200" and sale.tip_cents == 50
}

fn read_notices(body: Str) -> Receipt {
  tips = `"tip": ["Tip {amount}", "Tip {*} {amount}"]`
  read_one("===|{body}", "{before}, {after}, {both_roles}, {tips}")
}

test "a notice about tips doesn't make a tip of the subtotal" {
  sale = read_notices("Tea 2.00|Tip not included|Subtotal 2.00|Tax 0.16|TOTAL 2.16")
  expect sale.problems == [Problem { kind: :unread_line, line: "Tip not included" }]
  expect sale.status == :review and sale.tip_cents is none
}

test "a notice about tax doesn't make a tax of a tip" {
  sale = read_notices("Tea 2.00|Tax exempt|Tip 0.50|TOTAL 2.00")
  expect sale.problems == [Problem { kind: :unread_line, line: "Tax exempt" }]
  expect sale.status == :review and sale.taxes.is_empty() and sale.tip_cents == 50
}

test "a line below a notice about tips or tax is read as it is alone, and the notice is reported" {
  (notice, line) = each(
    (
      each("Tip", "Tip not|included"),
      each(
        "Tax 0.16",
        "Subtotal 2.00",
        "VOID Tea -2.00",
        "Loyalty -0.10",
        "Promo -0.10",
        "+ Milk 0.20",
        "2 @ 1.00",
      ),
    ),
    (each("Tax", "Tax|exempt"), "Tip 0.50"),
  )
  plain = read_notices("Tea 2.00|{line}|Bun 1.00|TOTAL 3.00")
  sale = read_notices("Tea 2.00|{notice}|{line}|Bun 1.00|TOTAL 3.00")
  expect sale.tip_cents == plain.tip_cents and sale.taxes == plain.taxes
  expect sale.problems.first() == Problem { kind: :unread_line, line: notice.replace("|", " ") }

  // Like any line that wasn't read, the notice keeps a quantity line from its item.
  expect outline(sale) == if line == "2 @ 1.00" { "1 Tea 200; 1 Bun 100" } else { outline(plain) }
}

test "a tip can end like an item, and a coupon like a tip" {
  sale = read_notices("Tea 2.00|Tip for the|staff 0.50|TOTAL 2.00")
  expect sold(sale) == "1 Tea 200" and sale.tip_cents == 50

  beef = read_notices("Beef tri tip 9.00|Coupon Beef tri|tip -1.00|TOTAL 8.00")
  expect sold(beef) == "1 Beef tri tip 900 (Coupon Beef tri tip -100)" and beef.tip_cents is none
}

test "a tip keeps a quantity line from its item" {
  (lines, role) = each(
    ("Tea 6.00|Tip 0.50|3 @ 2.00", quantity_after),
    ("3 @ 2.00|Tip 0.50|Tea 6.00", quantity_before),
  )
  sale = read_demo("{lines}|TOTAL 6.00", "{role}, {tip}")
  expect problems_of(sale) == [:unmatched_quantity] and outline(sale) == "1 Tea 600"
}
