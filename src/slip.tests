import ./basket { Item }
import ./cafe {
  outline, problems_of, quantity_after, quantity_before, read_demo, read_one, sold, wrapping,
}
import ./names { Name }

test "a sale is itemized" {
  sale = read_one(
    "1 High St|Receipt 7 09:30|---|2 x Tea 4.00|Bun 1.50|Subtotal 5.50|Tax 8%  0.44|TOTAL 5.94"
  )
  expect sale.status == :good and sale.number == "7" and sale.time == "09:30"
  expect sale.items
    == [Item { name: Name("Tea"), quantity: 2, cents: 400 }, Item { name: Name("Bun"), cents: 150 }]
  expect sale.taxes == [Tax { name: "Tax 8%", cents: 44 }]
}

test "a tax isn't taken for an item when its pattern has a star between spaces, or a tab" {
  changes = each(`"tax": ["Tax {*} {amount}"]`, `"tax": ["Tax\t{amount}"]`)
  sale = read_one("Tea 2.00|Tax\t0.16|TOTAL 2.16", changes)
  expect outline(sale) == "1 Tea 200" and sale.taxes == [Tax { name: "Tax", cents: 16 }]
}

test "what follows the total isn't part of the sale" {
  sale = read_one("Tea 2.00|TOTAL 2.00|Cash 5.00|Change 3.00|Tax included 0.20|See you|TOTAL 2.00")
  expect sale.status == :good and sale.items.size == 1 and sale.taxes.is_empty()
}

test "a refund has negative amounts" {
  expect read_one("Tea -2.00|Tax -0.16|TOTAL -2.16").status == :good
}

test "a line among the items that fits no pattern is reported, even if the sale adds up" {
  sale = read_one("Tea 2.00|B#n 1.5?|TOTAL 2.00")
  expect sale.status == :review
  expect sale.problems == [Problem { kind: :unread_line, line: "B#n 1.5?" }]
}

test "nothing above the header's end is an item" {
  changes = `"header_end": ["==="]`
  expect read_one("Open until 18.00|===|Tea 2.00|TOTAL 2.00", changes).status == :good
  expect problems_of(read_one("===|Hello|Tea 2.00|TOTAL 2.00", changes)) == [:unread_line]
}

test "two receipts that ran together aren't one good sale" {
  second = each("TOTAL 3.00", "Receipt 8 09:31")
  expect problems_of(read_one("Receipt 7 09:30|Tea 2.00|TOTAL 2.00|{second}")) == [:conflict]
}

test "a line that the layout ignores means nothing, whatever else it looks like" {
  ignored = "---|Tax included 0.20|Points 3.00|TOTAL SAVED 1.00"
  changes = `"ignore": ["---", "Tax included {*}", "Points {*}", "TOTAL SAVED {*}"], "total": ["TOTAL{*} {amount}"]`
  sale = read_one("Tea 2.00|{ignored}|+ Milk 0.20|TOTAL 2.20", changes)
  expect sale.status == :good and outline(sale) == "1 Tea 200 (Milk 20)" and sale.taxes.is_empty()
}

test "the header's end doesn't start the items again below the total" {
  sale = read_one("===|Tea 2.00|TOTAL 2.00|===|Cash 5.00", `"header_end": ["==="]`)
  expect sale.status == :good and outline(sale) == "1 Tea 200"
}

test "the first number and the first time are kept, from whichever lines have them" {
  sale =
    read_one("#7|At 09:30|Tea 2.00|TOTAL 2.00|At 09:31", `"header": ["#{number}", "At {time}"]`)
  expect sale.status == :good and sale.number == "7" and sale.time == "09:30"
}

test "a receipt can have 128 KiB, and no more" {
  // The other lines have 38 bytes.
  body = "Tea 2.00|TOTAL 2.00|" + ("-".repeat(512) + "|").repeat(255) + "-".repeat(512 - 38)
  expect read_one(body).status == :good
  expect problems_of(read_one(body + "-")) == [:too_long]
}

test "a line that's too long is kept for review, in pieces" {
  piece = "-".repeat(512)
  expect read_one("{piece}x").lines == ["CORNER CAFE", piece, "x", "Thank you"]
}

test "a quantity line doesn't end the header" {
  expect problems_of(read_one("3 @ 2.00|1 High St|Tea 6.00|TOTAL 6.00", quantity_before))
    == [:unmatched_quantity]
}

test "nothing above the header's end or below the total is a quantity line" {
  changes = `"header_end": ["==="], ` + each(quantity_after, quantity_before)
  expect sold(read_one("3 @ 2.00|===|Tea 6.00|TOTAL 6.00|3 @ 2.00", changes)) == "1 Tea 600"
}

test "a tip is tried before a tax, and after a total or what's ignored" {
  changes =
    `"tip": ["{*}tip {amount}"], "ignore": ["Suggested {*}"], "total": ["TOTAL{*} {amount}"]`
  sale = read_one("Tea 2.00|Taxi tip 0.50|TOTAL less tip 2.00|Suggested tip 0.40", changes)
  expect sale.status == :good and sale.tip_cents == 50 and sale.taxes.is_empty()
}

// Each of these is tried before those below it. Beside it is what it makes of a line for 0.50
// between a tea and its total, as the sale's outline, total, tip, taxes and problems.
const tried_roles: List<(Str, Str)> = [
  ("total", "1 Tea 200, total 50, tip 0, taxes [], [conflict, total_mismatch]"),
  ("tip", "1 Tea 200, total 200, tip 50, taxes [], []"),
  ("tax", "1 Tea 200, total 200, tip 0, taxes [50], [total_mismatch]"),
  ("subtotal", "1 Tea 200, total 200, tip 0, taxes [], []"),
  ("void", "1 Tea 200, total 200, tip 0, taxes [], [unmatched_void]"),
  ("sale_discount", "1 Tea 200; Misc -50, total 200, tip 0, taxes [], [total_mismatch]"),
  ("discount", "1 Tea 200 (Misc -50), total 200, tip 0, taxes [], [total_mismatch]"),
]

test "a line that fits several roles takes the first, whether or not it wraps" {
  first = each(0..tried_roles.size)
  members = tried_roles[first..].map(((role, _)) => {
    "\"{role}\": "
      + if role == "total" { `["TOTAL {amount}", "Misc {amount}"]` } else { `["Misc {amount}"]` }
  })

  line = each("Misc 0.50", "Misc|0.50")
  sale = read_demo("Tea 2.00|{line}|TOTAL 2.00", "{wrapping}, {members.join(", ")}")
  expect "{outline(sale)}, total {sale.total_cents else 0}, tip {sale.tip_cents else 0}, "
      + "taxes {sale.taxes.map(tax => tax.cents)}, {problems_of(sale)}"
    == tried_roles[first].1
}

test "a tax and a discount on the whole sale can have names of their own" {
  sale = read_demo(
    "Tea 2.00|Less staff 0.50|Less club 0.25|VOID staff 0.50|Tax city 0.10|Tax state 0.05|TOTAL 1.90",
    `"tax": ["Tax {name} {amount}"], "sale_discount": ["Less {name} {amount}"]`,
  )
  expect sold(sale) == "1 Tea 200; ~staff -50; club -25"
  expect sale.taxes == [Tax { name: "city", cents: 10 }, Tax { name: "state", cents: 5 }]
}
