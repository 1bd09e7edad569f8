import ./basket { Item }
import ./cafe {
  heading, outline, problems_of, quantity_after, quantity_before, read_all, read_demo, read_one,
  sold, statuses, tea, tip,
}
import ./names { Name }
import ./numbers { max_cents }

test "a sale is itemized" {
  sale = read_one(
    "1 High St|Receipt 7 09:30|---|2 x Tea 4.00|Bun 1.50|Subtotal 5.50|Tax 8%  0.44|TOTAL 5.94"
  )
  expect sale.status == :good and sale.number == "7" and sale.time == "09:30"
  expect sale.items
    == [Item { name: Name("Tea"), quantity: 2, cents: 400 }, Item { name: Name("Bun"), cents: 150 }]
  expect sale.taxes == [Tax { name: "Tax 8%", cents: 44 }]
}

test "a tax isn't taken for an item when its pattern has a star between spaces, or a tab" {
  changes = each(`"tax": ["Tax {*} {amount}"]`, `"tax": ["Tax\t{amount}"]`)
  sale = read_one("Tea 2.00|Tax\t0.16|TOTAL 2.16", changes)
  expect outline(sale) == "1 Tea 200" and sale.taxes == [Tax { name: "Tax", cents: 16 }]
}

test "what follows the total isn't part of the sale" {
  sale = read_one("Tea 2.00|TOTAL 2.00|Cash 5.00|Change 3.00|Tax included 0.20|See you|TOTAL 2.00")
  expect sale.status == :good and sale.items.size == 1 and sale.taxes.is_empty()
}

test "a refund has negative amounts" {
  expect read_one("Tea -2.00|Tax -0.16|TOTAL -2.16").status == :good
}

test "a line among the items that fits no pattern is reported, even if the sale adds up" {
  sale = read_one("Tea 2.00|B#n 1.5?|TOTAL 2.00")
  expect sale.status == :review
  expect sale.problems == [Problem { kind: :unread_line, line: "B#n 1.5?" }]
}

test "nothing above the header's end is an item" {
  changes = `"header_end": ["==="]`
  expect read_one("Open until 18.00|===|Tea 2.00|TOTAL 2.00", changes).status == :good
  expect problems_of(read_one("===|Hello|Tea 2.00|TOTAL 2.00", changes)) == [:unread_line]
}

test "two receipts that ran together aren't one good sale" {
  second = each("TOTAL 3.00", "Receipt 8 09:31")
  expect problems_of(read_one("Receipt 7 09:30|Tea 2.00|TOTAL 2.00|{second}")) == [:conflict]
}

test "a line that the layout ignores means nothing, whatever else it looks like" {
  ignored = "---|Tax included 0.20|Points 3.00|TOTAL SAVED 1.00"
  changes = `"ignore": ["---", "Tax included {*}", "Points {*}", "TOTAL SAVED {*}"], "total": ["TOTAL{*} {amount}"]`
  sale = read_one("Tea 2.00|{ignored}|+ Milk 0.20|TOTAL 2.20", changes)
  expect sale.status == :good and outline(sale) == "1 Tea 200 (Milk 20)" and sale.taxes.is_empty()
}

test "the header's end doesn't start the items again below the total" {
  sale = read_one("===|Tea 2.00|TOTAL 2.00|===|Cash 5.00", `"header_end": ["==="]`)
  expect sale.status == :good and outline(sale) == "1 Tea 200"
}

test "the first number and the first time are kept, from whichever lines have them" {
  sale =
    read_one("#7|At 09:30|Tea 2.00|TOTAL 2.00|At 09:31", `"header": ["#{number}", "At {time}"]`)
  expect sale.status == :good and sale.number == "7" and sale.time == "09:30"
}

test "a receipt can have 128 KiB, and no more" {
  // The other lines have 38 bytes.
  body = "Tea 2.00|TOTAL 2.00|" + ("-".repeat(512) + "|").repeat(255) + "-".repeat(512 - 38)
  expect read_one(body).status == :good
  expect problems_of(read_one(body + "-")) == [:too_long]
}

test "a line that's too long is kept for review, in pieces" {
  piece = "-".repeat(512)
  expect read_one("{piece}x").lines == ["CORNER CAFE", piece, "x", "Thank you"]
}

test "a quantity line doesn't make a mark a receipt's own, but the item below it does" {
  jammed = "CORNER CAFE|REPRINT|3 @ 2.00"
  role = each(quantity_after, quantity_before)
  expect statuses("{jammed}|{tea}", role) == [:review, :review]
  expect read_all("{jammed}|{tea}", role).all(receipt => problems_of(receipt).has(:unclear_mark))
  expect read_all("{jammed}|Tea 6.00|{tea}", role)[0].status == :reprint
}

test "a quantity line doesn't end the header" {
  expect problems_of(read_one("3 @ 2.00|1 High St|Tea 6.00|TOTAL 6.00", quantity_before))
    == [:unmatched_quantity]
}

test "nothing above the header's end or below the total is a quantity line" {
  changes = `"header_end": ["==="], ` + each(quantity_after, quantity_before)
  expect sold(read_one("3 @ 2.00|===|Tea 6.00|TOTAL 6.00|3 @ 2.00", changes)) == "1 Tea 600"
}

// ## Tips

test "a tip below the total is kept apart from the sale" {
  (line, tip_cents): (Str, Int?) = each(("Tip 0.50", some(50)), ("Tip 0.00", some(0)), ("", none))
  sale = read_demo("Tea 2.00|Tax 0.16|TOTAL 2.16|{line}|Visa 2.66", tip)
  expect sold(sale) == "1 Tea 200" and sale.tip_cents == tip_cents
  expect sale.total_cents == 216 and sale.computed_cents == 216
}

test "a tip above the total isn't an item" {
  sale = read_demo("Tea 2.00|Tip 0.50|TOTAL 2.00", tip)
  expect sold(sale) == "1 Tea 200" and sale.tip_cents == 50
}

test "every tip line is counted with its sign, even one that repeats" {
  expect read_demo("Tip 1.00|Tea 2.00|Tip 0.25-|TOTAL 2.00|Tip 1.00", tip).tip_cents == 175
  expect read_demo("Tea -2.00|TOTAL -2.00|Tip (0.50)", tip).tip_cents == -50
  expect read_demo("Tea 2.00|TOTAL 2.00|Tip 0.50|Tip -0.50", tip).tip_cents == 0
}

test "tips can come to more than any one amount" {
  sale = read_demo("Tea 2.00|TOTAL 2.00|Tip 999999999.99|Tip 999999999.99", tip)
  expect sale.status == :good and sale.tip_cents == 2 * max_cents
}

test "no void applies to a tip" {
  sale = read_demo("Tea 2.00|Tip 0.50|VOID Tip -0.50|TOTAL 2.00", tip)
  expect sale.status == :review and problems_of(sale) == [:unmatched_void] and sale.tip_cents == 50
  expect problems_of(read_one("Tea 2.00|Tip 0.50|VOID -0.50|TOTAL 2.00", tip)) == [:unmatched_void]
}

test "no extra or discount applies to a tip" {
  sale = read_one("Tea 2.00|Tip 0.50|+ Milk 0.20|Promo -0.10|Coupon Tip -0.10|TOTAL 2.10", tip)
  expect outline(sale) == "1 Tea 200 (Milk 20, Promo -10)" and sale.tip_cents == 50
  expect problems_of(sale) == [:unmatched_discount]
}

test "a sale isn't good if it takes a tip to reach the first total" {
  sale = read_demo("Tea 2.00|Tip 0.50|TOTAL 2.50", tip)
  expect sale.status == :review and problems_of(sale) == [:total_mismatch]
  expect sale.total_cents == 250 and sale.computed_cents == 200 and sale.tip_cents == 50
}

test "a later total can be the first, with or without the tip between them" {
  sale = read_demo("Tea 2.00|TOTAL 2.00|Tip 0.50|TOTAL {each("2.50", "2.00")}", tip)
  expect sale.status == :good and sale.total_cents == 200 and sale.tip_cents == 50
}

test "a later total that's a cent from that is a conflict" {
  line = each("TOTAL 2.51", "TOTAL 2.49")
  sale = read_demo("Tea 2.00|TOTAL 2.00|Tip 0.50|{line}", tip)
  expect sale.status == :review and sale.problems == [Problem { kind: :conflict, line }]
}

test "each later total is held against the first, and all the tips since" {
  above = "Tea 2.00|TOTAL 2.00|Tip 1.00|TOTAL 3.00|Tip -0.25"
  sale = read_demo("{above}|TOTAL 2.75", tip)
  expect sale.status == :good and sale.total_cents == 200 and sale.tip_cents == 75
  expect problems_of(read_demo("{above}|TOTAL {each("3.00", "1.75")}", tip)) == [:conflict]
}

test "a later total can't include a tip that's printed below it" {
  sale = read_demo("Tea 2.00|TOTAL 2.00|TOTAL 2.50|Tip 0.50", tip)
  expect sale.status == :review and problems_of(sale) == [:conflict] and sale.tip_cents == 50
}

test "a later total can't include a tip that's printed above the first" {
  above = "Tea 2.00|Tip 0.50|TOTAL 2.00|Tip 0.25"
  expect read_demo("{above}|TOTAL 2.25", tip).status == :good
  expect problems_of(read_demo("{above}|TOTAL {each("2.50", "2.75")}", tip)) == [:conflict]
}

test "a later total can't include another receipt's tip" {
  top = "CORNER CAFE|Tea 2.00|TOTAL 2.00"
  expect read_all("{top}|Tip 0.50|Thank you|{top}|TOTAL 2.50|Thank you", tip).map(problems_of)
    == [[], [:conflict]]
}

test "a tip is tried before a tax, and after a total or what's ignored" {
  changes =
    `"tip": ["{*}tip {amount}"], "ignore": ["Suggested {*}"], "total": ["TOTAL{*} {amount}"]`
  sale = read_one("Tea 2.00|Taxi tip 0.50|TOTAL less tip 2.00|Suggested tip 0.40", changes)
  expect sale.status == :good and sale.tip_cents == 50 and sale.taxes.is_empty()
}

test "nothing above the header's end is a tip" {
  sale = read_one("Tip 9.00|===|Tea 2.00|TOTAL 2.00", `"header_end": ["==="], ` + tip)
  expect sale.status == :good and sale.tip_cents is none
}

test "a tip doesn't end the header, or make a mark a receipt's own" {
  expect read_one("Tip 0.50|1 High St|Tea 2.00|TOTAL 2.00", tip).status == :good
  expect statuses("CORNER CAFE|REPRINT|Tip 0.50|{tea}", tip) == [:review, :review]
}

test "a reprint has its tip, and the next receipt doesn't" {
  reprint = "{heading}|** REPRINT **|Tea 2.00|TOTAL 2.00|Tip 0.50|Thank you"
  [first, next] =
    read_all("{reprint}|{heading}|Bun 1.50|TOTAL 1.50|Thank you", tip) else panic("expected two")
  expect first.status == :reprint and first.tip_cents == 50
  expect next.status == :good and next.tip_cents is none
}

test "a tip outside any receipt goes to neither of its neighbors" {
  expect read_all("{tea}|Tip 0.50|{tea}", tip).map(receipt => receipt.tip_cents) == [none, none]
  expect read_all("{tea}|Tip 0.50|TOTAL 2.50|{tea}", tip).map(receipt => receipt.tip_cents)
    == [none, some(50), none]
}

test "without the role, a tip is an item above the total and is skipped below it" {
  sale = read_demo("Tea 2.00|Tip 0.50|TOTAL 2.50|Tip 0.25")
  expect sold(sale) == "1 Tea 200; 1 Tip 50" and sale.tip_cents is none
}
