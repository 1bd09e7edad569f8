// Tips, and the totals that may include them.
import ./cafe { heading, outline, problems_of, read_all, read_demo, read_one, sold, tea, tip }
import ./numbers { max_cents }
import ./receipt { Problem }

test "a tip below the total is kept apart from the sale" {
  (line, tip_cents): (Str, Int?) = each(("Tip 0.50", some(50)), ("Tip 0.00", some(0)), ("", none))
  sale = read_demo("Tea 2.00|Tax 0.16|TOTAL 2.16|{line}|Visa 2.66", tip)
  expect sold(sale) == "1 Tea 200" and sale.tip_cents == tip_cents
  expect sale.total_cents == 216 and sale.computed_cents == 216
}

test "a tip above the total isn't an item" {
  sale = read_demo("Tea 2.00|Tip 0.50|TOTAL 2.00", tip)
  expect sold(sale) == "1 Tea 200" and sale.tip_cents == 50
}

test "every tip line is counted with its sign, even one that repeats" {
  expect read_demo("Tip 1.00|Tea 2.00|Tip 0.25-|TOTAL 2.00|Tip 1.00", tip).tip_cents == 175
  expect read_demo("Tea -2.00|TOTAL -2.00|Tip (0.50)", tip).tip_cents == -50
  expect read_demo("Tea 2.00|TOTAL 2.00|Tip 0.50|Tip -0.50", tip).tip_cents == 0
}

test "tips can come to more than any one amount" {
  sale = read_demo("Tea 2.00|TOTAL 2.00|Tip 999999999.99|Tip 999999999.99", tip)
  expect sale.status == :good and sale.tip_cents == 2 * max_cents
}

test "no void applies to a tip" {
  sale = read_demo("Tea 2.00|Tip 0.50|VOID Tip -0.50|TOTAL 2.00", tip)
  expect sale.status == :review and problems_of(sale) == [:unmatched_void] and sale.tip_cents == 50
  expect problems_of(read_one("Tea 2.00|Tip 0.50|VOID -0.50|TOTAL 2.00", tip)) == [:unmatched_void]
}

test "no extra or discount applies to a tip" {
  sale = read_one("Tea 2.00|Tip 0.50|+ Milk 0.20|Promo -0.10|Coupon Tip -0.10|TOTAL 2.10", tip)
  expect outline(sale) == "1 Tea 200 (Milk 20, Promo -10)" and sale.tip_cents == 50
  expect problems_of(sale) == [:unmatched_discount]
}

test "a sale isn't good if it takes a tip to reach the first total" {
  sale = read_demo("Tea 2.00|Tip 0.50|TOTAL 2.50", tip)
  expect sale.status == :review and problems_of(sale) == [:total_mismatch]
  expect sale.total_cents == 250 and sale.computed_cents == 200 and sale.tip_cents == 50
}

test "a later total can be the first, with or without the tip between them" {
  sale = read_demo("Tea 2.00|TOTAL 2.00|Tip 0.50|TOTAL {each("2.50", "2.00")}", tip)
  expect sale.status == :good and sale.total_cents == 200 and sale.tip_cents == 50
}

test "a later total that's a cent from the first plus its tip is a conflict" {
  line = each("TOTAL 2.51", "TOTAL 2.49")
  sale = read_demo("Tea 2.00|TOTAL 2.00|Tip 0.50|{line}", tip)
  expect sale.status == :review and sale.problems == [Problem { kind: :conflict, line }]
}

test "each later total is held against the first, and all the tips since" {
  above = "Tea 2.00|TOTAL 2.00|Tip 1.00|TOTAL 3.00|Tip -0.25"
  sale = read_demo("{above}|TOTAL 2.75", tip)
  expect sale.status == :good and sale.total_cents == 200 and sale.tip_cents == 75
  expect problems_of(read_demo("{above}|TOTAL {each("3.00", "1.75")}", tip)) == [:conflict]
}

test "a later total can't include a tip that's printed below it" {
  sale = read_demo("Tea 2.00|TOTAL 2.00|TOTAL 2.50|Tip 0.50", tip)
  expect sale.status == :review and problems_of(sale) == [:conflict] and sale.tip_cents == 50
}

test "a later total can't include a tip that's printed above the first" {
  above = "Tea 2.00|Tip 0.50|TOTAL 2.00|Tip 0.25"
  expect read_demo("{above}|TOTAL 2.25", tip).status == :good
  expect problems_of(read_demo("{above}|TOTAL {each("2.50", "2.75")}", tip)) == [:conflict]
}

test "a later total can't include another receipt's tip" {
  top = "CORNER CAFE|Tea 2.00|TOTAL 2.00"
  expect read_all("{top}|Tip 0.50|Thank you|{top}|TOTAL 2.50|Thank you", tip).map(problems_of)
    == [[], [:conflict]]
}

test "nothing above the header's end is a tip" {
  sale = read_one("Tip 9.00|===|Tea 2.00|TOTAL 2.00", `"header_end": ["==="], ` + tip)
  expect sale.status == :good and sale.tip_cents is none
}

test "a reprint has its tip, and the next receipt doesn't" {
  reprint = "{heading}|** REPRINT **|Tea 2.00|TOTAL 2.00|Tip 0.50|Thank you"
  [first, next] =
    read_all("{reprint}|{heading}|Bun 1.50|TOTAL 1.50|Thank you", tip) else panic("expected two")
  expect first.status == :reprint and first.tip_cents == 50
  expect next.status == :good and next.tip_cents is none
}

test "a tip outside any receipt goes to neither of its neighbors" {
  expect read_all("{tea}|Tip 0.50|{tea}", tip).map(receipt => receipt.tip_cents) == [none, none]
  expect read_all("{tea}|Tip 0.50|TOTAL 2.50|{tea}", tip).map(receipt => receipt.tip_cents)
    == [none, some(50), none]
}

test "without the tip role, a tip is an item above the total and is skipped below it" {
  sale = read_demo("Tea 2.00|Tip 0.50|TOTAL 2.50|Tip 0.25")
  expect sold(sale) == "1 Tea 200; 1 Tip 50" and sale.tip_cents is none
}
