// Extras and discounts. Voids are tested in voids.tests.
import ./cafe { outline, problems_of, read_one, sold }
import ./receipt { Problem }

test "extras and discounts go to the item above them" {
  sale = read_one("Burger 5.00|+ Cheese 0.50|+ No onion|Promo -1.00|Tea 2.00|Promo 0.20|TOTAL 6.30")
  expect sale.status == :good
  expect outline(sale) == "1 Burger 500 (Cheese 50, No onion 0, Promo -100); 1 Tea 200 (Promo -20)"
}

test "an extra keeps its sign" {
  expect sold(read_one("Burger 5.00|+ No cheese -0.50|TOTAL 4.50"))
    == "1 Burger 500 (No cheese -50)"
}

test "a discount that names an item goes to that one" {
  sale = read_one("Tea 2.00|Bun 1.00|Subtotal 3.00|Coupon TEA -0.50|TOTAL 2.50")
  expect sale.status == :good
  expect outline(sale) == "1 Tea 200 (Coupon TEA -50); 1 Bun 100"
}

test "two coupons go to two of their item, and a third to the later one" {
  sale = read_one("Tea 2.00|Tea 2.00|{"Coupon Tea -0.50|".repeat(3)}TOTAL 2.50")
  expect sale.items.map(item => item.discounts.size) == [1, 2]
}

test "two coupons are the same whatever their case, but not once one is voided" {
  teas = "Tea 2.00|Tea 2.00|Coupon Tea -0.50"
  expect sold(read_one("{teas}|Coupon TEA -0.50|TOTAL 3.00"))
    == "1 Tea 200 (Coupon TEA -50); 1 Tea 200 (Coupon Tea -50)"
  expect sold(read_one("{teas}|VOID 0.50|Coupon Tea -0.50|TOTAL 3.50"))
    == "1 Tea 200; 1 Tea 200 (~Coupon Tea -50, Coupon Tea -50)"
  expect sold(read_one("{teas}|Coupon Tea -0.25|TOTAL 3.25"))
    == "1 Tea 200; 1 Tea 200 (Coupon Tea -50, Coupon Tea -25)"
}

test "a discount is on the whole sale if the layout says so, or if it follows a subtotal" {
  sale =
    read_one("Tea 2.00|Loyalty -0.10|Subtotal 1.90|Promo -0.20|Bun 1.00|Promo -0.30|TOTAL 2.40")
  expect sale.status == :good
  expect outline(sale) == "1 Tea 200; 1 Bun 100 (Promo -30); Loyalty -10; Promo -20"
}

test "an extra with no item above it is reported, even if it's free" {
  body = each("+ Ice|Tea 2.00", "Tea 2.00|Subtotal 2.00|+ Ice")
  sale = read_one("{body}|TOTAL 2.00")
  expect sale.problems == [Problem { kind: :unmatched_extra, line: "+ Ice" }]
}

test "a discount is reported if no item can take it" {
  body = each(
    "Promo -3.00|Bun 5.00|Tea 2.00",
    "Bun 5.00|Tea 2.00|Promo -3.00",
    "Bun 7.00|Coupon Tea -3.00",
  )
  expect problems_of(read_one("{body}|TOTAL 4.00")) == [:unmatched_discount, :total_mismatch]
}

test "an item can be free after its discount" {
  expect read_one("Tea 2.00|+ Milk 0.20|Promo -2.20|TOTAL 0.00").status == :good
}

test "a coupon passes over a voided item" {
  expect sold(read_one("Tea 2.00|Tea 2.00|VOID LAST|Coupon Tea -0.50|TOTAL 1.50"))
    == "1 Tea 200 (Coupon Tea -50); ~1 Tea 200"
}
