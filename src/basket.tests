// Voids for part of a line. The other voids are tested in entries.tests.
import ./cafe { counted_voids, outline, problems_of, quantity_after, read_demo, read_one, sold }

test "a void can cancel one of several, which is listed where the void was printed" {
  expect sold(read_demo("3 x Coffee 6.00|Bun 1.50|VOID coffee -2.00|TOTAL 5.50"))
    == "2 Coffee 400; 1 Bun 150; ~1 Coffee 200"
  expect sold(read_demo("2 x Tea 2.00|VOID 1 x Tea -1.00|Bun 1.50|TOTAL 2.50", counted_voids))
    == "1 Tea 100; ~1 Tea 100; 1 Bun 150"
}

test "a part has the void's quantity and the item's unit price, whatever the void's signs" {
  void = "VOID Coffee {each("-4.00", "4.00")}|{each("-2", "2")} @ {each("2.00", "-2.00")}"
  expect sold(read_demo("Coffee 6.00|3 @ 2.00|{void}|TOTAL 2.00", quantity_after))
    == "1 Coffee @200 200; ~2 Coffee @200 400"
  expect sold(read_demo("3 x Coffee 6.00|{void}|TOTAL 2.00", quantity_after))
    == "1 Coffee 200; ~2 Coffee 400"
}

test "each void sees only what's left of a line" {
  voids = "3 x Donut 2.00|VOID Donut -0.67|VOID Donut -0.67|VOID Donut -0.66"
  donuts = "~1 Donut 66; ~1 Donut 67; ~1 Donut 67"
  expect sold(read_demo("{voids}|TOTAL 0.00")) == donuts

  sale = read_demo("{voids}|VOID Donut -0.67|TOTAL 0.00")
  expect outline(sale) == donuts and problems_of(sale) == [:unmatched_void]
}

test "a whole item, an extra or a discount is voided before a part" {
  expect sold(read_demo("Coffee 2.00|3 x Coffee 6.00|VOID Coffee -2.00|TOTAL 6.00"))
    == "~1 Coffee 200; 3 Coffee 600"
  expect sold(read_one("Toast 2.00|+ Egg 1.00|2 x Egg 2.00|VOID Egg -1.00|TOTAL 4.00"))
    == "1 Toast 200 (~Egg 100); 2 Egg 200"
  expect sold(read_one("Loyalty -1.00|2 x Loyalty 2.00|VOID Loyalty 1.00|TOTAL 2.00"))
    == "2 Loyalty 200; ~Loyalty -100"
}

test "a part can't span two lines, or be a cent from its share" {
  (body, items) = each(
    ("2 x Tea 4.00|2 x Tea 4.00|VOID 3 x Tea -6.00|TOTAL 2.00", "2 Tea 400; 2 Tea 400"),
    ("3 x Tea 6.00|VOID Tea -2.01|TOTAL 3.99", "3 Tea 600"),
    ("3 x Tea 6.00|VOID Tea -1.99|TOTAL 4.01", "3 Tea 600"),
  )
  sale = read_demo(body, counted_voids)
  expect outline(sale) == items and problems_of(sale) == [:unmatched_void, :total_mismatch]
}

test "a part needs a name, an amount and a size, and a line that's in the sale and isn't a return" {
  body = each(
    "3 x Tea 6.00|VOID -2.00|TOTAL 6.00",
    "3 x Tea 6.00|VOID 1 x Tea|TOTAL 6.00",
    "3 x Tea 6.00|VOID 0 x Tea 0.00|TOTAL 6.00",
    "3 x Tea 6.00|VOID Bun -2.00|TOTAL 6.00",
    "3 x Tea 6.00|VOID Tea -6.00|VOID Tea -2.00|TOTAL 0.00",
    "-3 x Tea 6.00|VOID Tea -2.00|TOTAL 6.00",
    "3 x Tea -6.00|VOID Tea -2.00|TOTAL -6.00",
    "-3 x Tea -6.00|VOID Tea -2.00|TOTAL -6.00",
  )
  voids = `"void": ["VOID {amount}", "VOID {quantity} x {name} {amount}", "VOID {name} {amount}",`
    + `"VOID {quantity} x {name}"]`
  expect problems_of(read_one(body, voids)) == [:unmatched_void]
}

test "a part comes off the latest line that can lose it" {
  teas = "2 x Tea 4.00|3 x Tea 6.00|3 x Tea 9.00"
  expect sold(read_one("{teas}|VOID Tea -2.00|TOTAL 17.00"))
    == "2 Tea 400; 2 Tea 400; 3 Tea 900; ~1 Tea 200"

  // Both shares round to the void's amount, so only its unit price tells them apart.
  nuts = "Nuts 1.00|0.5 @ 2.00|Nuts 1.01|0.5 @ 2.02"
  expect sold(read_one("{nuts}|VOID Nuts -0.20|0.1 @ 2.00|TOTAL 1.81", quantity_after))
    == "0.4 Nuts @200 80; 0.5 Nuts @202 101; ~0.1 Nuts @200 20"
}

fn burgers(coupon: Str) -> Text {
  "2 x Burger 8.00|+ No onion|Coupon Burger {coupon}|Fries 2.00|VOID Burger -4.00"
}

test "a line keeps its extras and discounts, and has to be worth them" {
  expect problems_of(read_demo("{burgers("-5.00")}|TOTAL 1.00"))
    == [:unmatched_void, :total_mismatch]
  expect sold(read_demo("{burgers("-1.00")}|TOTAL 5.00"))
    == "1 Burger 400 (No onion 0, Coupon Burger -100); 1 Fries 200; ~1 Burger 400"

  pies = "3 x Pie 6.00|+ Jam 0.50"
  expect read_one("{pies}|Promo -4.50|VOID 1 x Pie -2.00|TOTAL 0.00").status == :good
  expect problems_of(read_one("{pies}|Promo -4.51|VOID 1 x Pie -2.00|TOTAL 1.99"))
    == [:unmatched_void]
}

test "a line with no discount can lose a part, whatever its extras take off" {
  expect sold(read_one("2 x Tea 2.00|+ Own cup -1.50|VOID Tea -1.00|TOTAL -0.50"))
    == "1 Tea 100 (Own cup -150); ~1 Tea 100"
}

test "an extra or an unnamed discount below a voided part goes to no item" {
  sale = read_demo("{burgers("-1.00")}|+ No onion|TOTAL 5.00")
  expect problems_of(sale) == [:unmatched_extra]
  expect outline(sale)
    == "1 Burger 400 (No onion 0, Coupon Burger -100); 1 Fries 200; ~1 Burger 400"
  expect problems_of(read_one("3 x Tea 6.00|Promo -0.10|VOID Tea -2.00|Promo -0.10|TOTAL 3.90"))
    == [:unmatched_discount]
}

test "a coupon or a void below a voided part goes to what's left" {
  teas = "3 x Tea 6.00|+ Milk 0.20|VOID Tea -2.00"
  expect sold(read_one("{teas}|VOID Milk -0.20|Coupon Tea -4.00|TOTAL 0.00"))
    == "2 Tea 400 (~Milk 20, Coupon Tea -400); ~1 Tea 200"
  expect problems_of(read_one("{teas}|Coupon Tea -4.21|TOTAL 4.20")) == [:unmatched_discount]
  expect sold(read_one("{teas}|VOID LAST|TOTAL 0.00")) == "~2 Tea 400 (Milk 20); ~1 Tea 200"
}
