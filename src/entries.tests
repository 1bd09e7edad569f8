// The signs, quantities and unit prices that lines carry into a sale.
import ./cafe { any_sign, outline, priced, problems_of, read_demo, read_one, wrapping }

test "a return keeps its quantity's minus" {
  sale = read_one("2 x Bun 3.00|-1 x Bun -1.50|TOTAL 1.50")
  expect sale.status == :good
  expect sale.items.get(1) == Item { name: Name("Bun"), quantity: -1, cents: -150 }
}

test "an item keeps each sign that it's printed with, and a void matches it whatever its own are" (
  thousandths: u32,
  is_quantity_last: Bool,
) {
  size = numbers.Quantity.units(thousandths)
  (quantity, void_quantity) = (each(size, -size), each(size, -size))
  (dollars, void_dollars) = (each(3, -3), each(3, -3))
  (pattern, item, void) = if is_quantity_last {
    (`{name} {quantity} {amount}`, "Bun {quantity}", "Bun {void_quantity}")
  } else {
    (`{quantity} x {name} {amount}`, "{quantity} x Bun", "{void_quantity} x Bun")
  }

  changes = "\"item\": [\"{pattern}\", \"\{name} \{amount}\"], \"void\": [\"VOID {pattern}\"]"
  sale = read_one("{item} {dollars}.00|VOID {void} {void_dollars}.00|TOTAL 0.00", changes)
  expect sale.status == :good
  expect sale.items == [Item { name: Name("Bun"), quantity, cents: dollars * 100, is_voided: true }]
}

test "a weighed item's amount can be rounded either way, and no further" {
  changes =
    wrapping + `, "item": ["{name} {quantity} lb @ {unit_price}/lb {amount}", "{name} {amount}"]`
  cents = each(56..=59)
  sale = read_demo("Cola 2.00|Salad bar|  0.62 lb @ 8.99/lb 5.{cents}|TOTAL 7.{cents}", changes)
  expect outline(sale) == "1 Cola 200; 0.62 Salad bar @899 5{cents}"
  expect problems_of(sale) == if cents is 57 | 58 { [] } else { [:price_mismatch] }
}

test "a price that's a whole cent out is reported, whatever the signs" {
  amount = each("5.99", "6.00", "6.01")
  line = "Tea {any_sign()}3 @ {any_sign()}2.00 {any_sign()}{amount}"
  expect read_one(line, priced).problems.has(Problem { kind: :price_mismatch, line })
    == (amount != "6.00")
}

test "a wrong price is reported on an item and on its void, and both are used as printed" {
  (item, void) = ("Tea 3 @ 2.00 7.00", "VOID Tea 3 @ 2.00 -7.00")
  sale = read_one("{item}|{void}|TOTAL 0.00", priced)
  expect outline(sale) == "~3 Tea @200 700"
  expect sale.problems == [item, void].map(line => Problem { kind: :price_mismatch, line })
}

test "the largest quantity and price can be multiplied" {
  sale = read_one("Tea -9223372036854775.807 @ 999999999.99 1.00|TOTAL 1.00", priced)
  expect problems_of(sale) == [:price_mismatch]
}
