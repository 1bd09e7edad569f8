import ./cafe { outline, problems_of, read_demo, read_one, sold, wrapping }

test "extras and discounts go to the item above them" {
  sale = read_one("Burger 5.00|+ Cheese 0.50|+ No onion|Promo -1.00|Tea 2.00|Promo 0.20|TOTAL 6.30")
  expect sale.status == :good
  expect outline(sale) == "1 Burger 500 (Cheese 50, No onion 0, Promo -100); 1 Tea 200 (Promo -20)"
}

test "an extra keeps its sign" {
  expect sold(read_one("Burger 5.00|+ No cheese -0.50|TOTAL 4.50"))
    == "1 Burger 500 (No cheese -50)"
}

test "a discount that names an item goes to that one" {
  sale = read_one("Tea 2.00|Bun 1.00|Subtotal 3.00|Coupon TEA -0.50|TOTAL 2.50")
  expect sale.status == :good
  expect outline(sale) == "1 Tea 200 (Coupon TEA -50); 1 Bun 100"
}

test "two coupons go to two of their item, and a third to the later one" {
  sale = read_one("Tea 2.00|Tea 2.00|{"Coupon Tea -0.50|".repeat(3)}TOTAL 2.50")
  expect sale.items.map(item => item.discounts.size) == [1, 2]
}

test "two coupons are the same whatever their case, but not once one is voided" {
  teas = "Tea 2.00|Tea 2.00|Coupon Tea -0.50"
  expect sold(read_one("{teas}|Coupon TEA -0.50|TOTAL 3.00"))
    == "1 Tea 200 (Coupon TEA -50); 1 Tea 200 (Coupon Tea -50)"
  expect sold(read_one("{teas}|VOID 0.50|Coupon Tea -0.50|TOTAL 3.50"))
    == "1 Tea 200; 1 Tea 200 (~Coupon Tea -50, Coupon Tea -50)"
  expect sold(read_one("{teas}|Coupon Tea -0.25|TOTAL 3.25"))
    == "1 Tea 200; 1 Tea 200 (Coupon Tea -50, Coupon Tea -25)"
}

test "a discount is on the whole sale if the layout says so, or if it follows a subtotal" {
  sale =
    read_one("Tea 2.00|Loyalty -0.10|Subtotal 1.90|Promo -0.20|Bun 1.00|Promo -0.30|TOTAL 2.40")
  expect sale.status == :good
  expect outline(sale) == "1 Tea 200; 1 Bun 100 (Promo -30); Loyalty -10; Promo -20"
}

test "an extra with no item above it is reported, even if it's free" {
  body = each("+ Ice|Tea 2.00", "Tea 2.00|Subtotal 2.00|+ Ice")
  sale = read_one("{body}|TOTAL 2.00")
  expect sale.problems == [Problem { kind: :unmatched_extra, line: "+ Ice" }]
}

test "a discount is reported if no item can take it" {
  body = each(
    "Promo -3.00|Bun 5.00|Tea 2.00",
    "Bun 5.00|Tea 2.00|Promo -3.00",
    "Bun 7.00|Coupon Tea -3.00",
  )
  expect problems_of(read_one("{body}|TOTAL 4.00")) == [:unmatched_discount, :total_mismatch]
}

test "an item can be free after its discount" {
  expect read_one("Tea 2.00|+ Milk 0.20|Promo -2.20|TOTAL 0.00").status == :good
}

test "a void cancels only the latest of the items that match it" {
  void = each("VOID Tea -2.00", "VOID TEA 2.00", "VOID 1 x Tea -2.00", "VOID -2.00")
  expect sold(read_one("Tea 2.00|Tea 2.00|Bun 1.00|{void}|Tea 2.00|TOTAL 5.00"))
    == "1 Tea 200; ~1 Tea 200; 1 Bun 100; 1 Tea 200"
}

test "each void cancels another item" {
  void = each("VOID Tea -2.00", "VOID LAST")
  expect sold(read_one("Tea 2.00|Tea 2.00|{void}|{void}|TOTAL 0.00")) == "~1 Tea 200; ~1 Tea 200"
}

test "a void that matches nothing above it cancels nothing, and is reported" {
  body = each(
    "VOID Tea -2.00|Tea 2.00",
    "Tea 2.00|VOID Bun -2.00",
    "Tea 2.00|VOID Tea -2.01",
    "2 x Tea 2.00|VOID 1 x Tea -2.00",
    "Bun 1.00|Tea 2.00|VOID Bun -1.00|VOID Bun -1.00",
  )
  expect problems_of(read_one("{body}|TOTAL 2.00")) == [:unmatched_void]
}

test "a voided item takes its extras and discounts with it" {
  expect sold(
    read_one(
      "Burger 5.00|+ Cheese 0.50|Promo -1.00|Tea 2.00|VOID Burger {each("-5.00", "-4.50")}|TOTAL 2.00"
    )
  ) == "~1 Burger 500 (Cheese 50, Promo -100); 1 Tea 200"
}

test "a void's amount tells two of the same item apart" {
  burgers = "Burger 5.00|Burger 5.00|+ Cheese 0.50|Burger 5.00|+ Egg 0.70"
  expect sold(read_one("{burgers}|VOID Burger -5.00|VOID Burger -5.50|TOTAL 5.70"))
    == "~1 Burger 500; ~1 Burger 500 (Cheese 50); 1 Burger 500 (Egg 70)"
}

test "the lines under a void are about the voided item, and not another" {
  under = each("+ Cheese -0.50|Promo 1.00", "VOID Cheese -0.50|VOID Promo 1.00")
  expect sold(
    read_one(
      "Burger 5.00|+ Cheese 0.50|Promo -1.00|Toast 2.00|+ Cheese 0.50|VOID Burger -5.00|{under}|TOTAL 2.50"
    )
  ) == "~1 Burger 500 (~Cheese 50, ~Promo -100); 1 Toast 200 (Cheese 50)"
  expect problems_of(read_one("Tea 2.00|Bun 1.00|VOID LAST|+ Jam|TOTAL 2.00")) == [:unmatched_extra]
}

test "the extras that are listed below a void tell two of the same item apart" {
  free = "Burger 5.00|+ No onion|Burger 5.00|+ No pickle"
  expect sold(read_one("{free}|VOID Burger -5.00|VOID No onion 0.00|TOTAL 5.00"))
    == "~1 Burger 500 (~No onion 0); 1 Burger 500 (No pickle 0)"
  burgers = "Burger 5.00|+ Cheese 0.50|Burger 5.00{each("", "|+ Egg 0.00")}"
  expect sold(read_one("{burgers}|VOID Burger -5.00|+ Cheese -0.50|TOTAL 5.00"))
    .starts_with("~1 Burger 500 (~Cheese 50); 1 Burger 500")
}

fn any_extras() -> List<(Str, Int)> {
  [("Cheese", 1), ("Egg", 1), ("No onion", 0)].filter(_ => each(false, true))
}

fn print_extras(prefix: Str, extras: [(Str, Int)]) -> Text {
  extras.map(((name, dollars)) => "{prefix} {name} {dollars}.00|").join("")
}

test "a void that lists its item's extras leaves the other item as it was, whatever each has" {
  voided = any_extras()
  if voided.is_empty() { return }
  kept = any_extras()
  var burgers = [kept, voided].map(extras => "Burger 5.00|{print_extras("+", extras)}")
  if each(false, true) { burgers.reverse() }
  listed =
    print_extras(each("+", "VOID"), if each(false, true) { voided } else { voided.reversed() })
  total = 5 + kept.sum(extra => extra.1)

  sale = read_one("{burgers.join("")}VOID Burger -5.00|{listed}TOTAL {total}.00")
  expect sale.status == :good
  [left] = sale.items.filter(item => not item.is_voided) else panic("expected one")
  expect left.extras.map(extra => ("{extra.name}", extra.is_voided))
    == kept.map(extra => ("{extra.0}", false))
}

test "a void whose listed extras aren't those of any item that it matches sends the sale to review" {
  burgers = "Burger 5.00|+ Cheese 0.50|Burger 5.00|+ Egg 0.50"
  sale = read_one("{burgers}|VOID Burger -5.00|+ Ham -0.50|TOTAL 5.50")
  expect sale.problems == [Problem { kind: :unmatched_extra, line: "+ Ham -0.50" }]
}

test "a void below a subtotal can list its item's extras and discounts too" {
  above = "Tea 2.00|Burger 5.00|+ Cheese 0.50|Promo -1.00|Subtotal 6.50|VOID Burger -5.00"
  expect sold(read_one("{above}|+ Cheese -0.50|Promo 1.00|TOTAL 2.00"))
    == "1 Tea 200; ~1 Burger 500 (~Cheese 50, ~Promo -100)"

  // Any other discount there is still on the whole sale.
  expect sold(read_one("{above}|Promo -0.20|TOTAL 1.80"))
    == "1 Tea 200; ~1 Burger 500 (Cheese 50, Promo -100); Promo -20"
}

test "the lines below a subtotal aren't part of a void above it" {
  above = "Toast 2.00|+ Egg 0.50|Bun 1.00|+ Egg 0.50|Promo -0.20|VOID Bun -1.30|Subtotal 2.50"
  expect sold(read_one("{above}|VOID Egg -0.50|Promo -0.20|TOTAL 1.80"))
    == "1 Toast 200 (~Egg 50); ~1 Bun 100 (Egg 50, Promo -20); Promo -20"
}

test "an extra or a discount can be voided by itself" {
  expect sold(
    read_one(
      "Tea 2.00|+ Milk 0.20|Loyalty -0.10|Bun 1.00|VOID Milk -0.20|VOID Loyalty 0.10|TOTAL 3.00"
    )
  ) == "1 Tea 200 (~Milk 20); 1 Bun 100; ~Loyalty -10"
}

test "a void cancels only the latest of the extras or discounts that match it" {
  expect sold(
    read_one("Tea 2.00|+ Shot 0.60|+ Shot 0.60|{each("VOID Shot -0.60", "VOID -0.60")}|TOTAL 2.60")
  ) == "1 Tea 200 (Shot 60, ~Shot 60)"
  expect sold(read_one("Tea 2.00|+ Shot 0.60|Tea 2.00|+ Shot 0.60|VOID Shot -0.60|TOTAL 4.60"))
    == "1 Tea 200 (Shot 60); 1 Tea 200 (~Shot 60)"
  expect sold(read_one("Tea 2.00|Loyalty -0.10|Loyalty -0.10|VOID Loyalty 0.10|TOTAL 1.90"))
    == "1 Tea 200; Loyalty -10; ~Loyalty -10"
}

test "a void with only an amount cancels an extra that came after the item that it matches" {
  expect sold(read_one("Cola 1.00|Burger 5.00|+ Bacon 1.00|VOID -1.00|TOTAL 6.00"))
    == "1 Cola 100; 1 Burger 500 (~Bacon 100)"
  expect sold(read_one("Burger 5.00|+ Bacon 1.00|Cola 1.00|VOID -1.00|TOTAL 6.00"))
    == "1 Burger 500 (Bacon 100); ~1 Cola 100"
}

type Dollars = Int where 1 <= it <= 3

// These keep a receipt under its 2,000 lines.
type Amounts = List<Dollars> where it.size <= 40
data Rung { dollars: Dollars, extras: Amounts }
type Orders = List<Rung> where it.size <= 40

// Each line in the order that it's printed, as its item's index and its own among that one's
// extras.
fn printed_order(orders: [Rung]) -> List<(Int, Int?)> {
  var places = List<(Int, Int?)>()
  for index, order in orders {
    places.push((index, none))
    for at in 0..order.extras.size { places.push((index, at)) }
  }

  places
}

test "voids with only an amount take the latest extra, or an item that came after it" (
  orders: Orders,
  voids: Amounts,
) {
  var text = "", items = List<Item>()
  for order in orders {
    text.add("Meal {order.dollars}.00|")
    for dollars in order.extras { text.add("+ Side {dollars}.00|") }
    extras = order.extras.map(dollars => Charge { name: Name("Side"), cents: dollars * 100 })
    items.push(Item { name: Name("Meal"), cents: order.dollars * 100, extras })
  }

  places = printed_order(orders)
  for dollars in voids {
    // The subtotal keeps each void from being part of the one above it.
    text.add("Subtotal 0.00|VOID -{dollars}.00|")
    cents = dollars * 100
    item = items.find_last_where(each => not each.is_voided and each.net_cents() == cents)
      else items.find_last_where(each => not each.is_voided and each.cents == cents)
    (index, extra) = places.last_where(((index, extra)) => match extra {
      none => index == item
      some(at) => not items[index].is_voided
        and items[index].extras[at] == Charge { name: Name("Side"), cents }
    }) else continue

    match extra {
      none => items[index].is_voided = true
      some(at) => items[index].extras[at].is_voided = true
    }
  }

  expect read_one(text).items == items
}

test "a void with only an amount passes over a later discount" {
  expect sold(read_one("Cola 1.00|Burger 5.00|Promo -1.00|VOID -1.00|TOTAL 4.00"))
    == "~1 Cola 100; 1 Burger 500 (Promo -100)"
  expect sold(read_one("Cola 1.00|Pie 5.00|+ Jam 1.00|Tea 3.00|Promo -1.00|VOID -1.00|TOTAL 8.00"))
    == "1 Cola 100; 1 Pie 500 (~Jam 100); 1 Tea 300 (Promo -100)"
}

test "a void's name, quantity or listed extras choose an item over a later extra" {
  above = "Cola 1.00|+ Ice|Burger 5.00|+ Cola 1.00"
  expect sold(read_one("{above}|VOID -1.00|{each("+ Ice", "VOID Ice 0.00")}|TOTAL 6.00"))
    == "~1 Cola 100 (~Ice 0); 1 Burger 500 (Cola 100)"
  void = each("VOID Cola -1.00", "VOID 1 x -1.00")
  sale = read_one(
    "{above}|{void}|TOTAL 6.00",
    `"void": ["VOID {quantity} x {amount}", "VOID {name} {amount}"]`,
  )
  expect outline(sale) == "~1 Cola 100 (Ice 0); 1 Burger 500 (Cola 100)"
}

test "a void that matches both an extra and a discount of one item cancels the extra" {
  burger = "Burger 5.00|+ Bacon 1.00|Coupon Burger -1.00"
  expect sold(read_one("{burger}|VOID -1.00|TOTAL 4.00"))
    == "1 Burger 500 (~Bacon 100, Coupon Burger -100)"
  expect sold(read_one("{burger}|VOID LAST|VOID -1.00|TOTAL 0.00"))
    == "~1 Burger 500 (~Bacon 100, Coupon Burger -100)"
}

test "a void isn't spent on an extra of an item that was voided further up" {
  above = "Burger 5.00|+ Cheese 0.50|VOID Burger -5.50|Tea 2.00"
  sale = read_one("{above}|VOID Cheese -0.50|TOTAL 2.00")
  expect sale.problems == [Problem { kind: :unmatched_void, line: "VOID Cheese -0.50" }]
  expect sold(read_one("Toast 1.00|+ Cheese 0.50|{above}|VOID Cheese -0.50|TOTAL 3.00"))
    == "1 Toast 100 (~Cheese 50); ~1 Burger 500 (Cheese 50); 1 Tea 200"
}

test "a coupon passes over a voided item" {
  expect sold(read_one("Tea 2.00|Tea 2.00|VOID LAST|Coupon Tea -0.50|TOTAL 1.50"))
    == "1 Tea 200 (Coupon Tea -50); ~1 Tea 200"
}

test "a return keeps its quantity's minus" {
  sale = read_one("2 x Bun 3.00|-1 x Bun -1.50|TOTAL 1.50")
  expect sale.status == :good
  expect sale.items.get(1) == Item { name: Name("Bun"), quantity: -1, cents: -150 }
}

test "a void's quantity can have a minus" {
  expect sold(read_one("2 x Bun 3.00|VOID -2 x Bun -3.00|TOTAL 0.00")) == "~2 Bun 300"
}

test "an item keeps each sign that it's printed with, and a void matches it whatever its own are" (
  thousandths: u32,
  is_quantity_last: Bool,
) {
  size = numbers.Quantity.units(thousandths)
  (quantity, void_quantity) = (each(size, -size), each(size, -size))
  (dollars, void_dollars) = (each(3, -3), each(3, -3))
  (pattern, item, void) = if is_quantity_last {
    (`{name} {quantity} {amount}`, "Bun {quantity}", "Bun {void_quantity}")
  } else {
    (`{quantity} x {name} {amount}`, "{quantity} x Bun", "{void_quantity} x Bun")
  }

  changes = "\"item\": [\"{pattern}\", \"\{name} \{amount}\"], \"void\": [\"VOID {pattern}\"]"
  sale = read_one("{item} {dollars}.00|VOID {void} {void_dollars}.00|TOTAL 0.00", changes)
  expect sale.status == :good
  expect sale.items == [Item { name: Name("Bun"), quantity, cents: dollars * 100, is_voided: true }]
}

test "a weighed item's amount can be rounded either way, and no further" {
  changes =
    wrapping + `, "item": ["{name} {quantity} lb @ {unit_price}/lb {amount}", "{name} {amount}"]`
  cents = each(56..=59)
  sale = read_demo("Cola 2.00|Salad bar|  0.62 lb @ 8.99/lb 5.{cents}|TOTAL 7.{cents}", changes)
  expect outline(sale) == "1 Cola 200; 0.62 Salad bar @899 5{cents}"
  expect problems_of(sale) == if cents is 57 | 58 { [] } else { [:price_mismatch] }
}

const priced =
  `"item": ["{name} {quantity} @ {unit_price} {amount}", "{quantity} x {name} {amount}"],`
    + `"void": ["VOID {name} {quantity} @ {unit_price} {amount}", "VOID {quantity} @ {unit_price}",`
    + `"VOID {name} {amount}"]`

fn any_sign() -> Str { each("", "-") }

test "a price that's a whole cent out is reported, whatever the signs" {
  amount = each("5.99", "6.00", "6.01")
  line = "Tea {any_sign()}3 @ {any_sign()}2.00 {any_sign()}{amount}"
  expect read_one(line, priced).problems.has(Problem { kind: :price_mismatch, line })
    == (amount != "6.00")
}

test "a wrong price is reported on an item and on its void, and both are used as printed" {
  (item, void) = ("Tea 3 @ 2.00 7.00", "VOID Tea 3 @ 2.00 -7.00")
  sale = read_one("{item}|{void}|TOTAL 0.00", priced)
  expect outline(sale) == "~3 Tea @200 700"
  expect sale.problems == [item, void].map(line => Problem { kind: :price_mismatch, line })
}

test "the largest quantity and price can be multiplied" {
  sale = read_one("Tea -9223372036854775.807 @ 999999999.99 1.00|TOTAL 1.00", priced)
  expect problems_of(sale) == [:price_mismatch]
}

test "a void passes over an item with another unit price" {
  sign = any_sign()
  teas = "Tea 2 @ {sign}2.00 4.00|Tea 2 @ 3.00 6.00"
  sale = read_one("{teas}|VOID 2 @ {any_sign()}2.00|TOTAL 6.00", priced)
  expect sold(sale) == "~2 Tea @{sign}200 400; 2 Tea @300 600"
}

test "a void matches an item if only one of them has a unit price" {
  body = each("2 x Tea 4.00|VOID Tea 2 @ 2.00 -4.00", "Tea 2 @ 2.00 4.00|VOID Tea -4.00")
  expect read_one("{body}|TOTAL 0.00", priced).status == :good
}
