import ./basket { Charge, Item }
import ./cafe {
  any_sign, counted_voids, outline, priced, problems_of, quantity_after, read_demo, read_one, sold,
}
import ./names { Name }
import ./receipt { Problem }

// ## Whole items, extras and discounts

test "a void cancels only the latest of the items that match it" {
  void = each("VOID Tea -2.00", "VOID TEA 2.00", "VOID 1 x Tea -2.00", "VOID -2.00")
  expect sold(read_one("Tea 2.00|Tea 2.00|Bun 1.00|{void}|Tea 2.00|TOTAL 5.00"))
    == "1 Tea 200; ~1 Tea 200; 1 Bun 100; 1 Tea 200"
}

test "each void cancels another item" {
  void = each("VOID Tea -2.00", "VOID LAST")
  expect sold(read_one("Tea 2.00|Tea 2.00|{void}|{void}|TOTAL 0.00")) == "~1 Tea 200; ~1 Tea 200"
}

test "a void that matches nothing above it cancels nothing, and is reported" {
  body = each(
    "VOID Tea -2.00|Tea 2.00",
    "Tea 2.00|VOID Bun -2.00",
    "Tea 2.00|VOID Tea -2.01",
    "2 x Tea 2.00|VOID 1 x Tea -2.00",
    "Bun 1.00|Tea 2.00|VOID Bun -1.00|VOID Bun -1.00",
  )
  expect problems_of(read_one("{body}|TOTAL 2.00")) == [:unmatched_void]
}

test "a voided item takes its extras and discounts with it" {
  expect sold(
    read_one(
      "Burger 5.00|+ Cheese 0.50|Promo -1.00|Tea 2.00|VOID Burger {each("-5.00", "-4.50")}|TOTAL 2.00"
    )
  ) == "~1 Burger 500 (Cheese 50, Promo -100); 1 Tea 200"
}

test "a void's amount tells two of the same item apart" {
  burgers = "Burger 5.00|Burger 5.00|+ Cheese 0.50|Burger 5.00|+ Egg 0.70"
  expect sold(read_one("{burgers}|VOID Burger -5.00|VOID Burger -5.50|TOTAL 5.70"))
    == "~1 Burger 500; ~1 Burger 500 (Cheese 50); 1 Burger 500 (Egg 70)"
}

test "the lines under a void are about the voided item, and not another" {
  under = each("+ Cheese -0.50|Promo 1.00", "VOID Cheese -0.50|VOID Promo 1.00")
  expect sold(
    read_one(
      "Burger 5.00|+ Cheese 0.50|Promo -1.00|Toast 2.00|+ Cheese 0.50|VOID Burger -5.00|{under}|TOTAL 2.50"
    )
  ) == "~1 Burger 500 (~Cheese 50, ~Promo -100); 1 Toast 200 (Cheese 50)"
  expect problems_of(read_one("Tea 2.00|Bun 1.00|VOID LAST|+ Jam|TOTAL 2.00")) == [:unmatched_extra]
}

test "the extras that are listed below a void tell two of the same item apart" {
  free = "Burger 5.00|+ No onion|Burger 5.00|+ No pickle"
  expect sold(read_one("{free}|VOID Burger -5.00|VOID No onion 0.00|TOTAL 5.00"))
    == "~1 Burger 500 (~No onion 0); 1 Burger 500 (No pickle 0)"
  burgers = "Burger 5.00|+ Cheese 0.50|Burger 5.00{each("", "|+ Egg 0.00")}"
  expect sold(read_one("{burgers}|VOID Burger -5.00|+ Cheese -0.50|TOTAL 5.00"))
    .starts_with("~1 Burger 500 (~Cheese 50); 1 Burger 500")
}

fn any_extras() -> List<(Str, Int)> {
  [("Cheese", 1), ("Egg", 1), ("No onion", 0)].filter(_ => each(false, true))
}

fn print_extras(prefix: Str, extras: [(Str, Int)]) -> Text {
  extras.map(((name, dollars)) => "{prefix} {name} {dollars}.00|").join("")
}

test "a void that lists its item's extras leaves the other item as it was, whatever each has" {
  voided = any_extras()
  if voided.is_empty() { return }
  kept = any_extras()
  var burgers = [kept, voided].map(extras => "Burger 5.00|{print_extras("+", extras)}")
  if each(false, true) { burgers.reverse() }
  listed =
    print_extras(each("+", "VOID"), if each(false, true) { voided } else { voided.reversed() })
  total = 5 + kept.sum(extra => extra.1)

  sale = read_one("{burgers.join("")}VOID Burger -5.00|{listed}TOTAL {total}.00")
  expect sale.status == :good
  [left] = sale.items.filter(item => not item.is_voided) else panic("expected one")
  expect left.extras.map(extra => ("{extra.name}", extra.is_voided))
    == kept.map(extra => ("{extra.0}", false))
}

test "a void whose listed extras aren't those of any item that it matches sends the sale to review" {
  burgers = "Burger 5.00|+ Cheese 0.50|Burger 5.00|+ Egg 0.50"
  sale = read_one("{burgers}|VOID Burger -5.00|+ Ham -0.50|TOTAL 5.50")
  expect sale.problems == [Problem { kind: :unmatched_extra, line: "+ Ham -0.50" }]
}

test "a void below a subtotal can list its item's extras and discounts too" {
  above = "Tea 2.00|Burger 5.00|+ Cheese 0.50|Promo -1.00|Subtotal 6.50|VOID Burger -5.00"
  expect sold(read_one("{above}|+ Cheese -0.50|Promo 1.00|TOTAL 2.00"))
    == "1 Tea 200; ~1 Burger 500 (~Cheese 50, ~Promo -100)"

  // Any other discount there is still on the whole sale.
  expect sold(read_one("{above}|Promo -0.20|TOTAL 1.80"))
    == "1 Tea 200; ~1 Burger 500 (Cheese 50, Promo -100); Promo -20"
}

test "the lines below a subtotal aren't part of a void above it" {
  above = "Toast 2.00|+ Egg 0.50|Bun 1.00|+ Egg 0.50|Promo -0.20|VOID Bun -1.30|Subtotal 2.50"
  expect sold(read_one("{above}|VOID Egg -0.50|Promo -0.20|TOTAL 1.80"))
    == "1 Toast 200 (~Egg 50); ~1 Bun 100 (Egg 50, Promo -20); Promo -20"
}

test "an extra or a discount can be voided by itself" {
  expect sold(
    read_one(
      "Tea 2.00|+ Milk 0.20|Loyalty -0.10|Bun 1.00|VOID Milk -0.20|VOID Loyalty 0.10|TOTAL 3.00"
    )
  ) == "1 Tea 200 (~Milk 20); 1 Bun 100; ~Loyalty -10"
}

test "a void cancels only the latest of the extras or discounts that match it" {
  expect sold(
    read_one("Tea 2.00|+ Shot 0.60|+ Shot 0.60|{each("VOID Shot -0.60", "VOID -0.60")}|TOTAL 2.60")
  ) == "1 Tea 200 (Shot 60, ~Shot 60)"
  expect sold(read_one("Tea 2.00|+ Shot 0.60|Tea 2.00|+ Shot 0.60|VOID Shot -0.60|TOTAL 4.60"))
    == "1 Tea 200 (Shot 60); 1 Tea 200 (~Shot 60)"
  expect sold(read_one("Tea 2.00|Loyalty -0.10|Loyalty -0.10|VOID Loyalty 0.10|TOTAL 1.90"))
    == "1 Tea 200; Loyalty -10; ~Loyalty -10"
}

test "a void with only an amount cancels an extra that came after the item that it matches" {
  expect sold(read_one("Cola 1.00|Burger 5.00|+ Bacon 1.00|VOID -1.00|TOTAL 6.00"))
    == "1 Cola 100; 1 Burger 500 (~Bacon 100)"
  expect sold(read_one("Burger 5.00|+ Bacon 1.00|Cola 1.00|VOID -1.00|TOTAL 6.00"))
    == "1 Burger 500 (Bacon 100); ~1 Cola 100"
}

type Dollars = Int where 1 <= it <= 3

// These keep a receipt under its 2,000 lines.
type Amounts = List<Dollars> where it.size <= 40
data Rung { dollars: Dollars, extras: Amounts }
type Orders = List<Rung> where it.size <= 40

// Each line in the order that it's printed, as its item's index and its own among that one's
// extras.
fn printed_order(orders: [Rung]) -> List<(Int, Int?)> {
  var places = List<(Int, Int?)>()
  for index, order in orders {
    places.push((index, none))
    for at in 0..order.extras.size { places.push((index, at)) }
  }

  places
}

test "voids with only an amount take the latest extra, or an item that came after it" (
  orders: Orders,
  voids: Amounts,
) {
  var text = "", items = List<Item>()
  for order in orders {
    text.add("Meal {order.dollars}.00|")
    for dollars in order.extras { text.add("+ Side {dollars}.00|") }
    extras = order.extras.map(dollars => Charge { name: Name("Side"), cents: dollars * 100 })
    items.push(Item { name: Name("Meal"), cents: order.dollars * 100, extras })
  }

  places = printed_order(orders)
  for dollars in voids {
    // The subtotal keeps each void from being part of the one above it.
    text.add("Subtotal 0.00|VOID -{dollars}.00|")
    cents = dollars * 100
    item = items.find_last_where(each => not each.is_voided and each.net_cents() == cents)
      else items.find_last_where(each => not each.is_voided and each.cents == cents)
    (index, extra) = places.last_where(((index, extra)) => match extra {
      none => index == item
      some(at) => not items[index].is_voided
        and items[index].extras[at] == Charge { name: Name("Side"), cents }
    }) else continue

    match extra {
      none => items[index].is_voided = true
      some(at) => items[index].extras[at].is_voided = true
    }
  }

  expect read_one(text).items == items
}

test "a void with only an amount passes over a later discount" {
  expect sold(read_one("Cola 1.00|Burger 5.00|Promo -1.00|VOID -1.00|TOTAL 4.00"))
    == "~1 Cola 100; 1 Burger 500 (Promo -100)"
  expect sold(read_one("Cola 1.00|Pie 5.00|+ Jam 1.00|Tea 3.00|Promo -1.00|VOID -1.00|TOTAL 8.00"))
    == "1 Cola 100; 1 Pie 500 (~Jam 100); 1 Tea 300 (Promo -100)"
}

test "a void's name, quantity or listed extras choose an item over a later extra" {
  above = "Cola 1.00|+ Ice|Burger 5.00|+ Cola 1.00"
  expect sold(read_one("{above}|VOID -1.00|{each("+ Ice", "VOID Ice 0.00")}|TOTAL 6.00"))
    == "~1 Cola 100 (~Ice 0); 1 Burger 500 (Cola 100)"
  void = each("VOID Cola -1.00", "VOID 1 x -1.00")
  sale = read_one(
    "{above}|{void}|TOTAL 6.00",
    `"void": ["VOID {quantity} x {amount}", "VOID {name} {amount}"]`,
  )
  expect outline(sale) == "~1 Cola 100 (Ice 0); 1 Burger 500 (Cola 100)"
}

test "a void that matches both an extra and a discount of one item cancels the extra" {
  burger = "Burger 5.00|+ Bacon 1.00|Coupon Burger -1.00"
  expect sold(read_one("{burger}|VOID -1.00|TOTAL 4.00"))
    == "1 Burger 500 (~Bacon 100, Coupon Burger -100)"
  expect sold(read_one("{burger}|VOID LAST|VOID -1.00|TOTAL 0.00"))
    == "~1 Burger 500 (~Bacon 100, Coupon Burger -100)"
}

test "a void isn't spent on an extra of an item that was voided further up" {
  above = "Burger 5.00|+ Cheese 0.50|VOID Burger -5.50|Tea 2.00"
  sale = read_one("{above}|VOID Cheese -0.50|TOTAL 2.00")
  expect sale.problems == [Problem { kind: :unmatched_void, line: "VOID Cheese -0.50" }]
  expect sold(read_one("Toast 1.00|+ Cheese 0.50|{above}|VOID Cheese -0.50|TOTAL 3.00"))
    == "1 Toast 100 (~Cheese 50); ~1 Burger 500 (Cheese 50); 1 Tea 200"
}

test "a void's quantity can have a minus" {
  expect sold(read_one("2 x Bun 3.00|VOID -2 x Bun -3.00|TOTAL 0.00")) == "~2 Bun 300"
}

test "a void passes over an item with another unit price" {
  sign = any_sign()
  teas = "Tea 2 @ {sign}2.00 4.00|Tea 2 @ 3.00 6.00"
  sale = read_one("{teas}|VOID 2 @ {any_sign()}2.00|TOTAL 6.00", priced)
  expect sold(sale) == "~2 Tea @{sign}200 400; 2 Tea @300 600"
}

test "a void matches an item if only one of them has a unit price" {
  body = each("2 x Tea 4.00|VOID Tea 2 @ 2.00 -4.00", "Tea 2 @ 2.00 4.00|VOID Tea -4.00")
  expect read_one("{body}|TOTAL 0.00", priced).status == :good
}

// ## Part of a line

test "a void can cancel one of several, which is listed where the void was printed" {
  expect sold(read_demo("3 x Coffee 6.00|Bun 1.50|VOID coffee -2.00|TOTAL 5.50"))
    == "2 Coffee 400; 1 Bun 150; ~1 Coffee 200"
  expect sold(read_demo("2 x Tea 2.00|VOID 1 x Tea -1.00|Bun 1.50|TOTAL 2.50", counted_voids))
    == "1 Tea 100; ~1 Tea 100; 1 Bun 150"
}

test "a part has the void's quantity and the item's unit price, whatever the void's signs" {
  void = "VOID Coffee {each("-4.00", "4.00")}|{each("-2", "2")} @ {each("2.00", "-2.00")}"
  expect sold(read_demo("Coffee 6.00|3 @ 2.00|{void}|TOTAL 2.00", quantity_after))
    == "1 Coffee @200 200; ~2 Coffee @200 400"
  expect sold(read_demo("3 x Coffee 6.00|{void}|TOTAL 2.00", quantity_after))
    == "1 Coffee 200; ~2 Coffee 400"
}

test "each void sees only what's left of a line" {
  voids = "3 x Donut 2.00|VOID Donut -0.67|VOID Donut -0.67|VOID Donut -0.66"
  donuts = "~1 Donut 66; ~1 Donut 67; ~1 Donut 67"
  expect sold(read_demo("{voids}|TOTAL 0.00")) == donuts

  sale = read_demo("{voids}|VOID Donut -0.67|TOTAL 0.00")
  expect outline(sale) == donuts and problems_of(sale) == [:unmatched_void]
}

test "a whole item, an extra or a discount is voided before a part" {
  expect sold(read_demo("Coffee 2.00|3 x Coffee 6.00|VOID Coffee -2.00|TOTAL 6.00"))
    == "~1 Coffee 200; 3 Coffee 600"
  expect sold(read_one("Toast 2.00|+ Egg 1.00|2 x Egg 2.00|VOID Egg -1.00|TOTAL 4.00"))
    == "1 Toast 200 (~Egg 100); 2 Egg 200"
  expect sold(read_one("Loyalty -1.00|2 x Loyalty 2.00|VOID Loyalty 1.00|TOTAL 2.00"))
    == "2 Loyalty 200; ~Loyalty -100"
}

test "a part can't span two lines, or be a cent from its share" {
  (body, items) = each(
    ("2 x Tea 4.00|2 x Tea 4.00|VOID 3 x Tea -6.00|TOTAL 2.00", "2 Tea 400; 2 Tea 400"),
    ("3 x Tea 6.00|VOID Tea -2.01|TOTAL 3.99", "3 Tea 600"),
    ("3 x Tea 6.00|VOID Tea -1.99|TOTAL 4.01", "3 Tea 600"),
  )
  sale = read_demo(body, counted_voids)
  expect outline(sale) == items and problems_of(sale) == [:unmatched_void, :total_mismatch]
}

test "a part needs a name, an amount and a size, and a line that's in the sale and isn't a return" {
  body = each(
    "3 x Tea 6.00|VOID -2.00|TOTAL 6.00",
    "3 x Tea 6.00|VOID 1 x Tea|TOTAL 6.00",
    "3 x Tea 6.00|VOID 0 x Tea 0.00|TOTAL 6.00",
    "3 x Tea 6.00|VOID Bun -2.00|TOTAL 6.00",
    "3 x Tea 6.00|VOID Tea -6.00|VOID Tea -2.00|TOTAL 0.00",
    "-3 x Tea 6.00|VOID Tea -2.00|TOTAL 6.00",
    "3 x Tea -6.00|VOID Tea -2.00|TOTAL -6.00",
    "-3 x Tea -6.00|VOID Tea -2.00|TOTAL -6.00",
  )
  voids = `"void": ["VOID {amount}", "VOID {quantity} x {name} {amount}", "VOID {name} {amount}",`
    + `"VOID {quantity} x {name}"]`
  expect problems_of(read_one(body, voids)) == [:unmatched_void]
}

test "a part comes off the latest line that can lose it" {
  teas = "2 x Tea 4.00|3 x Tea 6.00|3 x Tea 9.00"
  expect sold(read_one("{teas}|VOID Tea -2.00|TOTAL 17.00"))
    == "2 Tea 400; 2 Tea 400; 3 Tea 900; ~1 Tea 200"

  // Both shares round to the void's amount, so only its unit price tells them apart.
  nuts = "Nuts 1.00|0.5 @ 2.00|Nuts 1.01|0.5 @ 2.02"
  expect sold(read_one("{nuts}|VOID Nuts -0.20|0.1 @ 2.00|TOTAL 1.81", quantity_after))
    == "0.4 Nuts @200 80; 0.5 Nuts @202 101; ~0.1 Nuts @200 20"
}

fn burgers(coupon: Str) -> Text {
  "2 x Burger 8.00|+ No onion|Coupon Burger {coupon}|Fries 2.00|VOID Burger -4.00"
}

test "a line that loses a part keeps its extras and discounts, and has to be worth them" {
  expect problems_of(read_demo("{burgers("-5.00")}|TOTAL 1.00"))
    == [:unmatched_void, :total_mismatch]
  expect sold(read_demo("{burgers("-1.00")}|TOTAL 5.00"))
    == "1 Burger 400 (No onion 0, Coupon Burger -100); 1 Fries 200; ~1 Burger 400"

  pies = "3 x Pie 6.00|+ Jam 0.50"
  expect read_one("{pies}|Promo -4.50|VOID 1 x Pie -2.00|TOTAL 0.00").status == :good
  expect problems_of(read_one("{pies}|Promo -4.51|VOID 1 x Pie -2.00|TOTAL 1.99"))
    == [:unmatched_void]
}

test "a line with no discount can lose a part, whatever its extras take off" {
  expect sold(read_one("2 x Tea 2.00|+ Own cup -1.50|VOID Tea -1.00|TOTAL -0.50"))
    == "1 Tea 100 (Own cup -150); ~1 Tea 100"
}

test "an extra or an unnamed discount below a voided part goes to no item" {
  sale = read_demo("{burgers("-1.00")}|+ No onion|TOTAL 5.00")
  expect problems_of(sale) == [:unmatched_extra]
  expect outline(sale)
    == "1 Burger 400 (No onion 0, Coupon Burger -100); 1 Fries 200; ~1 Burger 400"
  expect problems_of(read_one("3 x Tea 6.00|Promo -0.10|VOID Tea -2.00|Promo -0.10|TOTAL 3.90"))
    == [:unmatched_discount]
}

test "a coupon or a void below a voided part goes to what's left" {
  teas = "3 x Tea 6.00|+ Milk 0.20|VOID Tea -2.00"
  expect sold(read_one("{teas}|VOID Milk -0.20|Coupon Tea -4.00|TOTAL 0.00"))
    == "2 Tea 400 (~Milk 20, Coupon Tea -400); ~1 Tea 200"
  expect problems_of(read_one("{teas}|Coupon Tea -4.21|TOTAL 4.20")) == [:unmatched_discount]
  expect sold(read_one("{teas}|VOID LAST|TOTAL 0.00")) == "~2 Tea 400 (Milk 20); ~1 Tea 200"
}
