// A model of a register prints generated sales, and the server has to give them back. The model
// knows nothing of how they're read.
import ./basket { Item }
import ./cafe { read_all }
import ./receipt { Status }

table Product | title: Str             | cents: Int {
  tea         | "Tea"                  | 250
  latte       | "Large oat milk latte" | 420
  mocha       | "Large oat milk mocha" | 420
  water       | "Still water no 2"     | 100
}

type Few = Int where 0 <= it <= 2
data Order { product: Product, more_units: Few, shots: Few, has_promo: Bool }
type Key = ring_up(Order) | void(u8) | subtotal
type Wrapping = after | before
type Width = Int where 6 <= it <= 24
data Visit { keys: List<Key>, is_reprint: Bool, tax: u8, is_cent_out: Bool }

fn Order.cents(self) -> Int { @product.cents * (1 + @more_units) }

fn Order.net(self) -> Int {
  @cents() + 60 * @shots - if @has_promo { 25 } else { 0 }
}

data Paper { wrapping: Wrapping, width: Width, lines: List<Text> = [] }

fn money(cents: Int) -> Text { "{cents / 100}.{(cents % 100).zero_pad(2)}" }

// Wraps the words of the name, of which the first stays with the prefix.
fn Paper.print(edit self, prefix: Str, name: Str, amount: Str) {
  var rows = List<Text>()
  for word in name.words() {
    if rows.is_empty() {
      rows.push(prefix + word)
    } else if rows[rows.size - 1].size + 1 + word.size > @width {
      rows.push("  {word}")
    } else {
      rows[rows.size - 1].add(" {word}")
    }
  }

  priced = if @wrapping is :after { 0 } else { rows.size - 1 }
  rows[priced].add("   {amount}")
  @lines.append(rows)
}

// Returns the orders that the customer was charged for.
fn Paper.print_visit(edit self, visit: Visit) -> List<Order> {
  if visit.is_reprint { @lines.push("** REPRINT **") }
  @lines.extend(["CORNER CAFE", "1 High St", "==="])
  var kept = List<Order>()
  for key in visit.keys {
    match key {
      :ring_up(order) => {
        @print("{1 + order.more_units} x ", order.product.title, money(order.cents()))
        for _ in 0..order.shots { @lines.push("+ Shot 0.60") }
        if order.has_promo { @lines.push("Promo 0.25-") }
        kept.push(order)
      }
      :void(choice) => if not kept.is_empty() {
        order = kept.remove(choice % kept.size)
        @print("VOID ", order.product.title, "-{money(order.net())}")
      }
      :subtotal => @lines.push("Subtotal {money(kept.sum(order => order.net()))}")
    }
  }

  total = kept.sum(order => order.net()) + visit.tax + if visit.is_cent_out { 1 } else { 0 }
  @lines.extend(["Tax {money(visit.tax)}", "TOTAL {money(total)}", "Cash 500.00", "Thank you"])
  kept
}

table layout_changes(wrapping: Wrapping) -> Str {
  :after  => `"header_end": ["==="], "wrap_after": ["  {name}"]`
  :before => `"header_end": ["==="], "wrap_before": ["{*}"]`
}

fn describe_item(item: Item) -> Text {
  "{item.quantity} {item.name} {item.cents} {item.extras.size} {not item.discounts.is_empty()}"
}

fn describe_order(order: Order) -> Text {
  "{1 + order.more_units}.000 {order.product.title} {order.cents()} {order.shots} {order.has_promo}"
}

test "a register's sales come back as they were rung up" (
  visits: List<Visit>,
  wrapping: Wrapping,
  width: Width,
) {
  var paper = Paper { wrapping, width }
  charged = visits.map(visit => paper.print_visit(visit))
  receipts = read_all(paper.lines.join("|"), layout_changes(wrapping))
  expect receipts.size == visits.size
  for i, visit in visits {
    status: Status = if visit.is_reprint {
      :reprint
    } else if visit.is_cent_out {
      :review
    } else {
      :good
    }

    expect receipts[i].status == status

    // Of two orders that are alike, the paper doesn't say which was voided.
    read = receipts[i].items.filter(item => not item.is_voided).map(describe_item)
    rung_up = charged[i].map(describe_order)
    expect read.sorted() == rung_up.sorted()
  }
}

test "whatever noise comes first, a reprint isn't a sale and the next sale is read" (
  noise: List<Text>,
  wrapping: Wrapping,
) {
  sale = "CORNER CAFE|===|Tea 2.00|TOTAL 2.00|Thank you"

  // The zeros print nothing, and finish any command that the noise began.
  settle = "\u{0}".repeat(if noise.any(text => text.has_controls()) { 300 << 10 } else { 0 })
  text = "CORNER CAFE|===|{noise.join("|")}{settle}|REPRINT|{sale}|{sale}"
  receipts = read_all(text, layout_changes(wrapping))
  expect receipts.last_items(2).map(receipt => receipt.status) == [:reprint, :good]
}
