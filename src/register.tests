// A model of a register prints generated sales, and the server has to give them back. The model
// knows nothing of how they're read.
import ./basket { Item }
import ./cafe { cut, money, problems_of, read_all }
import ./receipt { Status }

table Product | title: Str             | cents: Int {
  tea         | "Tea"                  | 250
  latte       | "Large oat milk latte" | 420
  mocha       | "Large oat milk mocha" | 420
  water       | "Still water no 2"     | 100
}

type Few = Int where 0 <= it <= 2
data Order { product: Product, more_units: Few, shots: Few, has_promo: Bool }

// A void gives the order's whole price, or else it lists the extras and discounts below the item:
// as they were first printed, or each as a void of its own.
type VoidStyle = whole | listed | each_voided

// A number chooses one of the orders that are still in the sale.
type Key =
  | ring_up(Order)
  | void(u8, VoidStyle)
  | void_one(u8)
  | coupon(u8)
  | subtotal
  | subtotal_with_promo
  | tip(i8)

type Wrapping = after | before
type QuantityPlace = in_line | above | below
type Width = Int where 6 <= it <= 24

// What a card slip prints below the total.
type CardLine = tip(i8) | same_total | total_with_tips

// The numbers choose where on the paper the mark is printed, and where the paper jams.
data Visit {
  keys: List<Key>,
  tax: u8,
  is_cent_out: Bool,
  card_slip: List<CardLine>,
  mark_at: u8?,
  jam_at: u8?,
}

table Mark | line: Str       | status: Status {
  reprint  | "** REPRINT **" | :reprint
  practice | "Training mode" | :practice
  report   | "Z report"      | :other
}

// How a register ends its receipts, and whether it may print a mark above or below one.
table Framing       | layout_changes: Str               | cuts: Bool | marks_above: Bool | marks_below: Bool {
  last_line         | `"end": ["Thank you"]`            | false      | true              | false
  last_line_and_cut | `"end": ["Thank you"]`            | true       | true              | false
  cut               | `"end": []`                       | true       | true              | true
  next_receipt      | `"end": [], "ends_at_next": true` | false      | false             | true
}

// An order as the register holds it. No two of a product have the same net price unless they're
// alike.
data Rung {
  order: Order,
  has_coupon: Bool = false,
  is_voided: Bool = false,
  is_listed: Bool = false,
}

fn Rung.cents(self) -> Int { @order.product.cents * (1 + @order.more_units) }

fn Rung.discounts(self) -> List<Int> {
  var discounts = List<Int>()
  if @order.has_promo { discounts.push(-25) }
  if @has_coupon { discounts.push(-7) }
  discounts
}

fn Rung.net(self) -> Int { @cents() + 60 * @order.shots + @discounts().sum() }

fn Rung.is_sold(self, product: Product) -> Bool { @order.product == product and not @is_voided }

data Sale {
  orders: List<Rung> = [],
  promos: Int = 0,            // These are on the whole sale.
  just_voided: Rung? = none,  // Since the last item or subtotal.
  tips: List<Int> = [],
}

fn Sale.net(self) -> Int {
  @orders.sum(rung => if rung.is_voided { 0 } else { rung.net() }) - 25 * @promos
}

fn Sale.choose(self, choice: u8) -> Rung? {
  kept = @orders.filter(rung => not rung.is_voided)
  if kept.is_empty() { none } else { kept[choice % kept.size] }
}

data Style {
  quantity_place: QuantityPlace,
  wrapping: Wrapping,
  width: Width,
  cuts_words: Bool,
  framing: Framing,
  mark: Mark,
  takes_tips: Bool,
}

// This leaves room for the longest prefix and a letter.
fn Style.column(self) -> Int { @width + 2 }

fn Style.layout_changes(self) -> Text {
  wrap = if @wrapping is :after { `"wrap_after": ["  {name}"]` } else { `"wrap_before": ["{*}"]` }
  column = if @cuts_words { ", \"wrap_column\": {@column()}" } else { "" }
  quantity = match @quantity_place {
    :in_line => ""
    :above => ", {cafe.quantity_before}"
    :below => ", {cafe.quantity_after}"
  }

  tip = if @takes_tips { ", {cafe.tip}" } else { "" }
  `"header_end": ["==="], ` + wrap + column + quantity + tip + ", {@framing.layout_changes}"
}

// Wraps the words of the name, of which the first stays with the prefix.
fn Style.wrap_words(self, prefix: Str, name: Str) -> List<Text> {
  var rows = List<Text>()
  for word in name.words() {
    if rows.is_empty() {
      rows.push(prefix + word)
    } else if rows[rows.size - 1].size + 1 + word.size > @width {
      rows.push("  {word}")
    } else {
      rows[rows.size - 1].add(" {word}")
    }
  }

  rows
}

fn Style.cut_at_column(self, text: Str) -> List<Text> {
  var rows: List<Text> = [""]
  for letter in text.chars {
    if rows[rows.size - 1].size == @column() {
      rows.push(if @wrapping is :after { "  " } else { "" })
    }

    rows[rows.size - 1].push_char(letter)
  }

  rows
}

data Paper { style: Style, lines: List<Text> = [] }

fn Paper.print(edit self, prefix: Str, name: Str, cents: Int) {
  var rows = if @style.cuts_words {
    @style.cut_at_column(prefix + name)
  } else {
    @style.wrap_words(prefix, name)
  }

  priced = if @style.wrapping is :after { 0 } else { rows.size - 1 }
  rows[priced].add("   {money(cents)}")
  @lines.append(rows)
}

// The same, with a line for the quantity if the register prints one.
fn Paper.print_units(edit self, prefix: Str, product: Product, units: Int) {
  line = "  {units} @ {money(product.cents)}"
  if @style.quantity_place is :above { @lines.push(line) }
  @print(prefix, product.title, units * product.cents)
  if @style.quantity_place is :below { @lines.push(line) }
}

fn Paper.ring_up(edit self, edit sale: Sale, order: Order) {
  rung = Rung { order }
  units = 1 + order.more_units
  @print_units(
    if @style.quantity_place is :in_line { "{units} x " } else { "" },
    order.product,
    units,
  )
  for _ in 0..order.shots { @lines.push("+ Shot 0.60") }
  if order.has_promo { @lines.push("Promo 0.25-") }
  sale.orders.push(rung)
  sale.just_voided = none
}

// The register gives a coupon to the latest order of its product that has none.
fn Paper.add_coupon(edit self, edit sale: Sale, product: Product) {
  // The paper couldn't show that this isn't the voided order's coupon. NOTES.md says that it is.
  if sale.just_voided is some(above) and above.order.product == product {
    if above.has_coupon and not above.is_listed { return }
  }

  index = sale.orders.find_last_where(rung => {
    rung.order.product == product and not rung.is_voided and not rung.has_coupon
  }) else return

  sale.orders[index].has_coupon = true
  @print("Coupon ", product.title, -7)
}

// Of the orders that are alike, the register voids the latest.
fn Paper.void(edit self, edit sale: Sale, rung: Rung, style: VoidStyle) {
  index = sale.orders.find_last_where(other => other == rung) else panic("it's in the sale")
  sale.orders[index].is_voided = true
  sale.orders[index].is_listed = style is not :whole
  sale.just_voided = sale.orders[index]

  // An item's own price and extras don't always tell it from another, as README.md's Limits say.
  has_twin = sale.orders.any(other => {
    not other.is_voided
      and other.order.product == rung.order.product
      and other.cents() == rung.cents()
      and (rung.order.shots == 0 or other.order.shots == rung.order.shots)
  })

  title = rung.order.product.title
  @print("VOID ", title, if style is :whole or has_twin { -rung.net() } else { -rung.cents() })
  match style {
    :whole => {}
    :listed => {
      for _ in 0..rung.order.shots { @lines.push("+ Shot -0.60") }
      if rung.order.has_promo { @lines.push("Promo 0.25") }
      if rung.has_coupon { @print("Coupon ", title, 7) }
    }
    :each_voided => {
      for _ in 0..rung.order.shots { @lines.push("VOID Shot -0.60") }
      for cents in rung.discounts() { @lines.push("VOID {money(-cents)}") }
    }
  }
}

// The register takes one unit off the latest order of a product, unless one of them is a single.
// Then the paper would show a void of that whole order.
fn Paper.void_one(edit self, edit sale: Sale, product: Product) {
  if sale.orders.any(rung => rung.is_sold(product) and rung.order.more_units == 0) { return }
  index = sale.orders.find_last_where(rung => rung.is_sold(product)) else panic("it's in the sale")
  sale.orders[index].order.more_units -= 1

  part = Rung {
    order: Order { product, more_units: 0, shots: 0, has_promo: false },
    is_voided: true,
  }

  sale.orders.push(part)
  sale.just_voided = part
  @print_units("VOID ", product, -1)
}

fn Paper.add_tip(edit self, edit sale: Sale, cents: Int) {
  if not @style.takes_tips { return }
  sale.tips.push(cents)
  @lines.push("Tip {money(cents)}")
}

fn Paper.print_card_slip(edit self, edit sale: Sale, card_slip: [CardLine], total: Int) {
  earlier = sale.tips.size
  for line in card_slip {
    match line {
      :tip(cents) => @add_tip(edit sale, cents)
      :same_total => @lines.push("TOTAL {money(total)}")
      :total_with_tips => @lines.push("TOTAL {money(total + sale.tips[earlier..].sum())}")
    }
  }
}

fn Paper.print_visit(edit self, visit: Visit) -> Sale {
  @lines.extend(["CORNER CAFE", "1 High St", "==="])
  var sale = Sale {}
  for key in visit.keys {
    match key {
      :ring_up(order) => @ring_up(edit sale, order)
      :void(choice, style) => if sale.choose(choice) is some(rung) { @void(edit sale, rung, style) }
      :void_one(choice) => if sale.choose(choice) is some(rung) {
        @void_one(edit sale, rung.order.product)
      }
      :coupon(choice) => if sale.choose(choice) is some(rung) {
        @add_coupon(edit sale, rung.order.product)
      }
      :tip(cents) => @add_tip(edit sale, cents)
      :subtotal | :subtotal_with_promo => {
        @lines.push("Subtotal {money(sale.net())}")
        sale.just_voided = none
        if key is :subtotal_with_promo {
          @lines.push("Promo 0.25-")
          sale.promos += 1
        }
      }
    }
  }

  total = sale.net() + visit.tax + if visit.is_cent_out { 1 } else { 0 }
  @lines.extend(["Tax {money(visit.tax)}", "TOTAL {money(total)}"])
  @print_card_slip(edit sale, visit.card_slip, total)
  @lines.extend(["Cash 500.00", "Thank you"])
  sale
}

fn describe_item(item: Item) -> Text {
  charges = (item.extras + item.discounts).map(charge => (Int(charge.cents), charge.is_voided))
  "{item.quantity} {item.name} {item.cents} {item.is_voided} {charges}"
}

fn describe_order(rung: Rung) -> Text {
  amounts = List.filled(rung.order.shots, 60) + rung.discounts()
  charges = amounts.map(cents => (cents, rung.is_listed))
  quantity = 1 + rung.order.more_units
  "{quantity}.000 {rung.order.product.title} {rung.cents()} {rung.is_voided} {charges}"
}

// Returns what reaches the printer for one receipt, whose lines these are.
fn Style.feed(self, visit: Visit, take lines: List<Text>) -> Text {
  if visit.jam_at is some(choice) {
    // If only the next receipt ends one, a jam below the total loses nothing.
    total_at = lines.find_where(line => line.starts_with("TOTAL")) else panic("it has a total")
    most = if @framing is :next_receipt { total_at } else { lines.size - 1 }
    lines.truncate(most - choice % most)
  }

  if visit.mark_at is some(choice) {
    first = if @framing.marks_above { 0 } else { 1 }
    last = if @framing.marks_below or visit.jam_at is not none {
      lines.size
    } else {
      lines.size - 1
    }

    lines.insert(first + choice % (last - first + 1), @mark.line)
  }

  lines.join("|") + if @framing.cuts and visit.jam_at is none { cut } else { "|" }
}

// Whether jams join this visit's paper to a marked one's, so that the mark may be taken for its
// own.
fn is_joined_to_mark(visits: [Visit], index: Int) -> Bool {
  for other, visit in visits {
    between = visits[min(index, other)..max(index, other)]
    if visit.mark_at is not none and between.all(each => each.jam_at is not none) { return true }
  }

  false
}

fn is_tip(line: Str) -> Bool { line.starts_with("Tip ") }

// A quantity line or a tip isn't an item. Of the rest, only the lines with amounts have points, and
// the tax comes after the last item.
fn is_above_first_item(mark: Mark, feed: Str) -> Bool {
  rest = feed.split('|').filter(line => not line.contains("@") and not is_tip(line)).join("|")
  (above, below) = rest.cut_text(mark.line)
  not above.contains(".") and (below else "").cut_text("Tax ").0.contains(".")
}

// Whether the mark is between a quantity line and its item or void.
fn Style.cuts_off_quantity(self, feed: Str) -> Bool {
  (above, some(below)) = feed.cut_text(@mark.line) else return false
  nearest = match @quantity_place {
    :in_line => return false
    :above => above.split('|').list().last_where(line => line.contains("."))
    :below => below.split('|').first_where(line => line.contains("."))
  }

  nearest?.contains("@") == true
}

test "a register's sales come back as they were rung up" (visits: List<Visit>, style: Style) {
  var feeds = List<Text>(), sales = List<Sale>()
  for visit in visits {
    var paper = Paper { style }
    sales.push(paper.print_visit(visit))
    feeds.push(style.feed(visit, paper.lines))
  }

  // The box sends a form feed when the printer goes quiet, as README.md says to.
  var text = feeds.join("")
  if style.framing is :next_receipt and visits.last()?.jam_at is none { text.add(cut) }

  receipts = read_all(text, style.layout_changes())
  expect receipts.size == visits.size
  for i, visit in visits {
    is_jammed = visit.jam_at is not none
    is_unclear = problems_of(receipts[i]).has(:unclear_mark)
    follows_jam = i > 0 and visits[i - 1].jam_at is not none
    is_interrupted = is_jammed and i + 1 < visits.size and style.mark is not :report
    if is_unclear {
      expect is_joined_to_mark(visits, i) and (follows_jam or is_interrupted)
    }

    // A mark between two receipts, or at the end of a jammed one, may be either's.
    is_shared = visit.mark_at is not none
      and ((follows_jam and feeds[i].starts_with(style.mark.line))
        or (is_interrupted and not is_above_first_item(style.mark, feeds[i])))
    if is_shared { expect is_unclear }

    // A jammed receipt takes the next one's banner if that's a report's.
    takes_banner = style.mark is :report
      and is_jammed
      and feeds.get(i + 1)?.starts_with(Mark.report.line) == true
    is_set_apart = takes_banner or (visit.mark_at is not none and not is_shared)
    status: Status = if is_set_apart {
      style.mark.status
    } else if visit.is_cent_out or is_jammed or is_unclear {
      :review
    } else {
      :good
    }

    expect receipts[i].status == status
    expect problems_of(receipts[i]).has(:cut_short) == is_jammed

    // It has the tips that reached its paper, even if it jammed.
    tips = sales[i].tips[..feeds[i].split('|').list().count(line => is_tip(line))]
    expect receipts[i].tip_cents == if tips.is_empty() { none } else { some(tips.sum()) }
    if is_jammed { continue }

    // A marked receipt that has lost a quantity says so, and its items aren't those that were rung
    // up.
    is_cut_off = style.cuts_off_quantity(feeds[i])
    expect problems_of(receipts[i]).has(:unmatched_quantity) == is_cut_off
    if is_cut_off { continue }

    expect receipts[i].problems.size == [visit.is_cent_out, is_unclear].count(is_so => is_so)
    expect receipts[i].items.map(describe_item) == sales[i].orders.map(describe_order)
    expect receipts[i].items.filter_map(item => item.unit_cents.map(cents => Int(cents)))
      == if style.quantity_place is :in_line {
        []
      } else {
        sales[i].orders.map(rung => rung.order.product.cents)
      }

    expect receipts[i].discounts.size == sales[i].promos
    expect receipts[i].computed_cents == sales[i].net() + visit.tax
  }
}

fn cut_shorts(text: Str, changes: Str) -> List<Bool> {
  read_all(text, changes).map(receipt => problems_of(receipt).has(:cut_short))
}

test "whatever noise comes first, a reprint isn't a sale and the next sale is read" (
  noise: List<Text>,
  style: Style,
) {
  sale = "CORNER CAFE|===|Tea 2.00|TOTAL 2.00|Thank you"

  // The zeros print nothing, and finish any command that the noise began.
  settle = "\u{0}".repeat(if noise.any(text => text.has_controls()) { 300 << 10 } else { 0 })
  above = "CORNER CAFE|===|{noise.join("|")}{settle}"
  changes = Style { ..style, framing: :last_line }.layout_changes()

  // If the noise leaves a receipt open, which a last line would end, the mark may be that one's.
  is_open = cut_shorts("{above}|Thank you", changes) != cut_shorts(above, changes)
  [.., reprint, next] =
    read_all("{above}|REPRINT|{sale}|{sale}", changes) else panic("expected two")
  expect reprint.status == if is_open { :review } else { :reprint }
  expect next.status == :good
  if is_open { expect problems_of(reprint) == [:unclear_mark] }
}
