// A cafe's layout and receipts, which the other tests share.
import json
import ./basket { Charge, Item }
import ./layout { Layout }
import ./printer { Output, Printer }
import ./receipt { ProblemKind, Receipt, Status }
import ./splitter { Splitter }

const cafe_members = `
  "begin": ["CORNER CAFE"],
  "end": ["Thank you"],
  "header": ["Receipt {number} {time}"],
  "reprint": ["{*}REPRINT{*}"],
  "practice": ["Training mode"],
  "other": ["Z report"],
  "ignore": ["---{*}"],
  "item": ["{quantity} x {name} {amount}", "{name} {amount}"],
  "extra": ["+ {name} {amount}", "+ {name}"],
  "discount": ["Promo{*} {amount}", "Coupon {item} {amount}"],
  "sale_discount": ["Loyalty {amount}"],
  "void": ["VOID LAST", "VOID {amount}", "VOID {quantity} x {name} {amount}", "VOID {name} {amount}"],
  "subtotal": ["Subtotal {amount}"],
  "tax": ["Tax{*} {amount}"],
  "total": ["TOTAL {amount}"]
  `

// The cafe's layout as one line, with the members in `changes` added or replaced.
pub fn layout_json(changes: Str = "") -> Text { with_changes("\{{cafe_members}}", changes) }

const demo_layout: [u8] = embed "../demo/layout.json"

// The same for the demo's layout, which has fewer roles.
pub fn demo_json(changes: Str = "") -> Text { with_changes(demo_layout, changes) }

fn with_changes(layout: [u8], changes: Str) -> Text {
  var tree = json.parse(layout).tree()
  changed = json.parse("\{{changes}}")
  for member in changed.root().entries() {
    if not tree.put(member.name, member.value.tree()) { panic("a layout is an object") }
  }

  json.encode(tree)
}

// A good sale, from its first line to its last.
pub const tea = "CORNER CAFE|Tea 2.00|TOTAL 2.00|Thank you"

// A receipt's first line, and then its number and time.
pub const heading = "CORNER CAFE|Receipt 7 12:01"

// A form feed cuts the paper.
pub const cut = "\u{c}"

// An amount as a register prints it, with this separator between its thousands.
pub fn money(cents: Int, mark: Str = ".", separator: Str = "") -> Text {
  sign = if cents < 0 { "-" } else { "" }
  whole = (cents.abs() / 100).with_commas().replace(",", separator)
  "{sign}{whole}{mark}{(cents.abs() % 100).zero_pad(2)}"
}

pub fn print_all(bytes: [u8]) -> List<Output> {
  var printer = Printer.new()
  printer.print(bytes) + printer.stop()
}

// Reads text to its end, with the cafe's layout. A bar separates its lines.
pub fn read_all(text: Str, changes: Str = "") -> List<Receipt> {
  read_text(text, layout_json(changes))
}

// The same, with any layout.
pub fn read_text(text: Str, layout: Str) -> List<Receipt> {
  read_chunks([text.replace("|", "\n").into_bytes()], layout)
}

// Reads bytes to their end, as they arrive in these chunks.
pub fn read_chunks(chunks: [List<u8>], layout: Str) -> List<Receipt> {
  var splitter = Splitter.new(Layout.read(layout)), receipts = List<Receipt>()
  var printer = Printer.new(), outputs = List<Output>()
  for chunk in chunks { outputs.append(printer.print(chunk)) }
  for output in outputs + printer.stop() {
    if splitter.read(output) is some(receipt) { receipts.push(receipt) }
  }

  if splitter.stop() is some(receipt) { receipts.push(receipt) }
  receipts
}

// Reads one receipt with these lines between its first and its last.
pub fn read_one(body: Str, changes: Str = "") -> Receipt {
  [receipt] = read_all("CORNER CAFE|{body}|Thank you", changes) else panic("expected one receipt")
  receipt
}

// The same with the demo's layout, and a line for the receipt's number.
pub fn read_demo(body: Str, changes: Str = "") -> Receipt {
  [receipt] =
    read_text("{heading}|{body}|Thank you", demo_json(changes)) else panic("expected one receipt")
  receipt
}

// Changes to either layout.
pub const wrapping = `"header_end": ["Receipt {*}"], "wrap_before": ["{*}"]`
pub const counted_voids = `"void": ["VOID {quantity} x {name} {amount}", "VOID {name} {amount}"]`
pub const quantity_after = `"quantity_after": ["{quantity} @ {unit_price}"]`
pub const quantity_before = `"quantity_before": ["{quantity} @ {unit_price}"]`
pub const tip = `"tip": ["Tip {amount}"]`

pub const priced =
  `"item": ["{name} {quantity} @ {unit_price} {amount}", "{quantity} x {name} {amount}"],`
    + `"void": ["VOID {name} {quantity} @ {unit_price} {amount}", "VOID {quantity} @ {unit_price}",`
    + `"VOID {name} {amount}"]`

pub fn any_sign() -> Str { each("", "-") }

pub fn statuses(text: Str, changes: Str = "") -> List<Status> {
  read_all(text, changes).map(status_of)
}

pub fn status_of(receipt: Receipt) -> Status { receipt.status }

pub fn problems_of(receipt: Receipt) -> List<ProblemKind> {
  receipt.problems.map(problem => problem.kind)
}

// A receipt's items and then its own discounts, as in "2 Tea @200 400 (Milk 20); Loyalty -10". An
// item has its quantity, its name, any unit price and its amount. A tilde marks what was voided.
pub fn outline(receipt: Receipt) -> Text {
  (receipt.items.map(outline_item) + receipt.discounts.map(outline_charge)).join("; ")
}

// The outline of a sale that has to be good.
pub fn sold(sale: Receipt) -> Text {
  if sale.status is :good { outline(sale) } else { "not good: {problems_of(sale)}" }
}

fn outline_item(item: Item) -> Text {
  price = if item.unit_cents is some(cents) { " @{cents}" } else { "" }
  quantity = item.quantity.text().without_trailing_zeros()
  "{strike(item.is_voided)}{quantity} {item.name}{price} {item.cents}{outline_charges(item)}"
}

fn outline_charges(item: Item) -> Text {
  charges = (item.extras + item.discounts).map(outline_charge)
  if charges.is_empty() { "" } else { " ({charges.join(", ")})" }
}

fn outline_charge(charge: Charge) -> Text {
  "{strike(charge.is_voided)}{charge.name} {charge.cents}"
}

fn strike(is_voided: Bool) -> Str {
  if is_voided { "~" } else { "" }
}
