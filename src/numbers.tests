import ./cafe { money, outline, problems_of, read_demo, read_one, sold, wrapping }
import ./receipt { Problem, Receipt }

const dollars = NumberStyle { currency: "$" }
const euros = NumberStyle { decimal: :comma, currency: "€" }

// Returns the amount, if that's all there is in the text.
fn amount(style: NumberStyle, text: Str) -> Int? {
  scanned = try style.scan_amount(text)
  if scanned.size == text.size { scanned.value } else { none }
}

test "amounts are read to the cent" {
  expect amount(dollars, each("1234.05", "1,234.05", "$1,234.05", "001234.05")) == 123_405
  expect amount(euros, each("1234,05", "€1.234,05")) == 123_405
  expect amount(dollars, ".99") == 99
  expect amount(dollars, "999,999,999.99") == max_cents
}

test "each way to print a negative amount is read" {
  expect amount(dollars, each("-1.50", "1.50-", "-$1.50", "$-1.50", "(1.50)", "($1.50)")) == -150
}

test "what isn't plainly an amount isn't read as one" {
  text =
    each("", "12", "1.5", "1.505", "1,50", "1,23.00", "1234,567.00", "(1.50", "-1.50-", "€1.50")
  expect amount(dollars, text) is none
}

test "a space takes the place of the separator if the layout says so, and none is needed" {
  style = NumberStyle { ..euros, space_thousands: true }
  expect amount(style, each("1234567,50", "1 234 567,50", "€1\u{a0}234\u{202f}567,50"))
    == 123_456_750
  expect amount(style, each("1.234,50", "1  234,50", "1 23,50", "1234 567,50", "1 2345,50")) is none
  expect amount(euros, each("1 234,50", "1\u{a0}234,50")) is none
}

test "an amount that's too large isn't read" {
  expect amount(dollars, each("1000000000.00", "99999999999999999999999.00")) is none
}

test "any amount reads back" (cents: Cents) {
  expect amount(dollars, money(cents, separator: ",")) == cents
}

test "a quantity is a count or a weight" {
  expect dollars.scan_quantity("2. Tea") == Scanned { value: 2, size: 1 }
  expect euros.scan_quantity("0,452kg") == Scanned { value: 0.452, size: 5 }
  expect euros.scan_quantity("-0,5 x") == Scanned { value: -0.5, size: 4 }
  expect dollars.scan_quantity("-.5 x") == Scanned { value: -0.5, size: 3 }
  expect dollars.scan_quantity(each("", ".", "-.", ". 5", ",5", ".4521")) is none
  expect dollars.scan_quantity(each("x", "-", "- 1", "--1", "0.4521", "9".repeat(30))) is none
}

// ## Thousands with spaces

const spaced = `"decimal": "comma", "space_thousands": true, "total": ["TOTAL {*} {amount}"]`

test "a layout can say that a space separates thousands" {
  space = each(" ", "\u{a0}", "\u{202f}")
  sale = read_one("Sofa 1{space}234,50|Table no 2  150,00|TOTAL EUR 1{space}384,50", spaced)
  expect sale.status == :good and sale.total_cents == 138_450
  expect outline(sale) == "1 Sofa 123450; 1 Table no 2 15000"
}

test "an amount takes every group that it can, even from the end of a name" {
  sale = read_one("Sofa 1 234,50|Table no 2 150,00|TOTAL EUR 1 384,50", spaced)
  expect sale.status == :review and problems_of(sale) == [:total_mismatch]
  expect outline(sale) == "1 Sofa 123450; 1 Table no 215000"
}

test "a space doesn't separate thousands unless the layout says so" {
  changes = spaced.replace(`"space_thousands": true,`, each("", `"space_thousands": false,`))
  expect outline(read_one("Table no 2 150,00|TOTAL EUR 150,00", changes)) == "1 Table no 2 15000"
}

test "an amount with spaces is read whole or not at all, whatever could take its first groups" {
  cents = each(99_999, 100_000, 12_345_678, 100_000_005, max_cents, max_cents + 1, 10.pow(14))
  (decimal, mark) = each(("comma", ","), ("point", "."))
  (open, close, sign) = each(("", "", 1), ("€", "", 1), ("-€", "", -1), ("(", ")", -1))
  amount = open + money(cents, mark, each(" ", "\u{a0}", "\u{202f}")) + close

  // The last of these only fit the line by taking a group.
  (pattern, start, fits) = each(
    (`{name} {amount}`, "Sofa ", true),
    (`{name}{amount}`, "Sofa", true),
    (`{name} {amount}`, "Sofa A4 ", true),
    (`{name} {amount}`, "Sofa 2027 ", true),
    (`{name} {amount} {*}`, "Sofa 2  ", true),
    (`{name} @ {*} {amount}`, "Sofa @ 2{mark}50 ", true),
    (`{name} {amount}`, "", false),
    (`{name} {quantity} {amount}`, "Sofa ", false),
    (`{name}: {*} {amount}`, "Sofa: ", false),
  )
  changes = "\"decimal\": \"{decimal}\", \"item\": [\"{pattern}\"], "
    + `"space_thousands": true, "currency": "€"`
  read = read_one(start + amount, changes).items.map(item => Int(item.cents))
  expect read == if fits and cents <= max_cents { [sign * cents] } else { [] }
}

// ## Rows of dots

const dotted = `"item": ["{name}{amount}{*}"], "total": ["TOTAL{*}{amount}{*}"],`
  + `"tip": ["Tip{*}{amount}{*}"]`

fn item_cents(sale: Receipt) -> List<Int> { sale.items.map(item => Int(item.cents)) }

test "the last of a row of dots isn't an amount's point, if the amount has its own" {
  sale = read_demo("Steak.......24.50A|Cake........12.00B|TOTAL.......36.50|Tip......12.50", dotted)
  expect item_cents(sale) == [2450, 1200]
  expect sale.status == :good and sale.total_cents == 3650 and sale.tip_cents == 1250
}

test "an amount after a row of dots can have thousands, or only cents" {
  (separator, setting) = each((",", ""), (" ", `, "space_thousands": true`))
  body = "Sofa....12,345.00A|Mint....50A|TOTAL....12,345.50".replace(",", separator)
  sale = read_demo(body, dotted + setting)
  expect item_cents(sale) == [1_234_500, 50]
  expect sale.status == :good and sale.total_cents == 1_234_550
}

// ## Minuses

const starred = `"item": ["{name}{amount}"], "total": ["TOTAL{*}{amount}{*}"]`

test "a refund can be printed with Unicode's minus sign" {
  refund = read_demo("Tea \u{2212}2.00|TOTAL \u{2212}2.00", starred)
  expect sold(refund) == "1 Tea -200" and refund.total_cents == -200
}

test "a total with a minus that isn't part of its amount is used as read, and reported" {
  (item, line) = each(
    ("Tea - 2.00", "TOTAL - 2.00"),
    ("Tea -$2.00", "TOTAL -$2.00"),
    ("Tea 2.00", "TOTAL 2.00 -"),
  )
  sale = read_demo("{item}|{line}", starred)
  expect sale.problems == [Problem { kind: :unread_line, line }]
  expect sale.status == :review and sale.total_cents == 200
}

test "a tip with a minus that isn't part of its amount is used as read, and reported" {
  sale = read_demo("Tea 2.00|TOTAL 2.00|Tip - 0.50", `"tip": ["Tip{*} {amount}"]`)
  expect sale.problems == [Problem { kind: :unread_line, line: "Tip - 0.50" }]
  expect sale.status == :review and sale.tip_cents == 50
}

test "a lone minus is reported on the whole of a wrapped tip or total" {
  tipped = read_demo("Tea 2.00|Tip|- 0.50|TOTAL 2.00", wrapping + `, "tip": ["Tip{*} {amount}"]`)
  expect tipped.status == :review and tipped.tip_cents == 50
  expect tipped.problems == [Problem { kind: :unread_line, line: "Tip - 0.50" }]

  sale = read_demo("Tea 2.00|TOTAL -|2.00", wrapping + `, "total": ["TOTAL{*} {amount}"]`)
  expect sale.problems == [Problem { kind: :unread_line, line: "TOTAL - 2.00" }]
}

test "a minus in front of the layout's currency is part of the amount" {
  refund = read_demo("Tea -$2.00|TOTAL -$2.00", starred + `, "currency": "$"`)
  expect refund.status == :good and refund.total_cents == -200
}

test "a row of dashes, a dash before a word and a pattern's own dash aren't a total's minus" {
  (body, changes) = each(
    ("Tea - 2.00|TOTAL ---- 2.00", `"total": ["TOTAL {*} {amount}"]`),
    ("Tea 2.00|TOTAL - due 2.00", `"total": ["TOTAL {*} {amount}"]`),
    ("Tea - 2.00|TOTAL - 2.00", `"total": ["TOTAL - {amount}"]`),
    ("Tea 2.00|TOTAL due - 2.00", `"total": ["TOTAL{*}- {amount}"]`),
    ("Tea 2.00|TOTAL -- 2.00", `"total": ["TOTAL -{*} {amount}"]`),
    ("Tea 2.00|- TOTAL 2.00", `"total": ["{*}TOTAL {amount}"]`),
  )
  sale = read_demo(body, changes)
  expect sale.status == :good and sale.total_cents == 200
}

// What a register may print beside an amount.
table Filler   | text: Str  | is_minus: Bool | is_word: Bool {
  dash         | "-"        | true           | false
  space        | " "        | false          | false
  minus        | "\u{2212}" | true           | false
  currency     | "kr"       | false          | false
  symbol       | "€"        | false          | false
  letter       | "k"        | false          | true
  other_letter | "計"       | false          | true
  digit        | "1"        | false          | true
}

type Fillers = List<Filler> where it.size <= 8

// The fillers are in order from the amount outward.
fn may_be_sign(side: [Filler]) -> Bool {
  near = side[..side.find_where(filler => filler.is_word) else side.size]
  near.chunks_by(filler => filler.is_minus).any(run => run.size == 1 and run[0].is_minus)
}

test "a total or a tip is reported exactly when what's around its amount may be its sign" (
  left: Fillers,
  right: Fillers,
) {
  // The colons keep the fillers from being part of the amount.
  printed = left.reversed().map(filler => filler.text).join("")
    + ":2.00:"
    + right.map(filler => filler.text).join("")
  (above, line, tip_cents): (Str, Text, Int?) = each(
    ("", "TOTAL{printed}", none),
    ("TOTAL 2.00", "TOTAL{printed}", none),
    ("TOTAL 2.00", "Tip{printed}", some(200)),
  )
  sale = read_demo("Tea 2.00|{above}|{line}", dotted + `, "currency": "kr"`)
  expect sale.total_cents == 200 and sale.tip_cents == tip_cents
  expect sale.problems
    == if may_be_sign(left) or may_be_sign(right) {
      [Problem { kind: :unread_line, line }]
    } else {
      []
    }
}

// ## Weights and fractions

const weighed = `"quantity_after": ["{*}{quantity} kg"]`

test "a weight can start at its point" {
  expect sold(read_demo("Ham 1.49|  .748 kg|TOTAL 1.49", weighed)) == "0.748 Ham 149"
}

test "the end of a fraction, or of a weight with four places, isn't a quantity" {
  weight = each("1/2 kg", ".7485 kg")
  expect sold(read_demo("Ham 1.49|  {weight}|TOTAL 1.49", weighed)) == "1 Ham {weight} 149"
}

test "a point after a word, or in a row of dots, doesn't start a weight" {
  body = "Ham   .748 kg  1.49|Rice....2 kg  3.00|Choc.2 kg  4.00|TOTAL 8.49"
  expect sold(read_demo(body, `"item": ["{name}{quantity} kg {amount}"]`))
    == "0.748 Ham 149; 2 Rice.... 300; 2 Choc. 400"
}

test "an amount can start after a digit and a slash, though a quantity can't" {
  expect sold(read_demo("Buns 2/3.00|TOTAL 3.00", `"item": ["{name}{amount}"]`)) == "1 Buns 2/ 300"
  changes = `"item": ["{name}{quantity} kg {amount}", "{name} {amount}"]`
  expect sold(read_demo("Buns 2/3 kg 3.00|TOTAL 3.00", changes)) == "1 Buns 2/3 kg 300"
}
