import ./cafe { outline, problems_of, read_one }
import ./receipt { Problem }

const after = `"wrap_after": ["  {name}"]`
const before = `"header_end": ["==="], "wrap_before": ["{*}"]`

// The outline of a sale that has to be good.
fn good(body: Str, changes: Str) -> Text {
  sale = read_one("1 High St|===|{body}", changes)
  if sale.status is :good { outline(sale) } else { "not good: {problems_of(sale)}" }
}

test "a name can carry on below its price" {
  expect good("Large oat 4.00|  milk|  latte|+ Extra 0.50|  shot|Bun 1.00|TOTAL 5.50", after)
    == "Large oat milk latte 400 (Extra shot 50); Bun 100"
}

test "a name can start above its price" {
  expect good("2 x Large oat|milk|latte 4.00|Iced bun|      1.00|TOTAL 5.00", before)
    == "Large oat milk latte 400; Iced bun 100"
}

test "a void or a coupon finds its item, wherever each of them wraps" {
  voided = "~Oat milk latte 400; Oat milk tea 400 (Coupon Oat milk tea -100)"
  expect good(
    "Oat milk 4.00|  latte|Oat milk 4.00|  tea|VOID Oat -4.00|  milk latte|Coupon Oat -1.00|  milk tea|TOTAL 3.00",
    after,
  ) == voided
  expect good("Oat milk|latte 4.00|Tea 4.00|VOID Oat|milk latte -4.00|TOTAL 4.00", before)
    == "~Oat milk latte 400; Tea 400"
}

test "a tax can start above its amount" {
  sale = read_one("===|Tea 2.00|Tax, city of|Springfield 0.16|TOTAL 2.16", before)
  expect outline(sale) == "Tea 200" and sale.taxes.map(tax => tax.cents) == [16]
}

test "a coupon whose item wraps can be voided by name" {
  latte = "Oat milk 4.00|  latte|Coupon Oat -1.00|  milk latte"
  expect good("{latte}|VOID Coupon 1.00|  Oat milk|  latte|TOTAL 4.00", after)
    == "Oat milk latte 400 (~Coupon Oat milk latte -100)"
}

test "a discount's own name carries on, if it comes after its item's" {
  expect good(
    "Tea 4.00|Tea: Happy -1.00|  hour|TOTAL 3.00",
    after + `, "discount": ["{item}: {name} {amount}"]`,
  ) == "Tea 400 (Happy hour -100)"
}

test "a void can be announced on a line of its own" {
  expect good("Tea 2.00|VOID|Tea -2.00|TOTAL 0.00", before) == "~Tea 200"
}

test "a word that's cut at the register's column is put back together" {
  column = `, "wrap_column": 8`
  expect good("Crème br 4.00|  ûlée|Iced bun 1.00|   roll|TOTAL 5.00", after + column)
    == "Crème brûlée 400; Iced bun roll 100"
  expect good("Crème br|ûlée 4.00|Iced bun| roll 1.00|TOTAL 5.00", before + column)
    == "Crème brûlée 400; Iced bun roll 100"
}

test "the start of a name that's never finished is reported" {
  next = each("", "Subtotal 2.00|", "Tax 0.00|Bun 0.00|", "Promo 0.00|")
  sale = read_one("===|Tea 2.00|Large oat|{next}TOTAL 2.00", before)
  expect sale.problems == [Problem { kind: :unread_line, line: "Large oat" }]
}

test "a payment below the total doesn't finish the start of a name above it" {
  sale = read_one("===|Tea 2.00|Large oat|TOTAL 2.00|Cash 5.00", before)
  expect sale.problems == [Problem { kind: :unread_line, line: "Large oat" }]
}

test "a name doesn't carry on past a subtotal or a tax" {
  sale = read_one("Tea 2.00|{each("Subtotal 2.00", "Tax 0.00")}|  latte|TOTAL 2.00", after)
  expect problems_of(sale) == [:unread_line] and outline(sale) == "Tea 200"
}

test "a name doesn't carry on past a line that wasn't read" {
  sale = read_one("Tea 2.00|B#n 1.5?|  roll|TOTAL 2.00", after)
  expect problems_of(sale) == [:unread_line, :unread_line] and outline(sale) == "Tea 200"
}

test "a name doesn't carry on past the start of the next one" {
  expect good("Tea 2.00|Large|  oat|latte 4.00|TOTAL 6.00", "{before}, {after}")
    == "Tea 200; Large oat latte 400"
}

test "a void is joined to its start even if its last line looks like another void" {
  expect good("Oat void tea 2.00|VOID Oat|void tea -2.00|TOTAL 0.00", before) == "~Oat void tea 200"
}

test "the start of a name can't grow without limit" {
  sale = read_one("===|{("a".repeat(300) + "|").repeat(3)}Tea 2.00|TOTAL 2.00", before)
  expect problems_of(sale) == [:unread_line]
}

// A line of every kind that can wrap, and whether it has a field that can carry on below its
// amount.
const every_kind: List<(Str, Str, Bool)> = [
  ("2 x Oat milk latte", "8.00", true),
  ("+ Extra large shot", "1.00", true),
  ("Coupon Oat milk latte", "-1.00", true),
  ("Oat milk latte: Happy hour deal", "-2.00", true),
  ("VOID Coupon Oat milk latte", "1.00", true),
  ("Points earned today", "9.00", false),
  ("Subtotal of items", "7.00", false),
  ("Tax of the city", "0.50", false),
  ("TOTAL to pay", "7.50", false),
]

const every_role = `"extra": ["+ {name} {amount}"], "ignore": ["Points {*} 9.00"],`
  + `"discount": ["Coupon {item} {amount}", "{item}: {name} {amount}"],`
  + `"subtotal": ["Subtotal {*} {amount}"], "total": ["TOTAL {*} {amount}"]`

test "a receipt is read the same, whichever line wraps and after whichever word" {
  var lines = every_kind.map(((text, amount, _)) => "{text} {amount}")
  wraps_after = each(false, true)
  changes = "{every_role}, {if wraps_after { after } else { before }}"
  unwrapped = read_one("===|{lines.join("|")}", changes)
  expect unwrapped.status == :good

  index = each(0..lines.size)
  (text, amount, can_carry_on) = every_kind[index]
  words = text.words().list()
  count = each(1..=words.size)
  first = words[..count].join(" ")
  rest = words[count..].join(" ")

  // A line that has the amount needs the start of its last field.
  if wraps_after and (not can_carry_on or count < words.size - 2) { return }
  lines[index] = if wraps_after { "{first} {amount}|  {rest}" } else { "{first}|{rest} {amount}" }
  expect read_one("===|{lines.join("|")}", changes) == unwrapped
}
