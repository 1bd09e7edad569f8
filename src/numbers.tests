import ./cafe { money }

const dollars = NumberStyle { currency: "$" }
const euros = NumberStyle { decimal: :comma, currency: "€" }

// Returns the amount, if that's all there is in the text.
fn amount(style: NumberStyle, text: Str) -> Int? {
  scanned = try style.scan_amount(text)
  if scanned.size == text.size { scanned.value } else { none }
}

test "amounts are read to the cent" {
  expect amount(dollars, each("1234.05", "1,234.05", "$1,234.05", "001234.05")) == 123_405
  expect amount(euros, each("1234,05", "€1.234,05")) == 123_405
  expect amount(dollars, ".99") == 99
  expect amount(dollars, "999,999,999.99") == max_cents
}

test "each way to print a negative amount is read" {
  expect amount(dollars, each("-1.50", "1.50-", "-$1.50", "$-1.50", "(1.50)", "($1.50)")) == -150
}

test "what isn't plainly an amount isn't read as one" {
  text =
    each("", "12", "1.5", "1.505", "1,50", "1,23.00", "1234,567.00", "(1.50", "-1.50-", "€1.50")
  expect amount(dollars, text) is none
}

test "a space takes the place of the separator if the layout says so, and none is needed" {
  spaced = NumberStyle { ..euros, space_thousands: true }
  expect amount(spaced, each("1234567,50", "1 234 567,50", "€1\u{a0}234\u{202f}567,50"))
    == 123_456_750
  expect amount(spaced, each("1.234,50", "1  234,50", "1 23,50", "1234 567,50", "1 2345,50"))
    is none
  expect amount(euros, each("1 234,50", "1\u{a0}234,50")) is none
}

test "an amount that's too large isn't read" {
  expect amount(dollars, each("1000000000.00", "99999999999999999999999.00")) is none
}

test "any amount reads back" (cents: Cents) {
  expect amount(dollars, money(cents, separator: ",")) == cents
}

test "a quantity is a count or a weight" {
  expect dollars.scan_quantity("2. Tea") == Scanned { value: 2, size: 1 }
  expect euros.scan_quantity("0,452kg") == Scanned { value: 0.452, size: 5 }
  expect euros.scan_quantity("-0,5 x") == Scanned { value: -0.5, size: 4 }
  expect dollars.scan_quantity("-.5 x") == Scanned { value: -0.5, size: 3 }
  expect dollars.scan_quantity(each("", ".", "-.", ". 5", ",5", ".4521")) is none
  expect dollars.scan_quantity(each("x", "-", "- 1", "--1", "0.4521", "9".repeat(30))) is none
}
