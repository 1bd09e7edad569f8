import ./cafe { money }

fn find(pattern: Str, line: Str) -> Match? {
  Pattern.read(pattern).match_line(line, NumberStyle {})
}

fn matches(pattern: Str, line: Str) -> Bool { find(pattern, line) is not none }

test "a pattern matches the whole line, whatever its case and centering" {
  expect matches("Corner Cafe", "    CORNER   CAFE  ")
  expect not matches("Corner Cafe", "Thanks from Corner Cafe")
  expect not matches("Corner Cafe", "Corner Cafes")
  expect not matches("Corner Cafe", "CornerCafe")
}

test "spaces in a pattern are the least that the line needs" {
  expect matches("  a  b", "   a   b")
  expect not matches("  a  b", " a  b")
  expect not matches("  a  b", "  a b")
}

test "a star matches any text, or none" {
  expect matches(`{*}REPRINT{*}`, each("REPRINT", "** reprint **", "é REPREPRINT é"))
  expect not matches(`{*}REPRINT{*}`, "REPRIN")
}

test "a field takes as little as it can, but never nothing" {
  expect find(`#{number} {time}`, "# 12  6 Jan   09:30")
    == Match { number: "12", time: "6 Jan 09:30" }
  expect find(`#{number}`, "#  ") is none
}

test "a malformed pattern is refused" {
  source = each("  ", `{number`, `{nubmer}`, `{time} {time}`, `{*}{time}`)
  expect Pattern.read(source) fails BadPattern { .. }
}

test "many stars don't make the search slow" {
  expect not matches(`{*}a`.repeat(40) + "b", "a".repeat(500))
}

test "an item's name can have numbers in it" {
  expect find(`{quantity} x {name} {amount}`, "2 x Water 1.50 L    3.00") == Match {
    quantity: 2,
    name: "Water 1.50 L",
    cents: 300,
    label: "2 x Water 1.50 L",
    name_end: 16,
  }
}

test "an amount never starts in the middle of a number" {
  expect find(`{name}{amount}`, "Tea12.50")
    == Match { name: "Tea", cents: 1250, label: "Tea", name_end: 3 }
  expect not matches(`{name}{amount}`, each("Tea 12,34.50", "Tea 1234567890.50", "Tea 1.2.50"))
}

test "a unit price is read wherever an amount would be, and nowhere else" {
  style = NumberStyle { currency: "€", space_thousands: each(false, true) }
  start = each(`{name}`, `{name} `, `{name} {quantity} `)
  line =
    each("Tea", "Tea ", "Tea 2 ") + each("12.50", "(€1,234.50)", "1 234.50-", "1.2.50", "1.505")
  expect Pattern.read(start + `{unit_price}`).match_line(line, style)?.unit_cents
    == Pattern.read(start + `{amount}`).match_line(line, style)?.cents
}

test "an amount is read as it was printed, whatever fills the line around it" (
  decimal: numbers.DecimalMark,
  space_thousands: Bool,
  has_groups: Bool,
  has_zero: Bool,
  digits: u32,
) {
  style = NumberStyle { decimal, space_thousands, currency: "Rs" }
  separator = if space_thousands { " " } else { decimal.separator }
  amount = Pattern.read(`{name}{amount}{*}`)
  price = Pattern.read(`{name}{unit_price}{*}`)
  for size in 1..=11 {
    cents = (98_765_432_105 + Int(digits)) % 10.pow(size)
    in_full = money(cents, decimal.mark, if has_groups { separator } else { "" })

    // Some registers leave out a zero in front of the mark.
    printed = if has_zero { in_full[..] } else { in_full.trim_prefix("0") }
    for filler in ["", " ", ".", "....", " . . .", ",,,,", ".,.,", "____", " Rs", " Rs."] {
      for code in ["", "A", " B", "...."] {
        line = "Tea{filler}{printed}{code}"
        expect (line, amount.match_line(line, style)?.cents) == (line, cents)
        expect (line, price.match_line(line, style)?.unit_cents) == (line, cents)
      }
    }
  }
}

test "a quantity is read as it was printed or not at all, and never from its last digits" (
  decimal: numbers.DecimalMark,
  whole: u8,
  digits: u16,
) {
  style = NumberStyle { decimal }
  mark = decimal.mark
  pattern = Pattern.read(each(`{*}{quantity} kg`, `{name}{quantity} kg`))
  part = digits % 1000
  places = part.zero_pad(3)
  thousandths = Int(whole) * 1000

  // What's printed after the name, and the quantity in thousandths.
  cases: List<(Text, Int?)> = [
    (" {whole}", thousandths),
    (" {whole}{mark}{places}", thousandths + part),
    (" {mark}{places}", part),
    (":{mark}{places}", part),
    (" -{mark}{places}", -Int(part)),
    (" {mark}{places}5", none),
    (" {whole}{mark}{places}5", none),
    (" {whole}/{digits}", none),
    (" {whole}/{mark}{places}", none),
    (" {mark}{mark}{whole}", thousandths),
    (" no 2{decimal.separator}{mark}{places}", part),
    ("/{whole}", thousandths),
    ("{mark}{whole}", thousandths),
  ]
  for name in ["Ham", "Café", "Cafe\u{301}", "茶"] {
    for (printed, expected) in cases {
      line = "{name}{printed} kg"
      expect (line, pattern.match_line(line, style)?.quantity?.units) == (line, expected)
    }
  }
}

// README.md's rules for patterns, by trying every way to match. A `*` is a star and an `N` a name.
// The paper is blank past the end of the line.
fn fits_slowly(pattern: Str, line: Str) -> Bool {
  if pattern.is_empty() { return line.is_blank() }
  for size in 0..=line.size {
    taken = line[..size]
    is_fit = match pattern[0] {
      '*' => true
      'N' => not taken.is_blank()
      ' ' => taken.is_blank() and (size > 0 or line.is_empty())
      else => taken == pattern[..1]
    }

    if is_fit and fits_slowly(pattern[1..], line[size..]) { return true }
  }

  false
}

// Every text of these letters, up to this size.
fn all_texts(letters: Str, size: Int) -> List<Text> {
  if size == 0 { return [""] }
  var texts: List<Text> = [""]
  for rest in all_texts(letters, size - 1) {
    for letter in letters.chars { texts.push("{letter}{rest}") }
  }

  texts
}

test "every short pattern matches just the lines that README.md says it does" {
  lines = all_texts("ab ", 4).filter(line => not line.is_blank())
  for short in all_texts("a *N", 5) + ["a\t*", "*\ta", "a\ta", "\ta"] {
    source = short.replace("*", `{*}`).replace("N", `{name}`)
    pattern = Pattern.read(source) catch BadPattern(_) { continue }
    spaced = short.replace("\t", "  ")
    for line in lines {
      // A line can be centered.
      is_fit = any margin in 0..=line.skip(0, " ") { fits_slowly(spaced, line[margin..]) }
      expect (source, line, pattern.match_line(line, NumberStyle {}) is not none)
        == (source, line, is_fit)
    }
  }
}

fn numbers_in(pattern: Pattern, line: Str, style: NumberStyle) -> (Quantity?, Cents?, Cents?)? {
  found = try pattern.match_line(line, style)
  (found.quantity, found.unit_cents, found.cents)
}

test "every short line has the same numbers, whichever minus it's printed with" {
  source = each(`{name} {amount}`, `{*}{amount}{*}`, `{*}{quantity} {unit_price}`)
  pattern = Pattern.read(source)
  style = NumberStyle { currency: "€", space_thousands: each(false, true) }
  for short in all_texts("-1 €A", 5) {
    line = short.replace("A", "234.50")
    expect (line, numbers_in(pattern, line.replace("-", "\u{2212}"), style))
      == (line, numbers_in(pattern, line, style))
  }
}

// A box chooses its patterns and its text, and a panic would lose its open receipt.
table Token | in_pattern: Str | in_line: Str {
  star      | `{*}`           | ""
  name      | `{name}`        | "Té €"
  item      | `{item}`        | " 茶"
  quantity  | `{quantity}`    | "2."
  price     | `{unit_price}`  | "€0.99-"
  amount    | `{amount}`      | "(-€1,234.50)"
  space     | " "             | "  "
  tab       | "\t"            | "\t"
  letter    | "é"             | "É"
  digit     | "1"             | "1"
  point     | "."             | ".50"
  group     | "\u{a0}"        | "\u{a0}234"
}

test "no pattern and line make the search panic, and a match has each of its fields" (
  parts: List<Token>,
  before: List<Token>,
  after: List<Token>,
  space_thousands: Bool,
) {
  pattern = Pattern.read(parts.map(part => part.in_pattern).join("")) catch BadPattern(_) { return }
  line = (before + parts + after).map(part => part.in_line).join("")
  found = pattern.match_line(line, NumberStyle { currency: "€", space_thousands }) else return
  expect (found.cents is not none) == parts.has(:amount)
  expect (found.quantity is not none) == parts.has(:quantity)
  expect (found.unit_cents is not none) == parts.has(:price)
  expect (found.name is not none) == parts.has(:name)
}
