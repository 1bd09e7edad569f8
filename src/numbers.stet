// Reads amounts and quantities as registers print them.
import json { Json }
import unicode

// Under a billion units of any currency, so that a receipt's sums are exact even in JavaScript.
pub const max_cents = 99_999_999_999

pub type Cents = Int where -max_cents <= it <= max_cents
pub type Quantity = Decimal(3)

// Whether a quantity comes to less than one cent from an amount, at a price for every `per`. So a
// register can round either way. No sign matters.
pub fn comes_to(quantity: Quantity, cents: Cents, price: Cents, per: Quantity = 1) -> Bool {
  exact = (i128(quantity.units) * price).abs()
  printed = (i128(per.units) * cents).abs()
  (exact - printed).abs() < i128(per.units).abs()
}

// Two unit prices only disagree if both were printed, and differ by more than a sign.
pub fn prices_agree(one: Cents?, other: Cents?) -> Bool {
  (one else return true).abs() == (other else return true).abs()
}

// Each mark is the other's separator of thousands.
pub table DecimalMark | mark: Str | separator: Str {
  point               | "."       | ","
  comma               | ","       | "."
}

pub DecimalMark is Json

pub data NumberStyle {
  decimal: DecimalMark = :point,
  currency: Text = "",
  space_thousands: Bool = false,  // Whether a space takes the place of the mark's separator.
}

// ## Reading a number

// A value from the start of a text, and how many bytes it took.
pub data Scanned<T> { value: T, size: Int }

const digits = ascii_set("0123456789")
const spaces: List<Str> = [" ", "\u{a0}", "\u{202f}"]
const minuses: List<Str> = ["-", "\u{2212}"]

// An amount has exactly two places. It's negative with a minus on either side, or in parentheses.
pub fn NumberStyle.scan_amount(self, text: Str) -> Scanned<Cents>? {
  var rest = text
  has_parenthesis = skip_prefix(edit rest, "(")
  var has_minus = skip_any(edit rest, minuses)
  _ = skip_prefix(edit rest, @currency)
  has_minus = has_minus or skip_any(edit rest, minuses)

  unsigned = rest
  cents = try @take_cents(edit rest)
  if @starts_with_filler(unsigned) { return none }

  has_minus = has_minus or skip_any(edit rest, minuses)
  if has_parenthesis and not skip_prefix(edit rest, ")") { return none }
  Scanned {
    value: if has_minus or has_parenthesis { -cents } else { cents },
    size: text.size - rest.size,
  }
}

// A quantity has no separators, and up to three places. It may have a minus just in front, and
// needs no digit before its mark.
pub fn NumberStyle.scan_quantity(self, text: Str) -> Scanned<Quantity>? {
  var rest = text
  has_minus = skip_any(edit rest, minuses)
  var number: Text = take_digits(edit rest)
  if rest.get(1)?.is_digit() == true and skip_prefix(edit rest, @decimal.mark) {
    number = "0{number}.{take_digits(edit rest)}"
  }

  if number.is_empty() { return none }
  quantity = try Quantity.read(number)
  Scanned { value: if has_minus { -quantity } else { quantity }, size: text.size - rest.size }
}

// Takes an amount that has no sign or currency.
fn NumberStyle.take_cents(self, edit rest: Str) -> Cents? {
  whole = try @take_whole_part(edit rest)
  if not skip_prefix(edit rest, @decimal.mark) { return none }
  places = take_digits(edit rest)
  if places.size != 2 { return none }
  Cents.of(try (whole + places).to_int())
}

// Returns the digits without their separators.
fn NumberStyle.take_whole_part(self, edit rest: Str) -> Text? {
  var whole: Text = take_digits(edit rest)
  can_have_groups = 1 <= whole.size <= 3
  while can_have_groups and @skip_separator(edit rest) {
    group = take_digits(edit rest)
    if group.size != 3 { return none }
    whole.add(group)
  }

  whole
}

fn NumberStyle.skip_separator(self, edit rest: Str) -> Bool {
  if not @space_thousands { return skip_prefix(edit rest, @decimal.separator) }
  skip_any(edit rest, spaces)
}

fn take_digits(edit rest: Str) -> Str {
  size = rest.skip(0, digits)
  taken = rest[..size]
  rest = rest[size..]
  taken
}

fn skip_prefix(edit rest: Str, prefix: Str) -> Bool {
  rest = rest.strip_prefix(prefix) else return false
  true
}

fn skip_any(edit rest: Str, prefixes: [Str]) -> Bool {
  prefixes.any(prefix => skip_prefix(edit rest, prefix))
}

// ## Where a number may start
// A name or a star grows a character at a time, so a number is tried at every place after it. These
// rules keep one from being read from its last digits. The quick ones are checked before the scan,
// which spares a scan from each digit of a long number.

// Returns where an amount ends, if one starts at this place. It `can_touch_text` if its pattern has
// no space between it and a field of text.
pub fn NumberStyle.amount_end(self, line: Str, at: Int, can_touch_text: Bool) -> Int? {
  if ends_inside_number(line[..at]) or @splits_amount(line, at, can_touch_text) { return none }
  at + (try @scan_amount(line[at..])).size
}

// Returns where a quantity ends, if one starts at this place.
pub fn NumberStyle.quantity_end(self, line: Str, at: Int) -> Int? {
  if ends_with_digit(line[..at]) { return none }

  // The full check is slower than the scan, which fails at once in most places. So it comes last.
  size = (try @scan_quantity(line[at..])).size
  if @can_start_quantity(line, at) { at + size } else { none }
}

// Whether the text before a place ends partway through a number, so that another can't start there.
fn ends_inside_number(before: Str) -> Bool {
  ends_with_digit(before.trim_suffix(".").trim_suffix(","))
}

// Whether an amount that started at a place would leave out its first groups. Digits at the end of
// a word, as in `A4 150,00`, are only a group if an amount `can_touch_text`.
fn NumberStyle.splits_amount(self, line: Str, at: Int, can_touch_text: Bool) -> Bool {
  if not @space_thousands or line.skip(at, digits) - at != 3 { return false }
  through_group = without_last(line[..at], spaces) else return false
  before = through_group.trim_end_chars(digits)
  if not (1 <= through_group.size - before.size <= 3) or ends_inside_number(before) { return false }
  before_sign = trim_minus(trim_minus(before).trim_suffix(@currency)).trim_suffix("(")
  can_touch_text or before_sign.is_empty() or without_last(before_sign, spaces) is not none
}

// Whether a text starts with a decimal mark that only fills the line, since an amount follows it,
// as in `Steak....24.50`. `scan_amount` asks this, as the mark may come after a sign or the
// currency.
fn NumberStyle.starts_with_filler(self, text: Str) -> Bool {
  var rest = text
  skip_prefix(edit rest, @decimal.mark) and @take_cents(edit rest) is not none
}

// Whether a quantity that started at a place would be all of one, and not the end of `.748` or
// `1/2`.
fn NumberStyle.can_start_quantity(self, line: Str, at: Int) -> Bool {
  (before, rest) = (line[..at], line[at..])
  if before.strip_suffix("/") is some(numerator) and ends_with_digit(numerator) { return false }
  if rest.starts_with(@decimal.mark) { return @can_start_at_mark(before) }
  is_places = rest.get(0)?.is_digit() == true
    and before.strip_suffix(@decimal.mark) is some(before_mark)
    and @can_start_at_mark(before_mark)
  not is_places and not ends_inside_number(before)
}

// A mark just after a word or another mark only ends the word or fills the line, as in `Choc.2 kg`.
fn NumberStyle.can_start_at_mark(self, before: Str) -> Bool {
  var rest = before
  last = rest.next_back() else return true
  not before.ends_with(@decimal.mark) and not is_in_word(last)
}

// A letter or a digit of any script, or an accent or a vowel sign that's written on a letter.
fn is_in_word(char: Char) -> Bool {
  unicode.is_letter(char)
    or unicode.category(char) is :decimal_number | :nonspacing_mark | :spacing_mark
}

fn ends_with_digit(text: Str) -> Bool { text.bytes.last()?.is_digit() == true }

fn trim_minus(text: Str) -> Str { without_last(text, minuses) else text }

fn without_last(text: Str, suffixes: [Str]) -> Str? {
  text.strip_suffix(try suffixes.first_where(suffix => text.ends_with(suffix)))
}

// ## A minus that's apart from an amount

// Returns where a minus at this byte ends, if there's one and no other touches it.
pub fn lone_minus_end(line: Str, at: Int) -> Int? {
  end = at + (try minuses.first_where(minus => line.bytes[at..].starts_with(minus))).size
  is_touched = minuses.any(minus => line[..at].ends_with(minus) or line[end..].starts_with(minus))
  if is_touched { none } else { end }
}

// Whether a text has a letter or a digit, other than the currency's.
pub fn NumberStyle.has_words(self, text: Str) -> Bool {
  text.replace(@currency.trim(), "").chars.any(is_in_word)
}
