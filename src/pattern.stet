// A pattern describes one kind of printed line, as in `Receipt #{number} {*}`. It has to match the
// whole line.
import error
import ./numbers { Cents, NumberStyle, Quantity }
import ./printer

// A placeholder in a pattern. A field of text takes as little of the line as it can.
pub table Field | label: Str   | is_text: Bool {
  anything      | "*"          | true
  number        | "number"     | true
  time          | "time"       | true
  name          | "name"       | true
  item          | "item"       | true
  quantity      | "quantity"   | false
  unit_price    | "unit_price" | false
  amount        | "amount"     | false
}

type Part =
  | literal(Text)
  | gap(Int)     // The rest of a run of spaces, which needs this many.
  | spaces(Int)  // Just this many. It comes before a star, whose own gap may need the rest.
  | field(Field)

const star = `{*}`

pub type Pattern { indent: Int, parts: List<Part> }

pub data BadPattern { reason: error.Sentence }

pub fn Pattern.read(source: Str) -> Pattern fails BadPattern {
  spaced = source.replace("\t", printer.tab)
  var parts = List<Part>(), rest = spaced.trim()
  while not rest.is_empty() {
    if rest.strip_prefix("\{") is some(opened) {
      (label, after) = opened.cut('}')
      rest = after else fail BadPattern { reason: "has a brace that isn't closed" }
      field = Field.all.first_where(each => each.label == label)
        else fail BadPattern { reason: "has an unknown field" }
      if field is not :anything and parts.has(:field(field)) {
        fail BadPattern { reason: "has the same field twice" }
      }

      if field.is_text and parts.last() is some(:field(before)) and before.is_text {
        fail BadPattern { reason: "has nothing between two fields of text" }
      }

      parts.push(:field(field))
    } else if rest.starts_with(" ") {
      spaces = rest.skip(0, " ")
      rest = rest[spaces..]
      parts.push(if rest.starts_with(star) { :spaces(spaces) } else { :gap(spaces) })
    } else {
      size = rest.find_in(literal_ends) else rest.size
      parts.push(:literal(rest[..size]))
      rest = rest[size..]
    }
  }

  if parts.is_empty() { fail BadPattern { reason: "is blank" } }
  Pattern { indent: spaced.skip(0, " "), parts }
}

const literal_ends = ascii_set(" \{")

pub fn Pattern.has(self, field: Field) -> Bool { @parts.has(:field(field)) }

// What a pattern's fields found in a line.
pub data Match {
  number: Text? = none,
  time: Text? = none,
  name: Text? = none,
  item: Text? = none,
  quantity: Quantity? = none,
  unit_cents: Cents? = none,
  cents: Cents? = none,
  label: Text = "",            // All of the line but its amount.
  is_item_last: Bool = false,  // Whether there's an item, with no name after it.
  // The column of the last character of the name or the item, whichever is later.
  name_end: Int = 0,
  has_extra_indent: Bool = false,  // Whether the line is indented further than the pattern.
  has_lone_minus: Bool = false,    // Whether a star took what may be the amount's sign.
}

pub fn Match.name_or_label(self) -> Text { @name else @label }

// This is only for a role whose patterns need an amount.
pub fn Match.amount(self) -> Cents { @cents else panic("the pattern has no amount") }

pub fn Pattern.match_line(self, printed: Str, style: NumberStyle) -> Match? {
  line = printed.trim_end()
  edges = try @find_edges(line, style)
  var found = Match { has_extra_indent: line.skip(0, " ") > @indent }
  for index, part in @parts {
    :field(field) = part else continue
    text = line[edges[index]..edges[index + 1]]
    if field is :item | :name {
      found.is_item_last = field is :item
      found.name_end = line[..edges[index + 1]].char_count()
    }

    match field {
      :anything => {}
      :number => found.number = tidy(text)
      :time => found.time = tidy(text)
      :name => found.name = tidy(text)
      :item => found.item = tidy(text)
      :quantity => found.quantity = style.scan_quantity(text)?.value
      :unit_price => found.unit_cents = style.scan_amount(text)?.value
      :amount => {
        found.cents = style.scan_amount(text)?.value
        found.label = tidy(line[..edges[index]] + line[edges[index + 1]..])
        found.has_lone_minus = @has_lone_minus(index, line, edges, style)
      }
    }
  }

  found
}

// Whether a star took a lone minus, with no words between that and the amount.
fn Pattern.has_lone_minus(
  self,
  amount_index: Int,
  line: Str,
  edges: [Int],
  style: NumberStyle,
) -> Bool {
  for index, part in @parts {
    if part is not :field(:anything) { continue }
    for at in edges[index]..edges[index + 1] {
      end = numbers.lone_minus_end(line, at) else continue
      between = if index < amount_index {
        line[end..edges[amount_index]]
      } else {
        line[edges[amount_index + 1]..at]
      }

      if not style.has_words(between) { return true }
    }
  }

  false
}

// Removes the spaces that only line up columns.
fn tidy(text: Str) -> Text { text.words().list().join(" ") }

// Returns where each part begins, and then where the last one ends. After a mismatch, only the
// latest field of text grows, so no pattern can make the search exponential.
fn Pattern.find_edges(self, line: Str, style: NumberStyle) -> List<Int>? {
  start = line.skip(0, " ")
  if start < @indent { return none }

  // As elsewhere, the spaces before a star take no more than they need.
  var edges: List<Int> = [if @parts[0] is :field(:anything) { @indent } else { start }]
  loop {
    done = edges.size - 1
    if done == @parts.size and edges[done] == line.size { return edges }
    if done < @parts.size and @shortest_end(done, line, edges[done], style) is some(end) {
      edges.push(end)
      continue
    }

    growing = try @parts[..done].find_last_where(part => part is :field(field) and field.is_text)
    edges.truncate(growing + 2)
    edges[growing + 1] = try after_char(line, edges[growing + 1])
  }
}

fn Pattern.shortest_end(self, index: Int, line: Str, at: Int, style: NumberStyle) -> Int? {
  match @parts[index] {
    :literal(text) => {
      here = try line.bytes.slice(at, at + text.size)
      if here.equals_no_case_ascii(text) { at + text.size } else { none }
    }
    :gap(spaces) => {
      end = line.skip(at, " ")
      if end - at >= spaces { end } else { none }
    }
    :spaces(_) if at == line.size => at  // The paper is blank past the end of the line.
    :spaces(count) => if line.skip(at, " ") - at >= count { at + count } else { none }
    :field(:anything) => at
    :field(:quantity) => style.quantity_end(line, at)
    :field(:unit_price | :amount) =>
      style.amount_end(line, at, can_touch_text: @follows_text(index))
    :field(_) => after_char(line, line.skip(at, " "))
  }
}

fn Pattern.follows_text(self, index: Int) -> Bool {
  @parts.get(index - 1) is some(:field(field)) and field.is_text
}

fn after_char(line: Str, at: Int) -> Int? {
  (_, size) = try line.bytes.decode_char(at)
  at + size
}
