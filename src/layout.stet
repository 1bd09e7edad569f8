// The description of a register's receipts, which a box sends before the text.
import json
import ./numbers { DecimalMark, NumberStyle }
import ./pattern { BadPattern, Field, Match, Pattern }
import ./printer { CodePage }

const max_patterns_per_role = 32
const max_pattern_size = 120
const max_currency_size = 8

// What a line can be. Each role is a member of the layout's JSON, and holds a list of patterns.
// These must have the fields that it needs, and may have those that it allows. The rows' order only
// says which of a layout's mistakes is reported. `body_roles` has the order that lines are read by.
pub table Role    | is_required: Bool | needs: [Field]   | allows: [Field] {
  begin           | true              | []               | []
  end             | false             | []               | []
  header          | false             | []               | [:number, :time]
  reprint         | false             | []               | []
  practice        | false             | []               | []
  other           | false             | []               | []
  header_end      | false             | []               | []
  ignore          | false             | []               | []
  item            | true              | [:name, :amount] | [:quantity, :unit_price]
  quantity_after  | false             | [:quantity]      | [:unit_price]
  quantity_before | false             | [:quantity]      | [:unit_price]
  extra           | false             | [:name]          | [:amount]
  discount        | false             | [:amount]        | [:name, :item]
  sale_discount   | false             | [:amount]        | [:name]
  void            | false             | []               | [:name, :quantity, :unit_price, :amount]
  wrap_before     | false             | []               | []
  wrap_after      | false             | [:name]          | []
  subtotal        | false             | []               | [:amount]
  tip             | false             | [:amount]        | []
  tax             | false             | [:amount]        | [:name]
  total           | true              | [:amount]        | []
}

// A line in a receipt's body takes the first of these roles that it fits. An item's pattern fits
// most lines that have an amount, so it's last. Marks and headings are read before any of these,
// and a line that fits none may be wrapped text.
const body_roles: [Role] = [
  :ignore,
  :total,
  :tip,
  :tax,
  :subtotal,
  :void,
  :sale_discount,
  :discount,
  :extra,
  :quantity_after,
  :quantity_before,
  :item,
]

pub fn Role.is_quantity_line(self) -> Bool { self is :quantity_after | :quantity_before }

// The role that a line takes, and what its pattern found there.
pub data Fit { role: Role, found: Match }

// The patterns are in the order of the `Role` table.
pub type Layout {
  patterns: List<List<Pattern>>,
  style: NumberStyle,
  wrap_column: Int?,
  pub readonly code_page: CodePage?,
  // Whether a receipt runs on until the next begins, so that the marks between them are its own.
  pub readonly ends_at_next: Bool,
}

const setting_names: List<Str> = [
  "decimal", "space_thousands", "currency", "wrap_column", "code_page", "ends_at_next",
]

pub fn Layout.read(source: [u8]) -> Layout fails json.Error {
  document = json.parse(source)
  root = document.root()
  root.deny_unknown_names(Role.all.map(role => role.name) + setting_names)
  layout = Layout {
    patterns: Role.all.map(role => read_patterns(root.at(role.name), role)),
    style: NumberStyle {
      decimal: root.get("decimal")?.decode<DecimalMark>() else :point,
      currency: root.at("currency").opt_text(0, max_currency_size) else "",
      space_thousands: root.at("space_thousands").opt_bool() else false,
    },
    wrap_column: root.at("wrap_column").opt_int(1, printer.max_line_size),
    code_page: root.at("code_page").opt_text(128, 128).map(text => text.char_list()),
    ends_at_next: root.at("ends_at_next").opt_bool() else false,
  }

  // Otherwise the header's last lines would become the start of the first item's name.
  if layout.has(:wrap_before) and not layout.has(:header_end) {
    fail root.at("header_end").error("is needed with wrap_before")
  }

  if layout.ends_at_next and layout.has(:end) {
    fail root.at("ends_at_next").error("can't be used with end")
  }

  layout
}

fn read_patterns(list: json.Node, role: Role) -> List<Pattern> {
  if role.is_required {
    return list.list(1, max_patterns_per_role, node => read_pattern(node, role))
  }

  list.opt_list(0, max_patterns_per_role, node => read_pattern(node, role)) else []
}

fn read_pattern(node: json.Node, role: Role) -> Pattern {
  source = node.text(1, max_pattern_size)
  pattern = Pattern.read(source) catch BadPattern(e) { fail node.error(e.reason) }
  for field in Field.all {
    if role.needs.has(field) {
      if not pattern.has(field) { fail node.error("needs \{{field}}") }
    } else if pattern.has(field) and field is not :anything and not role.allows.has(field) {
      fail node.error("can't have \{{field}}")
    }
  }

  if pattern.has(:unit_price) and not pattern.has(:quantity) {
    fail node.error(`needs {quantity} with {unit_price}`)
  }

  pattern
}

// Tries the role's patterns in order.
pub fn Layout.find(self, role: Role, line: Str) -> Match? {
  for pattern in @patterns[Int(role)] {
    if pattern.match_line(line, @style) is some(found) { return found }
  }

  none
}

// Tries the roles of a body in order, and none after `last`.
pub fn Layout.first_fit(self, line: Str, last: Role) -> Fit? {
  spec taken = result?.role

  claim if result is some(fit) { identical(@find(fit.role, line), some(fit.found)) }

  // Only what's ignored and a total come before a tip.
  claim (taken is some(:ignore)) == @matches(:ignore, line)
  claim (taken is some(:tip))
    == (last is not :ignore | :total
      and @matches(:tip, line)
      and not @matches(:ignore, line)
      and not @matches(:total, line))
  claim if last is :total | :tip { taken is none | some(:ignore | :total | :tip) }

  // A line is only an item, or has no role, if it fits no other.
  claim if last is :item and taken is none | some(:item) {
    every role in body_roles { role is :item or not @matches(role, line) }
  }

  for role in body_roles {
    if @find(role, line) is some(found) { return Fit { role, found } }
    if role == last { break }
  }

  none
}

pub fn Layout.matches(self, role: Role, line: Str) -> Bool { @find(role, line) is not none }

pub fn Layout.has(self, role: Role) -> Bool { not @patterns[Int(role)].is_empty() }

// Whether the register breaks a name after this column even in the middle of a word.
pub fn Layout.cuts_words_at(self, column: Int) -> Bool { @wrap_column == column }
