// Collects a receipt's entries, and joins each one that wraps over several lines or has a quantity
// line. A quantity line only stays among the entries if no item or void takes it.
import ./entries { Entry, can_take_quantity, with_quantity }
import ./layout { Fit, Layout, Role }
import ./printer { max_line_size }

pub type Joiner {
  pub readonly entries: List<Entry> = [],
  pub readonly leftovers: List<Text> = [],  // Starts of entries that were never finished.
  start: Text = "",  // The start of the next entry, with the space that its next line needs.
  is_name_open: Bool = false,  // Whether the next line can continue the last entry's name.
  is_adjacent: Bool = false,  // Whether only wrapped text has come since the last entry.
}

pub fn Joiner.new() -> Joiner { Joiner {} }

pub spec fn Joiner.has_start(self) -> Bool { not @start.is_empty() }

// Returns the line with its start in front, if the lines above have one that fits it, and the role
// that it then takes. `alone` is the one that it takes by itself. No role after `last` is tried.
pub fn Joiner.complete(
  edit self,
  layout: Layout,
  printed: Str,
  take alone: Fit?,
  last: Role,
) -> (Text, Fit?) {
  if @start.is_empty() { return (printed, alone) }
  line = @start + printed
  joined = layout.first_fit(line, last) else return (printed, alone)
  if alone?.role is some(role) and keeps_role(role, joined.role) { return (printed, alone) }
  @start.clear()
  (line, joined)
}

// Whether a line keeps the role that it has alone, though the text above would give it another.
// The end of any line can look like an item, but stray text mustn't turn a void into one. Nor may a
// notice about tips or tax move money between the owner and the staff.
fn keeps_role(alone: Role, joined: Role) -> Bool {
  match joined {
    :item => alone is not :item
    :tip => alone is not :total | :tip | :item
    :tax => alone is :tip
    else => false
  }
}

// Reads a line that took no role, and returns false if it's no part of an entry.
pub fn Joiner.read_wrapped(edit self, layout: Layout, line: Str) -> Bool {
  if @continue_name(layout, line) { return true }
  if not layout.matches(:wrap_before, line) {
    @interrupt()
    return false
  }

  if @start.size > max_line_size { @interrupt() }
  @is_name_open = false
  piece = line.trim_end()
  @start.add(piece)
  if not layout.cuts_words_at(piece.char_count()) { @start.push(' ') }
  true
}

pub fn Joiner.add(edit self, take entry: Entry) {
  spec added = old entry
  spec before = old @entries
  spec neighbor = if old @is_adjacent and (old @start).is_empty() { before.last() } else { none }

  // A quantity line goes to its neighbor if that can take it, and to no other. All else is kept.
  claim @entries == match neighbor {
    some(above) if added.role is :quantity_after and can_take_quantity(above, added.found) =>
      before[..before.size - 1] + [with_quantity(above, added.found)]
    some(above) if above.role is :quantity_before and can_take_quantity(added, above.found) =>
      before[..before.size - 1] + [with_quantity(added, above.found)]
    else => before + [added]
  }

  is_adjacent = @is_adjacent and @start.is_empty()
  @interrupt()
  @is_name_open = entry.found.name is not none or entry.found.item is not none
  @is_adjacent = true

  if is_adjacent and edit @entries.last() is some(above) {
    if entry.role is :quantity_after and above.take_quantity(entry.found) { return }
    if above.role is :quantity_before and entry.take_quantity(above.found) {
      above = entry
      return
    }
  }

  @entries.push(entry)
}

// Keeps a quantity line from reaching past this point, though a name may still wrap past it.
pub fn Joiner.separate(edit self) { @is_adjacent = false }

// Says that the next line doesn't continue the ones above it.
pub fn Joiner.interrupt(edit self) {
  @separate()
  @is_name_open = false
  if not @start.is_empty() { @leftovers.push(@start.trim_end()) }
  @start.clear()
}

fn Joiner.continue_name(edit self, layout: Layout, line: Str) -> Bool {
  if not @is_name_open { return false }
  piece = layout.find(:wrap_after, line) else return false
  edit found = (@entries.last() else panic("an open name has an entry")).found

  // A cut that falls just before a space leaves that space at the start of the next line.
  space = if layout.cuts_words_at(found.name_end) and not piece.has_extra_indent { "" } else { " " }
  more = space + piece.name_or_label()
  edit name = (if found.is_item_last { found.item } else { found.name }) else panic("it has a name")
  name.add(more)
  found.label.add(more)
  found.name_end = piece.name_end
  true
}
