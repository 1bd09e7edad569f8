// Reads the lines of one receipt, from its header to its footer.
import ./basket { entries_in }
import ./entries { count_to_show }
import ./joiner { Joiner }
import ./layout { Layout }
import ./marks { Banner, Marks, includes }
import ./numbers { Cents }
import ./receipt { Draft, Problem, ProblemKind, Receipt, Tax, adds_up }

const max_lines = 2_000
const max_text_size = 128 << 10

type Section = header | items | footer

// The text since the last receipt ended. It may turn out to be a receipt, or just noise.
pub type Slip {
  pub readonly has_begun: Bool = false,
  section: Section = :header,
  draft: Draft = Draft {},
  joiner: Joiner = Joiner.new(),
  // The marks that may be a banner above the next receipt, if that one interrupts this slip.
  pub readonly loose_marks: Marks = Marks {},
  pub readonly has_inner_mark: Bool = false,  // Whether a mark was printed below its first line.
  pub readonly has_unclear_banner: Bool = false,
  text_size: Int = 0,
  is_full: Bool = false,
  has_long_line: Bool = false,
  last_piece: Text = "",  // The piece of a long line that came last, if no line has followed it.
}
  claim @has_begun or includes(@loose_marks, @draft.marks)
  claim includes(@draft.marks, @loose_marks)
  claim if @has_inner_mark { @draft.marks.has_any() }
  claim if @has_unclear_banner { @has_begun }
  claim @draft.basket.entry_count() == 0  // It's filled when the slip is finished.

pub fn Slip.new() -> Slip { Slip {} }

// Starts a slip with a line that the layout calls the beginning of a receipt.
pub fn Slip.begin(layout: Layout, line: Str, banner: Banner) -> Slip {
  var marks = banner.marks
  marks.add(Marks.in_line(layout, line))
  var slip = Slip {
    has_begun: true,
    draft: Draft { marks },
    loose_marks: marks,
    has_unclear_banner: banner.is_unclear,
  }

  slip.keep(line)
  _ = slip.read_heading(layout, line)
  slip
}

pub fn Slip.read(edit self, layout: Layout, line: Str) {
  // A mark always counts, whatever else its line is and however full the slip is.
  claim includes(@marks(), Marks.in_line(layout, line)) and includes(@marks(), (old self).marks())

  // It may be the next receipt's banner too, unless this one's first item comes below it.
  claim includes(@loose_marks, Marks.in_line(layout, line))
  claim includes(@loose_marks, old @loose_marks)
    or (@has_begun and (old @joiner).entries.is_empty() and not @joiner.entries.is_empty())

  marks = Marks.in_line(layout, line)
  @add_marks(marks)
  @keep(line)
  @last_piece.clear()
  if not @is_full and not @read_heading(layout, line) and not marks.has_any() {
    @read_body(layout, line)
  }
}

// A line that's too long is only searched for marks, which may lie across a break.
pub fn Slip.read_piece(edit self, layout: Layout, piece: Str) {
  claim includes(@marks(), Marks.in_line(layout, piece)) and includes(@marks(), (old self).marks())

  @add_marks(Marks.in_line(layout, piece))
  if not @last_piece.is_empty() { @add_marks(Marks.in_line(layout, @last_piece + piece)) }
  @keep(piece)
  @last_piece = piece
  @has_long_line = true
}

pub fn Slip.marks(self) -> Marks { @draft.marks }

fn Slip.add_marks(edit self, marks: Marks) {
  @draft.marks.add(marks)
  @loose_marks.add(marks)
  if marks.has_any() { @has_inner_mark = true }
}

// What this text says about a receipt that begins before it has ended.
pub fn Slip.as_banner(self) -> Banner {
  if not @is_receipt() { return Banner { marks: @loose_marks } }
  Banner {
    // Reports and canceled sales often have no last line, so their marks are likely to be their
    // own.
    marks: Marks { ..@loose_marks, is_other: false },
    // Even a mark above the first item may be a banner, whose next line only looks like an item.
    is_unclear: @loose_marks.has_any()
      or @has_inner_mark
      or (@has_unclear_banner and @joiner.entries.is_empty()),
  }
}

fn Slip.read_body(edit self, layout: Layout, printed: Str) {
  // What's ignored doesn't use up the start of a line, and may be wrapped itself.
  if layout.matches(:ignore, printed) { return }
  line = @joiner.complete(layout, printed)
  if line != printed and layout.matches(:ignore, line) { return }
  if layout.find(:total, line) is some(found) { return @read_total(found.amount(), line) }

  // Payments and tax summaries come after the total, and look like items and taxes.
  if @section is :footer or (@section is :header and layout.has(:header_end)) { return }
  if layout.find(:tax, line) is some(found) {
    @joiner.interrupt()
    @draft.taxes.push(Tax { name: found.name_or_label(), cents: found.amount() })
    return
  }

  is_first = @joiner.entries.is_empty()
  if @joiner.read(layout, line) {
    @section = :items

    // Once a receipt has an item, the marks above that can only be its own.
    if @has_begun and is_first and not @joiner.entries.is_empty() { @loose_marks = Marks {} }
  } else if @section is :items {
    @report(:unread_line, line)
  }
}

// Keeps a line for review. Once one doesn't fit, the slip is full and the rest aren't read.
fn Slip.keep(edit self, line: Str) {
  if @draft.lines.size == max_lines or line.size > max_text_size - @text_size { @is_full = true }
  if @is_full { return }
  @draft.lines.push(line)
  @text_size += line.size
}

// Reads a line that's about the receipt as a whole, and returns whether it was one.
fn Slip.read_heading(edit self, layout: Layout, line: Str) -> Bool {
  ends_header = @section is :header and layout.matches(:header_end, line)
  if ends_header { @section = :items }

  found = layout.find(:header, line) else return ends_header
  if @draft.number is some(first) and found.number is some(number) and number != first {
    @report(:conflict, line)
  }

  if @draft.number is none { @draft.number = found.number }
  if @draft.time is none { @draft.time = found.time }
  true
}

// A card slip often repeats the total, but a different one may be from another receipt.
fn Slip.read_total(edit self, cents: Cents, line: Str) {
  @section = :footer
  @joiner.interrupt()
  first = @draft.total_cents else cents
  @draft.total_cents = first
  if cents != first { @report(:conflict, line) }
}

fn Slip.report(edit self, kind: ProblemKind, line: Str) {
  @draft.problems.push(Problem { kind, line })
}

// Text with a total is answered even if its beginning is missing, so that no sale goes unnoticed.
// So is text that filled the slip, since its total wouldn't have been read.
pub fn Slip.is_receipt(self) -> Bool { @has_begun or @has_total() or @is_full }

// Only this may be dropped. A line that was too long to read may have held a whole receipt.
pub fn Slip.is_noise(self) -> Bool { not @is_receipt() and not @has_long_line }

// The rule for what has to be answered is written out again, so that one edit can't change both.
pub spec fn Slip.is_open(self) -> Bool { @has_begun or @draft.total_cents is not none or @is_full }

pub spec fn Slip.is_owed_answer(self) -> Bool { @is_open() or @has_long_line }

pub fn Slip.has_total(self) -> Bool { @draft.total_cents is not none }

pub type Ending = whole | cut_short

pub fn Slip.finish(take self, ending: Ending) -> Receipt {
  claim if result.status is :good { adds_up(result) }

  // Half a receipt is never good.
  claim if result.status is :good { (old self).has_begun and ending is :whole }
  claim result.status.is_sale() == not (old self).marks().has_any()
  claim if (old self).has_unclear_banner {
    result.status is not :good and result.problems.has(Problem { kind: :unclear_mark })
  }

  // A good sale shows every item, extra, discount and void that was read, once each. So one that
  // found no item keeps the sale from being good, even if it's free.
  claim if result.status is :good {
    entries_in(result.items, result.discounts) == count_to_show((old self).joiner.entries)
  }

  // It has the taxes and the total that were read, and nothing was wrong with any of its lines.
  claim result.taxes == (old self).draft.taxes
    and result.total_cents == (old self).draft.total_cents
  claim if result.status is :good {
    (old self).draft.problems.is_empty() and not (old self).is_full and not (old self).has_long_line
  }

  @joiner.interrupt()
  for line in copy @joiner.leftovers { @report(:unread_line, line) }

  var draft = take @draft
  entries.itemize(edit draft, @joiner.entries)
  if not @has_begun { draft.problems.push(Problem { kind: :no_begin }) }
  if ending is :cut_short { draft.problems.push(Problem { kind: :cut_short }) }
  if @has_unclear_banner { draft.problems.push(Problem { kind: :unclear_mark }) }
  if @is_full or @has_long_line { draft.problems.push(Problem { kind: :too_long }) }
  receipt.judge(draft)
}
