// Finds where receipts begin and end in one printer's lines.
import ./layout { Layout }
import ./marks { Marks }
import ./printer { Output }
import ./receipt { Receipt }
import ./slip { Ending, Slip }

pub type Splitter { layout: Layout, slip: Slip = Slip.new() }

pub fn Splitter.new(take layout: Layout) -> Splitter { Splitter { layout } }

// Returns the receipt that this ends or interrupts, if there is one.
pub fn Splitter.read(edit self, output: Output) -> Receipt? {
  match output {
    :line(line) => @read_line(line)
    :cut => @close_slip(:cut_short)
    :overflow => {
      @slip.note_long_line()
      none
    }
  }
}

fn Splitter.read_line(edit self, line: Str) -> Receipt? {
  // A marked line sets apart the receipt that it's in: either the one that it ends, or the open
  // one.
  claim if not line.is_blank() and Marks.in_line(old @layout, line).has_any() {
    @slip.marks().has_any() or (result is some(ended) and ended.status is not :good | :review)
  }

  // Once a receipt is marked, no later line makes it a sale.
  claim if (old @slip).has_begun and (old @slip).marks().has_any() {
    match result {
      some(ended) => ended.status is not :good | :review
      none => @slip.has_begun and @slip.marks().has_any()
    }
  }

  // A banner above a receipt's first line reaches that receipt.
  claim if not (old @slip).has_begun and (old @slip).marks().has_any() and @slip.has_begun {
    @slip.marks().has_any()
  }

  if line.is_blank() { return none }

  // Some registers print the same rule above and below a receipt.
  is_end = @layout.matches(:end, line)
  if @layout.matches(:begin, line) and not (is_end and @slip.is_receipt()) {
    banner = @slip.loose_marks
    interrupted = @close_slip(:cut_short)
    @slip = Slip.begin(@layout, line, banner)
    return interrupted
  }

  @slip.read(@layout, line)
  if is_end and @slip.is_receipt() { @close_slip(:whole) } else { none }
}

// Returns the receipt that was open when the text stopped, if there is one.
pub fn Splitter.stop(edit self) -> Receipt? { @close_slip(:cut_short) }

fn Splitter.close_slip(edit self, ending: Ending) -> Receipt? {
  closed = replace(edit @slip, Slip.new())
  if closed.is_receipt() { closed.finish(ending) } else { none }
}
