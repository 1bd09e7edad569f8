// Finds where receipts begin and end in one printer's lines.
import ./layout { Layout }
import ./printer { Output }
import ./receipt { Receipt }
import ./slip { Ending, Slip }

pub type Splitter { layout: Layout, slip: Slip = Slip.new() }

pub fn Splitter.new(take layout: Layout) -> Splitter { Splitter { layout } }

// Returns the receipt that this ends or interrupts, if there is one.
pub fn Splitter.read(edit self, output: Output) -> Receipt? {
  match output {
    :line(line) => @read_line(line)
    :overflow => {
      @slip.note_long_line()
      none
    }
  }
}

fn Splitter.read_line(edit self, line: Str) -> Receipt? {
  if line.is_blank() { return none }

  // Some registers print the same rule above and below a receipt.
  is_end = @layout.matches(:end, line)
  if @layout.matches(:begin, line) and not (is_end and @slip.has_begun) {
    interrupted = @close_slip(:cut_short)
    @slip = Slip.begin(@layout, line)
    return interrupted
  }

  @slip.read(@layout, line)
  if is_end and @slip.is_receipt() { @close_slip(:whole) } else { none }
}

// Returns the receipt that was open when the text stopped, if there is one.
pub fn Splitter.stop(edit self) -> Receipt? { @close_slip(:cut_short) }

fn Splitter.close_slip(edit self, ending: Ending) -> Receipt? {
  closed = replace(edit @slip, Slip.new())
  if closed.is_receipt() { closed.finish(ending) } else { none }
}
