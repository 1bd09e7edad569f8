// Finds where receipts begin and end in one printer's lines.
part splitter_claims

import ./layout { Layout, Role }
import ./marks { Marks, Ruling }
import ./numbers { Cents }
import ./printer { Output }
import ./receipt { Receipt, adds_up }
import ./slip { Ending, Slip, gains_one_at_most, gains_tip_in }

pub type Splitter { layout: Layout, slip: Slip = Slip.new() }

pub fn Splitter.new(take layout: Layout) -> Splitter { Splitter { layout } }

// Returns the receipt that this ends or interrupts, if there is one. The claims on its marks,
// endings and tips are in splitter_claims.stet.
pub fn Splitter.read(edit self, output: Output) -> Receipt? {
  claim identical(@layout, old @layout)

  // A good sale adds up to its total.
  claim if result is some(ended) and ended.status is :good { adds_up(ended) }

  match output {
    :line(line) => @read_line(line)
    :cut => @tear_off(if @layout.has(:end) { :cut_short } else { :whole })
    :overflow(piece) => {
      @slip.read_piece(@layout, piece)
      none
    }
  }
}

fn Splitter.read_line(edit self, line: Str) -> Receipt? {
  if line.is_blank() { return none }

  // Some registers print the same rule above and below a receipt.
  is_end = @layout.matches(:end, line)
  if @layout.matches(:begin, line) and not (is_end and @slip.is_receipt()) {
    return @begin_slip(line)
  }

  @slip.read(@layout, line)
  if not is_end or not @slip.is_receipt() { return none }
  @close_slip(:whole, @slip.marking.at_last_line(@slip.has_total()))
}

fn Splitter.begin_slip(edit self, line: Str) -> Receipt? {
  runs_on = @layout.ends_at_next and @slip.has_begun
  has_total = @slip.has_total()
  ruling = @slip.marking.at_next_receipt(@slip.is_receipt(), has_total, runs_on)
  previous = @close_slip(if runs_on and has_total { :whole } else { :cut_short }, ruling)
  @slip = Slip.begin(@layout, line, ruling.next)
  previous
}

// Returns the receipt that was open when the text stopped, if there is one.
pub fn Splitter.stop(edit self) -> Receipt? {
  // Whatever is open is answered, and never as a good sale.
  claim if (old @slip).is_owed_answer() { result is not none }
  claim if result is some(ended) { ended.status is not :good }
  claim if (old @slip).marks().has_any() { result is some(ended) and not ended.status.is_sale() }
  claim if result is some(ended) { ended.shows_tips((old @slip).tips()) }

  @tear_off(:cut_short)
}

// A mark that has no receipt on its paper is answered by itself, which shows the owner that the
// layout's `end` may come too early.
fn Splitter.tear_off(edit self, ending: Ending) -> Receipt? {
  torn = replace(edit @slip, Slip.new())
  verdict = torn.marking.at_cut().verdict
  if torn.is_noise() and not verdict.marks.has_any() { none } else { torn.finish(ending, verdict) }
}

fn Splitter.close_slip(edit self, ending: Ending, ruling: Ruling) -> Receipt? {
  closed = replace(edit @slip, Slip.new(ruling.next))
  if closed.is_noise() { none } else { closed.finish(ending, ruling.verdict) }
}
