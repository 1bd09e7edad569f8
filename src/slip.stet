// Reads the lines of one receipt, from its header to its footer.
import ./basket { entries_in }
import ./entries { Entry, have_right_quantities_and_prices, count_to_show }
import ./joiner { Joiner }
import ./layout { Fit, Layout, Role }
import ./marks { Banner, Marking, Marks, Verdict, includes }
import ./numbers { Cents }
import ./pattern { Match }
import ./receipt { Draft, Problem, ProblemKind, Receipt, Tax, adds_up }
import ./totals { Totals }
import ./transcript { Transcript }

type Section = header | items | footer

// The text since the last receipt ended. It may turn out to be a receipt, or just noise.
pub type Slip {
  pub readonly has_begun: Bool = false,
  section: Section = :header,
  pub readonly marking: Marking,
  transcript: Transcript = Transcript.new(),
  number: Text? = none,
  time: Text? = none,
  joiner: Joiner = Joiner.new(),
  taxes: List<Tax> = [],
  totals: Totals = Totals.new(),
  problems: List<Problem> = [],
}
  claim @has_begun == @marking.has_begun()
  claim if @section is :footer { not @joiner.has_start() }  // No line wraps below the total.

pub fn Slip.new(banner: Banner = Banner {}) -> Slip { Slip { marking: Marking.new(banner) } }

// Starts a slip with a line that the layout calls the beginning of a receipt.
pub fn Slip.begin(layout: Layout, line: Str, banner: Banner) -> Slip {
  var slip = Slip { has_begun: true, marking: Marking.begin(banner, layout, line) }
  slip.transcript.keep(line)
  _ = slip.read_heading(layout, line)
  slip
}

pub fn Slip.read(edit self, layout: Layout, line: Str) {
  // A mark always counts, whatever else its line is and however full the slip is.
  claim includes(@marks(), Marks.in_line(layout, line)) and includes(@marks(), (old self).marks())

  // It may be the next receipt's banner too, unless this one's first item comes below it.
  claim includes(@marking.loose, Marks.in_line(layout, line))
  claim if (old @marking).has_item() { @marking.has_item() }
  claim (includes(@marking.loose, (old @marking).loose) and @marking.own == (old @marking).own)
    or (@has_begun
      and not (old @marking).has_item()
      and @marking.has_item()
      and @joiner.entries.last() is some(first)
      and first.role is not :quantity_after | :quantity_before
      and not layout.matches(:end, line)
      and @marking.own == @marks())

  // It adds at most one tip, which is the one that it has.
  claim gains_one_at_most((old self).tips(), @tips()) and gains_tip_in(layout, line, old self, self)
  claim if not layout.has(:tip) { @tips() == (old self).tips() }

  // Whatever text is above it, the owner's money doesn't become a tip, nor a tip a tax.
  claim if is_never_tip(layout, line) { @tips() == (old self).tips() }
  claim if layout.matches(:tip, line) and not layout.matches(:total, line) { @taxes == old @taxes }

  // A tip is nothing else besides, and is no entry that an extra, a discount or a void could go to.
  claim if @tips() != (old self).tips() {
    @joiner.entries == old @joiner.entries
      and @marks() == (old self).marks()
      and @number == old @number
      and @time == old @time
      and @taxes == old @taxes
      and @totals.first == old @totals.first
  }

  // Its line is only reported for a lone minus. A wrapped one has other text than this line's.
  claim if @tips() != (old self).tips() {
    if (old self).joiner.has_start() {
      @problems == old @problems
        or (@problems.last() is some(last)
          and last.kind is :unread_line
          and @problems == old @problems + [last])
    } else if layout.find(:tip, line)?.has_lone_minus == true {
      @problems == old @problems + [Problem { kind: :unread_line, line }]
    } else {
      @problems == old @problems
    }
  }

  // The first total stays, and a later one may only add the tips that have come since.
  claim if (old self).has_total() {
    @totals.first == old @totals.first
      and @totals.later_tip_cents
        == old @totals.later_tip_cents + @tips().sum() - (old self).tips().sum()
  } else {
    @totals.later_tip_cents == 0
  }

  is_marked = @marking.read_line(layout, line)
  @transcript.keep(line)
  if not @transcript.is_full and not @read_heading(layout, line) and not is_marked {
    @read_body(layout, line)
  } else {
    @joiner.separate()
  }
}

// A line that's too long is only searched for marks.
pub fn Slip.read_piece(edit self, layout: Layout, piece: Str) {
  claim includes(@marks(), Marks.in_line(layout, piece)) and includes(@marks(), (old self).marks())

  @marking.read_piece(layout, piece)
  @transcript.keep_piece(piece)
  @joiner.separate()
}

pub fn Slip.marks(self) -> Marks { @marking.all() }

fn Slip.read_body(edit self, layout: Layout, printed: Str) {
  last = @last_role(layout)
  alone = layout.first_fit(printed, last)

  // What's ignored doesn't use up the start of a line, and may be wrapped itself.
  if alone?.role is some(:ignore) { return }
  (line, fit) = @joiner.complete(layout, printed, alone, last)
  Fit { role, found } = take fit else {
    // Text only wraps where there can be items.
    is_unread = last is :item and not @joiner.read_wrapped(layout, line)
    if is_unread and @section is :items { @report(:unread_line, line) }
    return
  }

  match role {
    :ignore => {}
    :total => {
      @report_lone_minus(found, line)
      @read_total(found.amount(), line)
    }
    :tip => {
      @report_lone_minus(found, line)
      @read_tip(found.amount())
    }
    :tax => @read_tax(found)
    else => {
      @joiner.add(Entry { role, found, line })
      if role.is_quantity_line() { return }
      @section = :items
      @marking.note_item(layout, printed)
    }
  }
}

// The last role to try in this section. Nothing above the header's end is part of the sale, and the
// payments and tax summaries below the total only look like items and taxes.
fn Slip.last_role(self, layout: Layout) -> Role {
  match @section {
    :header if layout.has(:header_end) => :total
    :header | :items => :item
    :footer => :tip
  }
}

// Reads a line that's about the receipt as a whole, and returns whether it was one.
fn Slip.read_heading(edit self, layout: Layout, line: Str) -> Bool {
  ends_header = @section is :header and layout.matches(:header_end, line)
  if ends_header { @section = :items }

  found = layout.find(:header, line) else return ends_header
  if @number is some(first) and found.number is some(number) and number != first {
    @report(:conflict, line)
  }

  if @number is none { @number = found.number }
  if @time is none { @time = found.time }
  true
}

// A minus that's apart from a total or a tip may be its sign, or just a dash, so someone has to
// look.
fn Slip.report_lone_minus(edit self, found: Match, line: Str) {
  if found.has_lone_minus { @report(:unread_line, line) }
}

fn Slip.read_total(edit self, cents: Cents, line: Str) {
  claim @problems == match old @totals.first {
    some(earlier) if cents - earlier != 0 and cents - earlier != old @totals.later_tip_cents =>
      old @problems + [Problem { kind: :conflict, line }]
    else => old @problems
  }

  @section = :footer
  @joiner.interrupt()
  if not @totals.add_total(cents) { @report(:conflict, line) }
}

fn Slip.read_tip(edit self, cents: Cents) {
  @joiner.interrupt()
  @totals.add_tip(cents)
}

fn Slip.read_tax(edit self, found: Match) {
  @joiner.interrupt()
  @taxes.push(Tax { name: found.name_or_label(), cents: found.amount() })
}

fn Slip.report(edit self, kind: ProblemKind, line: Str) { @problems.push(Problem { kind, line }) }

// Text with a total is answered even if its beginning is missing, so that no sale goes unnoticed.
// So is text that filled the slip, since its total wouldn't have been read.
pub fn Slip.is_receipt(self) -> Bool { @has_begun or @has_total() or @transcript.is_full }

// Only this may be dropped. A line that was too long to read may have held a whole receipt.
pub fn Slip.is_noise(self) -> Bool { not @is_receipt() and not @transcript.has_long_line }

pub fn Slip.has_total(self) -> Bool { @totals.first is not none }

pub type Ending = whole | cut_short

pub fn Slip.finish(take self, ending: Ending, verdict: Verdict) -> Receipt {
  claim if result.status is :good { adds_up(result) and result.problems.is_empty() }

  // Half a receipt is never good.
  claim if result.status is :good { (old self).has_begun and ending is :whole }

  // It's set apart, or unclear, as the verdict on its marks says.
  claim result.status.is_sale() == not verdict.marks.has_any()
  claim if verdict.is_unclear { result.is_unclear() }

  // A good sale shows every item, extra, discount and void that was read, once each. So one that
  // found no item keeps the sale from being good, even if it's free.
  claim if result.status is :good {
    entries_in(result.items, result.discounts) == count_to_show((old self).joiner.entries)
  }

  // In a good sale, each quantity line was taken, and each unit price agrees with its line.
  claim if result.status is :good { have_right_quantities_and_prices((old self).joiner.entries) }

  // Each of its tips is counted once, whatever its status is.
  claim result.shows_tips((old self).tips())

  // It has the taxes and the total that were read, and nothing was wrong with any of its lines.
  claim result.taxes == (old self).taxes and result.total_cents == (old self).totals.first
  claim if result.status is :good {
    (old self).problems.is_empty()
      and not (old self).transcript.is_full
      and not (old self).transcript.has_long_line
  }

  @joiner.interrupt()
  for line in copy @joiner.leftovers { @report(:unread_line, line) }

  is_too_long = @transcript.is_too_long()
  var draft = Draft {
    marks: verdict.marks,
    number: take @number,
    time: take @time,
    taxes: take @taxes,
    tips: @totals.tips,
    total_cents: @totals.first,
    problems: take @problems,
    lines: (take @transcript).into_lines(),
  }

  entries.itemize(edit draft, @joiner.entries)
  if not @has_begun { draft.problems.push(Problem { kind: :no_begin }) }
  if ending is :cut_short { draft.problems.push(Problem { kind: :cut_short }) }
  if verdict.is_unclear { draft.problems.push(Problem { kind: :unclear_mark }) }
  if is_too_long { draft.problems.push(Problem { kind: :too_long }) }
  receipt.judge(draft)
}

// ## Terms for the claims

pub spec fn Slip.tips(self) -> [Cents] { @totals.tips }

pub spec fn gains_one_at_most(before: [Cents], after: [Cents]) -> Bool {
  before.is_prefix_of(after) and after.size <= before.size + 1
}

// This says nothing of a line that may be the end of a wrapped one.
pub spec fn gains_tip_in(layout: Layout, line: Str, before: Slip, after: Slip) -> Bool {
  before.joiner.has_start()
    or after.tips()
      == before.tips() + if after.transcript.is_full { [] } else { before.tips_in(layout, line) }
}

// A line is a tip if it fits that role and none that's tried first, unless it's in the header.
spec fn Slip.tips_in(self, layout: Layout, line: Str) -> [Cents] {
  cents = layout.find(:tip, line)?.cents else return []
  is_taken = Marks.in_line(layout, line).has_any()
    or layout.matches(:header, line)
    or layout.matches(:ignore, line)
    or layout.matches(:total, line)
    or (@section is :header and layout.has(:header_end))
  if is_taken { [] } else { [cents] }
}

// Whether a line has one of these roles by itself. An item or a total may end a wrapped tip.
spec fn is_never_tip(layout: Layout, line: Str) -> Bool {
  not layout.matches(:total, line)
    and not layout.matches(:tip, line)
    and (layout.matches(:tax, line)
      or layout.matches(:subtotal, line)
      or layout.matches(:void, line)
      or layout.matches(:sale_discount, line)
      or layout.matches(:discount, line)
      or layout.matches(:extra, line)
      or layout.matches(:quantity_after, line)
      or layout.matches(:quantity_before, line))
}

// The rule for what has to be answered is written out again, so that one edit can't change both.
pub spec fn Slip.is_open(self) -> Bool {
  @has_begun or @totals.first is not none or @transcript.is_full
}

pub spec fn Slip.is_owed_answer(self) -> Bool { @is_open() or @transcript.has_long_line }
