// The marks that say a receipt isn't a new sale, and the rule on whose each one is.
//
// A mark may be printed inside a receipt, or above it as a banner. So after a paper jam, one
// between two receipts may be either's. A `Marking` notes where each mark was, and when its slip
// ends, it rules on which of them count for that slip and what the next one is told.
import ./layout { Layout }

pub data Marks { is_reprint: Bool = false, is_practice: Bool = false, is_other: Bool = false }

pub fn Marks.in_line(layout: Layout, line: Str) -> Marks {
  claim result.has_any()
    == (layout.matches(:reprint, line)
      or layout.matches(:practice, line)
      or layout.matches(:other, line))
  claim result.is_reprint == layout.matches(:reprint, line)

  Marks {
    is_reprint: layout.matches(:reprint, line),
    is_practice: layout.matches(:practice, line),
    is_other: layout.matches(:other, line),
  }
}

pub fn Marks.has_any(self) -> Bool { @is_reprint or @is_practice or @is_other }

pub fn Marks.add(edit self, more: Marks) {
  @is_reprint = @is_reprint or more.is_reprint
  @is_practice = @is_practice or more.is_practice
  @is_other = @is_other or more.is_other
}

pub spec fn includes(marks: Marks, part: Marks) -> Bool {
  (marks.is_reprint or not part.is_reprint)
    and (marks.is_practice or not part.is_practice)
    and (marks.is_other or not part.is_other)
}

spec fn union(marks: Marks, more: Marks) -> Marks {
  Marks {
    is_reprint: marks.is_reprint or more.is_reprint,
    is_practice: marks.is_practice or more.is_practice,
    is_other: marks.is_other or more.is_other,
  }
}

// ## Where each mark was

// Why a receipt can't be good, if a mark in the one above it may have been its banner.
pub type Doubt =
  | mark_above   // The mark counted for the one above.
  | shared_mark  // It's as likely to be either's, so it sets neither apart.

// What the text above a receipt's first line says about it.
pub data Banner { marks: Marks = Marks {}, doubt: Doubt? = none }

// How far a slip has come. Only a receipt that has begun can have a first item.
type Stage = outside_receipt | above_first_item | below_first_item

// The marks of one slip.
pub type Marking {
  stage: Stage = :outside_receipt,
  pub readonly own: Marks = Marks {},  // Those above its first item, once it has one.
  pub readonly loose: Marks = Marks {},  // The rest, which may be the next receipt's banner.
  pub readonly has_inner_mark: Bool = false,  // Whether a mark was printed below its first line.
  pub readonly doubt: Doubt? = none,  // This was left by the slip above.
  last_piece: Text = "",  // The piece of a long line that came last, if no line has followed it.
}
  claim @stage is :below_first_item or not @own.has_any()
  claim if @has_inner_mark { @own.has_any() or @loose.has_any() }

pub fn Marking.new(banner: Banner) -> Marking {
  Marking { loose: banner.marks, doubt: banner.doubt }
}

// The same, for a receipt whose first line this is.
pub fn Marking.begin(banner: Banner, layout: Layout, line: Str) -> Marking {
  var loose = banner.marks
  loose.add(Marks.in_line(layout, line))
  Marking { stage: :above_first_item, loose, doubt: banner.doubt }
}

pub fn Marking.all(self) -> Marks {
  claim result == union(@own, @loose)

  var marks = @own
  marks.add(@loose)
  marks
}

pub spec fn Marking.has_begun(self) -> Bool { @stage is not :outside_receipt }

pub fn Marking.has_item(self) -> Bool { @stage is :below_first_item }

// Whether it has a mark that sets its slip apart however that ends.
pub spec fn Marking.has_own_mark(self) -> Bool { @own.has_any() or @loose.is_other }

// Returns whether the line has a mark.
pub fn Marking.read_line(edit self, layout: Layout, line: Str) -> Bool {
  marks = Marks.in_line(layout, line)
  @add(marks)
  @last_piece.clear()
  marks.has_any()
}

// A mark may lie across the break between two pieces of a long line.
pub fn Marking.read_piece(edit self, layout: Layout, piece: Str) {
  @add(Marks.in_line(layout, piece))
  if not @last_piece.is_empty() { @add(Marks.in_line(layout, @last_piece + piece)) }
  @last_piece = piece
}

fn Marking.add(edit self, marks: Marks) {
  @loose.add(marks)
  if marks.has_any() { @has_inner_mark = true }
}

// Once a receipt has an item, the marks above that can only be its own. A last line that looks like
// an item may be part of a banner, so it doesn't count.
pub fn Marking.note_item(edit self, layout: Layout, line: Str) {
  if @stage is not :above_first_item or layout.matches(:end, line) { return }
  @stage = :below_first_item
  @own = @loose
  @loose = Marks {}
}

// ## Whose they are

// The marks that set a slip apart, and whether it has the problem `unclear_mark`.
pub data Verdict { marks: Marks, is_unclear: Bool }

// What's decided when a slip ends, for that slip and for the one below it.
pub data Ruling { verdict: Verdict, next: Banner }

// A mark can't be the banner of a receipt on other paper.
pub fn Marking.at_cut(self) -> Ruling { @ruling(Banner {}) }

// A receipt with no total may have jammed, and its last line be that of the next one's banner.
pub fn Marking.at_last_line(self, has_total: Bool) -> Ruling {
  is_shared = not has_total and @has_shareable_mark()
  @ruling(if is_shared { Banner { doubt: :shared_mark } } else { Banner {} })
}

// The next receipt has begun. This slip `runs_on` if its layout says that receipts end that way.
pub fn Marking.at_next_receipt(self, is_receipt: Bool, has_total: Bool, runs_on: Bool) -> Ruling {
  next = if not is_receipt {
    Banner { marks: @loose, doubt: @doubt }
  } else if runs_on and (has_total or @is_report()) {
    Banner {}
  } else if @has_shareable_mark() {
    Banner { doubt: :shared_mark }
  } else if @may_have_banner() {
    Banner { doubt: :mark_above }
  } else {
    Banner {}
  }

  @ruling(next)
}

// A report or a canceled sale needs no total to keep its mark.
fn Marking.is_report(self) -> Bool {
  @all() == Marks { is_other: true } and @doubt is not some(:shared_mark)
}

// Whether a mark is as likely to be the next receipt's banner, if this one jammed. Reports and
// canceled sales often have no last line, so their marks don't count.
fn Marking.has_shareable_mark(self) -> Bool {
  is_handed_down = @doubt is some(:shared_mark) and not @has_item()
  @loose.is_reprint or @loose.is_practice or is_handed_down
}

// Even a mark above the first item may be a banner, whose next line only looks like an item.
fn Marking.may_have_banner(self) -> Bool {
  @loose.has_any() or @has_inner_mark or (@doubt is not none and not @has_item())
}

fn Marking.ruling(self, next: Banner) -> Ruling {
  spec is_shared = next.doubt is some(:shared_mark)

  // Every mark sets the slip apart, but for one that it shares with the next.
  claim result.verdict.marks.has_any() == if is_shared { @has_own_mark() } else { @all().has_any() }
  claim result.verdict.is_unclear == (is_shared or @doubt is not none)

  all = @all()
  verdict = if next.doubt is some(:shared_mark) {
    Verdict { marks: Marks { ..@own, is_other: all.is_other }, is_unclear: true }
  } else {
    Verdict { marks: all, is_unclear: @doubt is not none }
  }

  Ruling { verdict, next }
}
