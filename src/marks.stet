// The marks that say a receipt isn't a new sale.
import ./layout { Layout }

pub data Marks { is_reprint: Bool = false, is_practice: Bool = false, is_other: Bool = false }

// Why a receipt can't be good, if a mark in the one above it may have been its banner.
pub type Doubt =
  | mark_above   // The mark counted for the one above.
  | shared_mark  // It's as likely to be either's, so it sets neither apart.

// What the text above a receipt's first line says about it.
pub data Banner { marks: Marks = Marks {}, doubt: Doubt? = none }

pub fn Marks.in_line(layout: Layout, line: Str) -> Marks {
  claim result.has_any()
    == (layout.matches(:reprint, line)
      or layout.matches(:practice, line)
      or layout.matches(:other, line))
  claim result.is_reprint == layout.matches(:reprint, line)

  Marks {
    is_reprint: layout.matches(:reprint, line),
    is_practice: layout.matches(:practice, line),
    is_other: layout.matches(:other, line),
  }
}

pub fn Marks.has_any(self) -> Bool { @is_reprint or @is_practice or @is_other }

pub fn Marks.add(edit self, more: Marks) {
  @is_reprint = @is_reprint or more.is_reprint
  @is_practice = @is_practice or more.is_practice
  @is_other = @is_other or more.is_other
}

pub spec fn includes(marks: Marks, part: Marks) -> Bool {
  (marks.is_reprint or not part.is_reprint)
    and (marks.is_practice or not part.is_practice)
    and (marks.is_other or not part.is_other)
}

pub spec fn union(marks: Marks, more: Marks) -> Marks {
  Marks {
    is_reprint: marks.is_reprint or more.is_reprint,
    is_practice: marks.is_practice or more.is_practice,
    is_other: marks.is_other or more.is_other,
  }
}
