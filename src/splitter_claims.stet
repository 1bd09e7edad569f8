// The claims on `Splitter.read`, by subject. Each function here only calls `read`, so what's proved
// of it is true of every call of `read`. None of them runs, so `stet check --unused` lists them.
part of splitter

spec fn is_marked(layout: Layout, output: Output) -> Bool {
  match output {
    :line(line) => not line.is_blank() and Marks.in_line(layout, line).has_any()
    :overflow(piece) => Marks.in_line(layout, piece).has_any()
    :cut => false
  }
}

spec fn is_line_of(role: Role, layout: Layout, output: Output) -> Bool {
  output is :line(line) and not line.is_blank() and layout.matches(role, line)
}

// A receipt can only share a mark with the next if that one interrupted it, or if it has no total.
spec fn shares_mark(ended: Receipt, next: Slip) -> Bool {
  ended.is_unclear()
    and next.marking.doubt is not none
    and (next.has_begun or ended.total_cents is none)
}

// ## Marks
// marks.stet has the rule. These say what it comes to in the replies.

pub fn Splitter.loses_no_mark(edit self, output: Output) -> Receipt? {
  // A marked line sets apart the receipt that it ends, unless that shares it, or else the open one.
  claim if is_marked(old @layout, output) {
    if result is some(ended) and not @slip.has_begun {
      not ended.status.is_sale() or shares_mark(ended, @slip)
    } else {
      @slip.marks().has_any()
    }
  }

  // A banner above a receipt's first line sets that receipt apart.
  claim if not (old @slip).is_open() and (old @slip).marks().has_any() and @slip.has_begun {
    @slip.marks().has_any()
  }

  // Once there's a mark, it stays until it has set a receipt apart or been shared.
  claim if (old @slip).marks().has_any() {
    match result {
      some(ended) => not ended.status.is_sale() or shares_mark(ended, @slip)
      none => @slip.marks().has_any()
    }
  }

  // A cut leaves nothing to share it with, so it's answered then, and not as a sale.
  claim if (old @slip).marks().has_any() and output is :cut {
    result is some(ended) and not ended.status.is_sale()
  }

  // A receipt's own mark always sets it apart.
  claim if (old @slip).marking.has_own_mark() {
    match result {
      some(ended) => not ended.status.is_sale()
      none => @slip.marking.has_own_mark()
    }
  }

  @read(output)
}

pub fn Splitter.doubts_a_mark_after_a_jam(edit self, output: Output) -> Receipt? {
  spec is_begin = is_line_of(:begin, old @layout, output)
  spec is_end = is_line_of(:end, old @layout, output)

  // Past one that jammed, that of a reprint or a practice receipt may be either's. Both are
  // unclear, and the jammed one is only set apart by a mark of its own.
  spec runs_on = (old @layout).ends_at_next and (old @slip).has_begun
  spec loose = (old @slip).marking.loose
  spec is_shareable = (old @slip).is_open() and (loose.is_reprint or loose.is_practice)
  claim if is_begin and not is_end and is_shareable and not (runs_on and (old @slip).has_total()) {
    result is some(ended)
      and ended.is_unclear()
      and ended.status.is_sale() == not (old @slip).marking.has_own_mark()
      and @slip.marking.doubt is not none
  }

  // So they are if the jammed one has no total, and the banner has a line that ends it.
  claim if is_end and is_shareable and result is some(ended) and ended.total_cents is none {
    ended.is_unclear() and @slip.marking.doubt is not none
  }

  // Any other mark inside an interrupted receipt at least keeps the next from being good.
  claim if result is none and is_marked(old @layout, output) and not is_begin {
    @slip.marking.has_inner_mark
  }

  claim if result is none and (old @slip).marking.has_inner_mark and not is_begin {
    @slip.marking.has_inner_mark
  }

  claim if @slip.has_begun
      and not runs_on
      and (loose.has_any() or (old @slip).marking.has_inner_mark) {
    @slip.marks().has_any() or @slip.marking.doubt is not none
  }

  // A doubt lasts until it has made a receipt unclear, or the paper is cut above that receipt.
  claim if (old @slip).marking.doubt is not none {
    match result {
      some(ended) => ended.is_unclear()
      none => @slip.marking.doubt is not none or output is :cut
    }
  }

  claim if (old @slip).marking.doubt is not none and not (old @slip).is_open() and @slip.has_begun {
    @slip.marking.doubt is not none
  }

  // One with an unclear mark is never good.
  claim if result is some(ended) and ended.is_unclear() { ended.status is not :good }

  @read(output)
}

pub fn Splitter.invents_no_mark(edit self, output: Output) -> Receipt? {
  // A mark in one receipt never sets the next apart.
  claim if (old @slip).is_open() and result is not none and not is_marked(old @layout, output) {
    not @slip.marks().has_any()
  }

  // Only a mark leaves a receipt in doubt.
  claim if @slip.marking.doubt is not none {
    (old @slip).marking.doubt is not none
      or (old @slip).marks().has_any()
      or is_marked(old @layout, output)
  }

  // Nothing but a mark sets a receipt apart, and a mark doesn't outlast its receipt's end.
  claim if not (old @slip).marks().has_any() and not is_marked(old @layout, output) {
    (if result is some(ended) { ended.status.is_sale() })
      and (output is :overflow(_) or not @slip.marks().has_any())
  }

  claim if result is not none and not @slip.has_begun { not @slip.marks().has_any() }

  @read(output)
}

// ## Endings

pub fn Splitter.drops_no_receipt(edit self, output: Output) -> Receipt? {
  spec is_begin = is_line_of(:begin, old @layout, output)
  spec is_end = is_line_of(:end, old @layout, output)

  // A first line opens a receipt, unless it's the last line of the open one too.
  claim if is_begin and not (is_end and (old @slip).is_open()) { @slip.has_begun }
  claim if output is :overflow(_) { @slip.is_owed_answer() }

  // A receipt that has begun stays open until it's answered, and so does text that may be one.
  claim if result is none {
    (if (old @slip).has_begun { @slip.has_begun })
      and (if (old @slip).is_owed_answer() { @slip.is_owed_answer() })
  }

  // It's answered at its last line, at a cut or when the next begins.
  claim if (old @slip).is_open() and is_end { result is not none }
  claim if (old @slip).is_owed_answer() and (output is :cut or (is_begin and not is_end)) {
    result is not none
  }

  @read(output)
}

pub fn Splitter.passes_no_half_receipt(edit self, output: Output) -> Receipt? {
  spec is_begin = is_line_of(:begin, old @layout, output)
  spec is_end = is_line_of(:end, old @layout, output)

  // Half a receipt is never good. A good one had a first line, and ended as the layout says.
  claim if result is some(ended) and ended.status is :good {
    (old @slip).has_begun
      and (is_end
        or (output is :cut and not @layout.has(:end))
        or (is_begin and @layout.ends_at_next))
  }

  claim if @slip.has_begun { is_begin or ((old @slip).has_begun and result is none) }

  @read(output)
}

// ## Tips

pub fn Splitter.keeps_each_tip(edit self, output: Output) -> Receipt? {
  spec is_begin = is_line_of(:begin, old @layout, output)
  spec is_end = is_line_of(:end, old @layout, output)

  // A receipt is answered with its own tips, which its last line may add to. The next has none yet.
  spec tips = (old @slip).tips()
  claim if result is some(ended) {
    @slip.tips().is_empty()
      and (ended.shows_tips(tips)
        or (is_end and @layout.has(:tip) and any last: Cents { ended.shows_tips(tips + [last]) }))
  }

  // Until then it keeps them. Only text that's no receipt is dropped, and its tips go with it.
  claim if result is none {
    if is_begin or output is :cut {
      @slip.tips().is_empty() and not (old @slip).is_owed_answer()
    } else {
      gains_one_at_most(tips, @slip.tips()) and (@layout.has(:tip) or @slip.tips() == tips)
    }
  }

  // No tip between its first line and its last is passed over.
  claim if result is none and not is_begin and output is :line(line) and not line.is_blank() {
    gains_tip_in(@layout, line, old @slip, @slip)
  }

  @read(output)
}
