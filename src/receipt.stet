// The answer for one receipt. Only this module can make one, so only it decides what's good.
import json { Json }
import ./basket { Basket, Charge, Item }
import ./marks { Marks }
import ./numbers { Cents }

pub type Status = good | review | reprint | practice | other
pub Status is Json

pub spec fn Status.is_sale(self) -> Bool { self is :good | :review }

pub type ProblemKind =
  | no_begin      // The receipt's first line is missing.
  | cut_short     // Its end is missing.
  | unclear_mark  // A mark may be its own, or that of the receipt above or below.
  | no_total
  | total_mismatch
  | price_mismatch  // A line's amount isn't its quantity times its unit price.
  | conflict        // It has two different numbers, or totals that tips don't explain.
  | unread_line     // A line among the items fits no pattern, or an amount's sign is unclear.
  | unmatched_extra
  | unmatched_discount
  | unmatched_void
  | unmatched_quantity
  | too_long  // It has too much text, or one of its lines does.

pub data Problem { kind: ProblemKind, line: Text? = none }
pub Problem is Json

pub data Tax { name: Text, cents: Cents }
pub Tax is Json

// All that was read from a receipt, before it's judged.
pub data Draft {
  marks: Marks = Marks {},
  number: Text? = none,
  time: Text? = none,
  basket: Basket = Basket.new(),
  taxes: List<Tax> = [],
  tips: List<Cents> = [],
  total_cents: Cents? = none,
  problems: List<Problem> = [],
  lines: List<Text> = [],
}

pub type Receipt {
  pub readonly status: Status,
  pub readonly number: Text?,
  pub readonly time: Text?,
  pub readonly items: List<Item>,
  pub readonly discounts: List<Charge>,
  pub readonly taxes: List<Tax>,
  pub readonly total_cents: Cents?,
  pub readonly computed_cents: Int,
  pub readonly tip_cents: Int?,  // The staff's money, which is no part of the sale.
  pub readonly problems: List<Problem>,
  pub readonly lines: List<Text>?,  // The printed text, if there are problems.
}

pub Receipt is Json

pub spec fn Receipt.is_unclear(self) -> Bool { @problems.has(Problem { kind: :unclear_mark }) }

pub spec fn Receipt.shows_tips(self, tips: [Cents]) -> Bool {
  match @tip_cents {
    none => tips.is_empty()
    some(cents) => not tips.is_empty() and cents == tips.sum()
  }
}

// The sum is written out here again, so that a slip in the basket's own sums can't change both.
spec fn amount_due(receipt: Receipt) -> Int {
  receipt.items.sum(item => if item.is_voided { 0 } else { item_due(item) })
    + charges_due(receipt.discounts)
    + receipt.taxes.sum(tax => tax.cents)
}

spec fn item_due(item: Item) -> Int {
  item.cents + charges_due(item.extras) + charges_due(item.discounts)
}

spec fn charges_due(charges: [Charge]) -> Int {
  charges.sum(charge => if charge.is_voided { 0 } else { charge.cents })
}

pub spec fn adds_up(receipt: Receipt) -> Bool {
  receipt.total_cents is some(total) and total == amount_due(receipt)
}

pub fn judge(draft: Draft) -> Receipt {
  // A sale is good exactly when it adds up to the cent, and nothing else was wrong with it.
  claim (result.status is :good)
    == (adds_up(result) and draft.problems.is_empty() and not draft.marks.has_any())
  claim if result.status is :good { result.problems.is_empty() }

  // A marked receipt is never a new sale, and an unmarked one always is.
  claim result.status.is_sale() == not draft.marks.has_any()
  claim (result.status is :reprint) == draft.marks.is_reprint

  // The answer holds what was read. Nothing is adjusted to make it add up.
  claim result.items == draft.basket.items and result.discounts == draft.basket.discounts
  claim result.taxes == draft.taxes and result.total_cents == draft.total_cents
  claim draft.problems.is_prefix_of(result.problems)

  // Each tip is counted once, and none of them as the owner's money.
  claim result.shows_tips(draft.tips) and result.computed_cents == amount_due(result)

  computed_cents = draft.basket.net_cents() + draft.taxes.sum(tax => Int(tax.cents))
  var problems = draft.problems
  match draft.total_cents {
    none => problems.push(Problem { kind: :no_total })
    some(total) => if total != computed_cents { problems.push(Problem { kind: :total_mismatch }) }
  }

  status = status_of(draft.marks, problems)
  Receipt {
    status,
    number: draft.number,
    time: draft.time,
    items: draft.basket.items,
    discounts: draft.basket.discounts,
    taxes: draft.taxes,
    total_cents: draft.total_cents,
    computed_cents,
    tip_cents: if draft.tips.is_empty() { none } else { draft.tips.sum(cents => Int(cents)) },
    problems,
    lines: if problems.is_empty() { none } else { draft.lines },
  }
}

fn status_of(marks: Marks, problems: [Problem]) -> Status {
  if marks.is_reprint { return :reprint }
  if marks.is_practice { return :practice }
  if marks.is_other { return :other }
  if problems.is_empty() { :good } else { :review }
}
