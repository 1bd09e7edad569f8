// A receipt's total and its tips. They're kept together, since a later total may add the tips.
import ./numbers { Cents }

pub type Totals {
  pub readonly first: Cents? = none,
  pub readonly tips: List<Cents> = [],
  pub readonly later_tip_cents: Int = 0,  // The sum of the tips below the first total.
}
  claim @first is not none or @later_tip_cents == 0

pub fn Totals.new() -> Totals { Totals {} }

// Returns whether this total agrees with the first. A card slip often repeats that, or adds its
// tips to it. Any other total may be from another receipt.
pub fn Totals.add_total(edit self, cents: Cents) -> Bool {
  first = @first else cents
  @first = first
  cents == first or cents == first + @later_tip_cents
}

pub fn Totals.add_tip(edit self, cents: Cents) {
  @tips.push(cents)
  if @first is not none { @later_tip_cents += cents }
}
