// The lines of a receipt that fill its basket.
import ./basket { Basket, Charge, Item, LineBelow, Target }
import ./layout { Role }
import ./names { Name }
import ./numbers
import ./pattern { Match }
import ./receipt { Draft, Problem, ProblemKind }

// An item, an extra, a discount, a void, a subtotal or a quantity line.
pub data Entry { role: Role, found: Match, line: Text, has_quantity_line: Bool = false }

// Only an item or a void takes a quantity line, and only one, whose fields differ at most in sign.
pub spec fn can_take_quantity(entry: Entry, given: Match) -> Bool {
  entry.role is :item | :void
    and not entry.has_quantity_line
    and (if entry.found.quantity is some(own) {
      given.quantity is some(other) and own.units.abs() == other.units.abs()
    })
    and (if entry.found.unit_cents is some(own) and given.unit_cents is some(other) {
      own == other or own == -other
    })
}

// The entry with the given quantity and unit price, where it has none of its own.
pub spec fn with_quantity(entry: Entry, given: Match) -> Entry {
  own = entry.found
  quantity = if own.quantity is none { given.quantity } else { own.quantity }
  unit_cents = if own.unit_cents is none { given.unit_cents } else { own.unit_cents }
  Entry { ..entry, found: Match { ..own, quantity, unit_cents }, has_quantity_line: true }
}

// Takes a quantity line's fields as if they were on this entry's own line, or else returns false.
pub fn Entry.take_quantity(edit self, given: Match) -> Bool {
  claim result == can_take_quantity(old self, given)
  claim self == if result { with_quantity(old self, given) } else { old self }

  if @role is not :item | :void or @has_quantity_line { return false }
  if @found.quantity is some(own) and own.abs() != given.quantity?.abs() { return false }
  if not numbers.prices_agree(@found.unit_cents, given.unit_cents) { return false }

  @found.quantity = @found.quantity else given.quantity
  @found.unit_cents = @found.unit_cents else given.unit_cents
  @has_quantity_line = true
  true
}

// How many of the entries have to show in the sale. A subtotal doesn't.
pub spec fn count_to_show(entries: [Entry]) -> Int {
  entries.count(entry => entry.role is not :subtotal)
}

// Whether a line's quantity times its unit price is a cent or more from its amount, signs aside.
spec fn is_mispriced(entry: Entry) -> Bool {
  entry.found.quantity is some(quantity)
    and entry.found.unit_cents is some(price)
    and entry.found.cents is some(cents)
    and ((quantity.units * price).abs() - 1000 * cents.abs()).abs() >= 1000
}

spec fn count_mispriced(entries: [Entry]) -> Int { entries.count(entry => is_mispriced(entry)) }

// No quantity line is left without an item or a void, and no price is wrong.
pub spec fn have_right_quantities_and_prices(entries: [Entry]) -> Bool {
  every entry in entries {
    entry.role is not :quantity_after | :quantity_before and not is_mispriced(entry)
  }
}

// Adds the entries to the draft's basket in order, and reports each one that has the wrong price or
// no item to go to.
pub fn itemize(edit draft: Draft, entries: [Entry]) {
  // Each entry changes the basket once or is reported, and never both. A wrong price is reported
  // besides.
  claim draft.basket.entry_count() + draft.problems.size
    == (old draft).basket.entry_count()
      + (old draft).problems.size
      + count_to_show(entries)
      + count_mispriced(entries)
  claim draft.problems.size >= (old draft).problems.size + count_mispriced(entries)
  claim if draft.problems.is_empty() { have_right_quantities_and_prices(entries) }
  claim (old draft).problems.is_prefix_of(draft.problems)
  claim draft == Draft { ..old draft, basket: draft.basket, problems: draft.problems }

  // An unmatched quantity line changes nothing, so it doesn't end the extras listed below a void.
  lines =
    entries.filter(entry => not entry.role.is_quantity_line()).map(entry => entry.as_line_below())
  var below = lines[..], follows_subtotal = false
  for at, entry in entries {
    invariant draft.basket.entry_count() + draft.problems.size
      == (old draft).basket.entry_count()
        + (old draft).problems.size
        + count_to_show(entries[..at])
        + count_mispriced(entries[..at])
    invariant draft.problems.size >= (old draft).problems.size + count_mispriced(entries[..at])
    invariant if draft.problems.is_empty() { have_right_quantities_and_prices(entries[..at]) }

    if not entry.has_right_price() {
      draft.problems.push(Problem { kind: :price_mismatch, line: entry.line })
    }

    if entry.role is :subtotal | :item { follows_subtotal = entry.role is :subtotal }
    if not entry.role.is_quantity_line() { below = below[1..] }
    if entry.add_to(edit draft.basket, follows_subtotal, below) is some(kind) {
      draft.problems.push(Problem { kind, line: entry.line })
    }
  }
}

fn Entry.has_right_price(self) -> Bool {
  claim result == not is_mispriced(self)

  (some(quantity), some(price), some(cents)) =
    (@found.quantity, @found.unit_cents, @found.cents) else return true
  numbers.comes_to(quantity, cents, price)
}

// Below a void, a register may list an extra as it was first printed, or as a void of its own.
fn Entry.as_line_below(self) -> LineBelow {
  match @role {
    :extra => :extra(Target { name: Name(@found.name_or_label()), cents: @found.cents else 0 })
    :void if @found.name is some(name) => :extra(Target { name: Name(name), cents: @found.cents })
    else => :other
  }
}

fn Entry.add_to(
  self,
  edit basket: Basket,
  follows_subtotal: Bool,
  below: [LineBelow],
) -> ProblemKind? {
  // An entry is reported exactly when it found no place in the basket.
  claim match result {
    none => basket.entry_count()
      == (old basket).entry_count() + if @role is :subtotal { 0 } else { 1 }
    some(_) => basket == old basket
      and @role is :void | :extra | :discount | :quantity_after | :quantity_before
  }

  claim (result is some(:unmatched_quantity)) == (@role is :quantity_after | :quantity_before)

  found = @found
  name = Name(found.name_or_label())
  match @role {
    :subtotal => basket.note_subtotal()
    :quantity_after | :quantity_before => return :unmatched_quantity  // No entry took it.
    :item => {
      quantity = found.quantity else 1
      basket.add_item(Item { name, quantity, unit_cents: found.unit_cents, cents: found.amount() })
    }
    :void => {
      target = Target {
        name: found.name.map(text => Name(text)),
        quantity: found.quantity,
        unit_cents: found.unit_cents,
        cents: found.cents,
      }

      if basket.void(target, below) is :nothing { return :unmatched_void }
    }
    :extra => {
      extra = Charge { name, cents: found.cents else 0 }
      if not basket.add_extra(extra) { return :unmatched_extra }
    }
    :discount | :sale_discount => {
      // Registers print a discount with a minus or without one.
      discount = Charge { name, cents: -found.amount().abs() }
      if @role is :sale_discount {
        basket.add_sale_discount(discount)
      } else if follows_subtotal and found.item is none {
        if not basket.cancel_relisted_discount(discount, none) {
          basket.add_sale_discount(discount)
        }
      } else if not basket.add_discount(discount, found.item.map(text => Name(text))) {
        return :unmatched_discount
      }
    }
    else => panic("an entry can't have this role")
  }

  none
}
