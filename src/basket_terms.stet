// The terms that the basket's claims use. They restate the rules apart from the code, so that one
// slip can't change both.
part of basket

spec fn units_taken(items: [Item], index: Int) -> Int {
  items.sum(item => if item.part_of == index { item.quantity.units } else { 0 })
}

spec fn cents_taken(items: [Item], index: Int) -> Int {
  items.sum(item => if item.part_of == index { item.cents } else { 0 })
}

// Nothing but the item at this index has changed.
spec fn changes_only(index: Int, before: Basket, after: Basket) -> Bool {
  0 <= index < before.items.size
    and after.items.size == before.items.size
    and after.discounts == before.discounts
    and every i in 0..before.items.size { i == index or after.items[i] == before.items[i] }
}

// How many printed entries a sale accounts for: one for each item, extra and discount, and one more
// for each of those that was voided. A voided part only accounts for its void.
pub spec fn entries_in(items: [Item], discounts: [Charge]) -> Int {
  items.sum(item => entries_in_item(item)) + entries_in_charges(discounts)
}

spec fn entries_in_item(item: Item) -> Int {
  (if item.is_voided and item.part_of is none { 2 } else { 1 })
    + entries_in_charges(item.extras)
    + entries_in_charges(item.discounts)
}

spec fn entries_in_charges(charges: [Charge]) -> Int {
  charges.sum(charge => if charge.is_voided { 2 } else { 1 })
}

pub spec fn Basket.entry_count(self) -> Int { entries_in(@items, @discounts) }

// ## Discounts

// A discount belongs to the item that it names, or else to the one above it. It never goes to one
// that's voided or is worth less than it.
spec fn belongs_to(discount: Charge, item_name: Name?, basket: Basket, index: Int) -> Bool {
  0 <= index < basket.items.size
    and not basket.items[index].is_voided
    and basket.items[index].net_cents() >= -discount.cents
    and if item_name is some(name) {
      basket.items[index].name.is_same_as(name)
    } else {
      basket.current == index
    }
}

// Whether a discount is one of those of the item that was voided just above it.
spec fn is_relisted_discount(discount: Charge, item_name: Name?, basket: Basket) -> Bool {
  basket.current is some(above)
    and basket.items[above].is_voided
    and (if item_name is some(name) { basket.items[above].name.is_same_as(name) })
    and has_match(
      Target { name: discount.name, cents: discount.cents },
      basket.items[above].discounts,
    )
}

// One of that voided item's discounts has been canceled, and nothing else has changed.
spec fn cancels_relisted_discount(discount: Charge, before: Basket, after: Basket) -> Bool {
  before.current is some(above)
    and changes_only(above, before, after)
    and after.items[above]
      == Item { ..before.items[above], discounts: after.items[above].discounts }
    and cancels_one(
      Target { name: discount.name, cents: discount.cents },
      before.items[above].discounts,
      after.items[above].discounts,
    )
}

// ## Voids

// A void matches an item that's still in the sale and agrees with all that the void says. Its
// amount can be the item's own, or include the extras and discounts. Its signs don't matter.
spec fn is_match(target: Target, item: Item) -> Bool {
  not item.is_voided
    and (if target.name is some(name) { item.name.is_same_as(name) })
    and (if target.quantity is some(quantity) {
      quantity == item.quantity or quantity == -item.quantity
    })
    and not has_other_price(target, item)
    and (if target.cents is some(cents) {
      cents.abs() == item.cents.abs() or cents.abs() == item.net_cents().abs()
    })
}

spec fn has_other_price(target: Target, item: Item) -> Bool {
  target.unit_cents is some(own)
    and item.unit_cents is some(other)
    and own != other
    and own != -other
}

spec fn part_size(target: Target) -> Int { (target.quantity?.units else 1000).abs() }

// A void with a name and an amount can be for part of a larger line that isn't a return. That
// part's share is less than a cent from the amount, and the rest is still worth the line's
// discounts.
spec fn is_part_match(target: Target, item: Item) -> Bool {
  target.name is some(name)
    and target.cents is some(cents)
    and not item.is_voided
    and item.name.is_same_as(name)
    and not has_other_price(target, item)
    and item.cents >= 0
    and 0 < part_size(target) < item.quantity.units
    and (item.cents * part_size(target) - cents.abs() * item.quantity.units).abs()
      < item.quantity.units
    and if item.discounts.any(discount => not discount.is_voided) {
      item.net_cents() >= cents.abs()
    }
}

// The item at this index has lost the void's quantity and amount to a voided part at the end of the
// list, and nothing else has changed.
spec fn cancels_part(index: Int, target: Target, before: Basket, after: Basket) -> Bool {
  source = before.items.get(index) else return false
  left = after.items.get(index) else return false
  part = after.items.last() else return false

  is_part_match(target, source)
    and after.items == before.items.with_item_at(index, left) + [part]
    and after.discounts == before.discounts
    and left == Item { ..source, quantity: left.quantity, cents: left.cents }
    and part == Item {
      name: source.name,
      quantity: part.quantity,
      unit_cents: source.unit_cents,
      cents: part.cents,
      is_voided: true,
      part_of: index,
    }
    and part.quantity.units == part_size(target)
    and part.cents == target.cents?.abs()
    and left.quantity.units + part.quantity.units == source.quantity.units
    and left.cents + part.cents == source.cents
}

// A void that has no name needs an amount to match an extra or a discount.
spec fn is_charge_match(target: Target, charge: Charge) -> Bool {
  not charge.is_voided
    and (target.name is not none or target.cents is not none)
    and (if target.name is some(name) { charge.name.is_same_as(name) })
    and (if target.cents is some(cents) { cents.abs() == charge.cents.abs() })
}

spec fn has_match(target: Target, charges: [Charge]) -> Bool {
  any charge in charges { is_charge_match(target, charge) }
}

spec fn has_charge_match(target: Target, item: Item) -> Bool {
  has_match(target, item.extras) or has_match(target, item.discounts)
}

spec fn has_extra_in_sale(target: Target, item: Item) -> Bool {
  not item.is_voided and has_match(target, item.extras)
}

// One charge that matches the void has been canceled, and the others are as they were.
spec fn cancels_one(target: Target, before: [Charge], after: [Charge]) -> Bool {
  any i in 0..before.size {
    is_charge_match(target, before[i])
      and after == before.with_item_at(i, Charge { ..before[i], is_voided: true })
  }
}

// The same, for an item's extras and discounts together.
spec fn cancels_one_of(target: Target, before: Item, after: Item) -> Bool {
  (after == Item { ..before, extras: after.extras }
      and cancels_one(target, before.extras, after.extras))
    or (after == Item { ..before, discounts: after.discounts }
      and cancels_one(target, before.discounts, after.discounts))
}

// An extra has been canceled on the last item that has one to match, which isn't above `first`.
spec fn cancels_extra_from(first: Int, target: Target, before: Basket, after: Basket) -> Bool {
  any i in first..before.items.size {
    changes_only(i, before, after)
      and not before.items[i].is_voided
      and after.items[i] == Item { ..before.items[i], extras: after.items[i].extras }
      and cancels_one(target, before.items[i].extras, after.items[i].extras)
      and every j in i + 1..before.items.size { not has_extra_in_sale(target, before.items[j]) }
  }
}

// Whether the void repeats an extra or a discount of the item that was voided just above it.
spec fn continues_void(target: Target, basket: Basket) -> Bool {
  basket.current is some(above)
    and basket.items[above].is_voided
    and has_charge_match(target, basket.items[above])
}
