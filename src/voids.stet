// Finds what a void is for, and cancels it.
part of basket

// What a void's line says about its target. What it leaves out can be anything.
pub data Void {
  name: Name? = none,
  quantity: Quantity? = none,
  unit_cents: Cents? = none,
  cents: Cents? = none,
}

fn Void.of(charge: Charge) -> Void { Void { name: charge.name, cents: charge.cents } }

// Registers print a void with a minus or without one.
fn Void.is_for_amount(self, cents: Int) -> Bool { (@cents else return true).abs() == cents.abs() }

fn Void.has_only_amount(self) -> Bool { @name is none and @quantity is none and @cents is not none }

fn Void.is_for_item(self, item: Item, cents: Int) -> Bool {
  not item.is_voided
    and @is_for_amount(cents)
    and (@quantity is none or @quantity?.abs() == item.quantity.abs())
    and numbers.prices_agree(@unit_cents, item.unit_cents)
    and item.answers_to(@name)
}

fn Void.part(self) -> Quantity { (@quantity else 1).abs() }

fn Void.is_for_part_of(self, item: Item) -> Bool {
  claim result == is_part_match(self, item)

  (some(name), some(cents)) = (@name, @cents) else return false
  not item.is_voided
    and 0 < @part() < item.quantity
    and item.cents >= 0
    and item.name.is_same_as(name)
    and numbers.prices_agree(@unit_cents, item.unit_cents)
    and numbers.comes_to(@part(), cents, price: item.cents, per: item.quantity)
    and (item.net_cents() >= cents.abs() or item.discounts.all(discount => discount.is_voided))
}

fn Void.is_for_charge(self, charge: Charge) -> Bool {
  not charge.is_voided
    and @is_for_amount(charge.cents)
    and if @name is some(name) { charge.name.is_same_as(name) } else { @cents is not none }
}

pub type Voided = item(Int) | part(Int) | charge | nothing

// `below` has what each of the later lines would cancel, if it were listing an extra of the item.
pub fn Basket.void(edit self, void: Void, below: [Void?]) -> Voided {
  spec before = old @items

  // A void cancels at most one item, and never removes or brings back one. It only adds a part.
  claim @items.size == before.size + if result is :part(_) { 1 } else { 0 }
  claim every i in 0..before.size {
    @items[i].is_voided == (before[i].is_voided or result == :item(i))
  }

  // That item matches the void, and nothing else changes.
  claim if result is :item(index) {
    changes_only(index, old self, self)
      and is_match(void, before[index])
      and @items[index] == Item { ..before[index], is_voided: true }
  }

  // Or else it cancels one extra or discount that matches, and nothing else changes. That's never
  // on an item that was voided further up.
  claim if result is :charge {
    (@items == before and cancels_one(void, old @discounts, @discounts))
      or any i in 0..before.size {
        changes_only(i, old self, self)
          and cancels_one_of(void, before[i], @items[i])
          and if is_repeat(void, old self) { old @current == i } else { not before[i].is_voided }
      }
  }

  // It never cancels an item's discount if one of that item's extras matches.
  claim every i in 0..before.size {
    if has_match(void, before[i].extras) { @items[i].discounts == before[i].discounts }
  }

  // A void only cancels a part, or goes unused, if nothing whole in the sale matches it.
  claim if result is :part(_) | :nothing {
    not has_match(void, @discounts) and every item in before {
      item.is_voided or not (is_match(void, item) or has_charge_match(void, item))
    }
  }

  // The part comes off the latest item that it can. If there's none, nothing changes.
  claim if result is :part(index) {
    cancels_part(index, void, old self, self)
      and every i in index + 1..before.size { not is_part_match(void, before[i]) }
  }

  claim if result is :nothing {
    self == old self and every item in before { not is_part_match(void, item) }
  }

  // What's left of a line is never empty, and never becomes a refund.
  claim if result is :part(index) { @items[index].quantity > 0 and @items[index].cents >= 0 }

  // A void with only an amount never passes over an extra to cancel an item that came before it,
  // unless that item's extras are listed below.
  spec is_bare = void.name is none and void.quantity is none and void.cents is not none
  claim if is_bare and result is :item(index) and before[index].count_listed(below) == 0 {
    every i in index..before.size { not has_extra_in_sale(void, before[i]) }
  }

  // An item that matches is always canceled, unless the void is part of the one above it, or has
  // only an amount and cancels an extra that came after such an item.
  claim if is_repeat(void, old self) {
    result is :charge
  } else if before.any(item => is_match(void, item)) and result is not :item(_) {
    is_bare and any i in 0..before.size {
      is_match(void, before[i]) and cancels_extra_from(i, void, old self, self)
    }
  }

  // The lines below a void are about the item or the part that it canceled.
  claim match result {
    :item(index) => @current == index
    :part(_) => @current == before.size
    :charge | :nothing => @current == old @current
  }

  claim @entry_count() == (old self).entry_count() + if result is :nothing { 0 } else { 1 }

  // Some registers follow an item's void with one for each of its extras.
  if @current is some(index) and @items[index].is_voided and @items[index].void_charge(void) {
    return :charge
  }

  if @find_voided(void, below) is some(index) {
    // An amount alone is for whatever came last, unless the extras below it show which item.
    is_unsure = void.has_only_amount() and @items[index].count_listed(below) == 0
    if is_unsure and @void_extra_from(index, void) { return :charge }
    @items[index].is_voided = true
    @current = index
    return :item(index)
  }

  for index in reverse 0..@items.size {
    invariant self == old self

    // The items that were passed over had nothing for this void, which `:nothing` has to show.
    invariant every i in index..before.size {
      before[i].is_voided or not has_charge_match(void, before[i])
    }

    if not @items[index].is_voided and @items[index].void_charge(void) { return :charge }
  }

  if void_last(edit @discounts, void) { return :charge }
  index = @find_part(void) else return :nothing
  @void_part(index, void)
  :part(index)
}

fn Basket.find_part(self, void: Void) -> Int? {
  claim if result is some(index) {
    0 <= index < @items.size and is_part_match(void, @items[index])
  }

  claim every i in (result else -1) + 1..@items.size { not is_part_match(void, @items[i]) }

  for index in reverse 0..@items.size {
    if void.is_for_part_of(@items[index]) { return index }
  }

  none
}

fn Basket.void_part(edit self, index: Int, void: Void) {
  proved require 0 <= index < @items.size and is_part_match(void, @items[index])
  claim cancels_part(index, void, old self, self) and @current == (old @items).size
  claim @items[index].quantity > 0 and @items[index].cents >= 0
  claim @entry_count() == (old self).entry_count() + 1

  edit item = @items[index]
  part = Item {
    name: item.name,
    quantity: void.part(),
    unit_cents: item.unit_cents,
    cents: (void.cents else panic("a part has an amount")).abs(),
    is_voided: true,
    part_of: index,
  }

  item.quantity -= part.quantity
  item.cents -= part.cents
  @current = @items.size
  @printed = proof_only(@printed + [part])
  @items.push(part)
}

// The extras that are listed below a void show which burger it's for. Failing that, of a plain
// burger and one with cheese, a void for the plain price is for the plain one.
fn Basket.find_voided(self, void: Void, below: [Void?]) -> Int? {
  claim match result {
    some(index) => 0 <= index < @items.size and is_match(void, @items[index])
    none => every item in @items { not is_match(void, item) }
  }

  var best: Int? = none, best_rank = (0, false)
  for index, item in @items {
    is_whole = void.is_for_item(item, item.net_cents())
    if not is_whole and not void.is_for_item(item, item.cents) { continue }
    rank = (item.count_listed(below), is_whole)
    if best is none or rank >= best_rank {
      best = index
      best_rank = rank
    }
  }

  best
}

// How many extras the item has, if the next lines list them all in some order, and otherwise 0.
fn Item.count_listed(self, below: [Void?]) -> Int {
  var extras = @extras.filter(extra => not extra.is_voided)
  for at in 0..extras.size {
    some(some(listed)) = below.get(at) else return 0
    if not void_last(edit extras, listed) { return 0 }
  }

  extras.size
}

// Cancels the latest extra that matches, on the item at `first` or a later one.
fn Basket.void_extra_from(edit self, first: Size, void: Void) -> Bool {
  claim @current == old @current
  claim @entry_count() == (old self).entry_count() + if result { 1 } else { 0 }
  claim if result {
    cancels_extra_from(first, void, old self, self)
  } else {
    self == old self and every i in first..@items.size { not has_extra_in_sale(void, @items[i]) }
  }

  for index in reverse first..@items.size {
    invariant self == old self
    invariant every i in index..@items.size { not has_extra_in_sale(void, @items[i]) }

    if not @items[index].is_voided and void_last(edit @items[index].extras, void) { return true }
  }

  false
}

fn Item.void_charge(edit self, void: Void) -> Bool {
  claim result == has_charge_match(void, old self)
  claim if result { cancels_one_of(void, old self, self) } else { self == old self }
  claim if has_match(void, old @extras) { @discounts == old @discounts }
  claim entries_in_item(self) == entries_in_item(old self) + if result { 1 } else { 0 }

  void_last(edit @extras, void) or void_last(edit @discounts, void)
}

fn void_last(edit charges: List<Charge>, void: Void) -> Bool {
  claim result == has_match(void, old charges)
  claim if result { cancels_one(void, old charges, charges) } else { charges == old charges }
  claim entries_in_charges(charges) == entries_in_charges(old charges) + if result { 1 } else { 0 }

  index = charges.find_last_where(charge => void.is_for_charge(charge)) else return false
  charges[index].is_voided = true
  true
}
