// Finds what a void is for, and cancels it.
part of basket

// What a line says about the item, extra or discount that it cancels. The line is a void, or else
// an extra or a discount that's listed again below one. What it leaves out can be anything.
pub data Target {
  name: Name? = none,
  quantity: Quantity? = none,
  unit_cents: Cents? = none,
  cents: Cents? = none,
}

fn Target.of(charge: Charge) -> Target { Target { name: charge.name, cents: charge.cents } }

// Registers print a void with a minus or without one.
fn Target.is_for_amount(self, cents: Int) -> Bool { (@cents else return true).abs() == cents.abs() }

// A line below a void. It may be listing an extra of the voided item, and so help to choose that
// item.
pub type LineBelow = extra(Target) | other

pub type Voided = item(Int) | part(Int) | charge | nothing

// Cancels the first of these that the void matches: an extra or a discount of the item that was
// just voided, a whole item, any other extra or discount, or part of a line.
pub fn Basket.void(edit self, target: Target, below: [LineBelow]) -> Voided {
  spec before = old @items

  // A void cancels at most one item, and never removes or brings back one. It only adds a part.
  claim @items.size == before.size + if result is :part(_) { 1 } else { 0 }
  claim every i in 0..before.size {
    @items[i].is_voided == (before[i].is_voided or result == :item(i))
  }

  // That item matches the void, and nothing else changes.
  claim if result is :item(index) {
    changes_only(index, old self, self)
      and is_match(target, before[index])
      and @items[index] == Item { ..before[index], is_voided: true }
  }

  // Or else it cancels one extra or discount that matches, and nothing else changes. That's never
  // on an item that was voided further up.
  claim if result is :charge {
    (@items == before and cancels_one(target, old @discounts, @discounts))
      or any i in 0..before.size {
        changes_only(i, old self, self)
          and cancels_one_of(target, before[i], @items[i])
          and if continues_void(target, old self) {
            old @current == i
          } else {
            not before[i].is_voided
          }
      }
  }

  // It never cancels an item's discount if one of that item's extras matches.
  claim every i in 0..before.size {
    if has_match(target, before[i].extras) { @items[i].discounts == before[i].discounts }
  }

  // A void only cancels a part, or goes unused, if nothing whole in the sale matches it.
  claim if result is :part(_) | :nothing {
    not has_match(target, @discounts) and every item in before {
      item.is_voided or not (is_match(target, item) or has_charge_match(target, item))
    }
  }

  // The part comes off the latest item that it can. If there's none, nothing changes.
  claim if result is :part(index) {
    cancels_part(index, target, old self, self)
      and every i in index + 1..before.size { not is_part_match(target, before[i]) }
  }

  claim if result is :nothing {
    self == old self and every item in before { not is_part_match(target, item) }
  }

  // What's left of a line is never empty, and never becomes a refund.
  claim if result is :part(index) { @items[index].quantity > 0 and @items[index].cents >= 0 }

  // A void with only an amount never passes over an extra to cancel an item that came before it,
  // unless that item's extras are listed below.
  spec is_bare = target.name is none and target.quantity is none and target.cents is not none
  claim if is_bare and result is :item(index) and before[index].count_listed_extras(below) == 0 {
    every i in index..before.size { not has_extra_in_sale(target, before[i]) }
  }

  // An item that matches is always canceled, unless the void is part of the one above it, or has
  // only an amount and cancels an extra that came after such an item.
  claim if continues_void(target, old self) {
    result is :charge
  } else if before.any(item => is_match(target, item)) and result is not :item(_) {
    is_bare and any i in 0..before.size {
      is_match(target, before[i]) and cancels_extra_from(i, target, old self, self)
    }
  }

  // The lines below a void are about the item or the part that it canceled.
  claim match result {
    :item(index) => @current == index
    :part(_) => @current == before.size
    :charge | :nothing => @current == old @current
  }

  claim @entry_count() == (old self).entry_count() + if result is :nothing { 0 } else { 1 }

  if @void_listed_charge(target) { return :charge }
  if @find_item(target, below) is some(index) {
    return @void_item_or_later_extra(index, target, below)
  }

  if @void_latest_charge(target) { return :charge }
  index = @find_part(target) else return :nothing
  @void_part(index, target)
  :part(index)
}

// ## Whole items

fn Target.is_for_item(self, item: Item, cents: Int) -> Bool {
  not item.is_voided
    and @is_for_amount(cents)
    and (@quantity is none or @quantity?.abs() == item.quantity.abs())
    and numbers.prices_agree(@unit_cents, item.unit_cents)
    and item.answers_to(@name)
}

// The extras that are listed below a void show which burger it's for. Failing that, of a plain
// burger and one with cheese, a void for the plain price is for the plain one.
fn Basket.find_item(self, target: Target, below: [LineBelow]) -> Int? {
  claim match result {
    some(index) => 0 <= index < @items.size and is_match(target, @items[index])
    none => every item in @items { not is_match(target, item) }
  }

  var best: Int? = none, best_rank = (0, false)
  for index, item in @items {
    is_net_amount = target.is_for_item(item, item.net_cents())
    if not is_net_amount and not target.is_for_item(item, item.cents) { continue }
    rank = (item.count_listed_extras(below), is_net_amount)
    if best is none or rank >= best_rank {
      best = index
      best_rank = rank
    }
  }

  best
}

// How many extras the item has, if the next lines list them all in some order, and otherwise 0.
fn Item.count_listed_extras(self, below: [LineBelow]) -> Int {
  var extras = @extras.filter(extra => not extra.is_voided)
  for at in 0..extras.size {
    some(:extra(listed)) = below.get(at) else return 0
    if not void_last(edit extras, listed) { return 0 }
  }

  extras.size
}

// An amount alone is for whatever came last, unless the extras below it show which item.
fn Basket.void_item_or_later_extra(
  edit self,
  index: Int,
  target: Target,
  below: [LineBelow],
) -> Voided {
  is_unsure = target.has_only_amount() and @items[index].count_listed_extras(below) == 0
  if is_unsure and @void_extra_from(index, target) { return :charge }
  @items[index].is_voided = true
  @current = index
  :item(index)
}

fn Target.has_only_amount(self) -> Bool {
  @name is none and @quantity is none and @cents is not none
}

// ## Extras and discounts

fn Target.is_for_charge(self, charge: Charge) -> Bool {
  not charge.is_voided
    and @is_for_amount(charge.cents)
    and if @name is some(name) { charge.name.is_same_as(name) } else { @cents is not none }
}

// Some registers follow an item's void with one for each of its extras and discounts.
fn Basket.void_listed_charge(edit self, target: Target) -> Bool {
  edit item = @items[@current else return false]
  item.is_voided and item.void_charge(target)
}

// Cancels an extra or a discount on the latest item that has one to match, or else on the whole
// sale.
fn Basket.void_latest_charge(edit self, target: Target) -> Bool {
  for index in reverse 0..@items.size {
    invariant self == old self

    // The items that were passed over had nothing for this void, which `:nothing` has to show.
    invariant every i in index..@items.size {
      @items[i].is_voided or not has_charge_match(target, @items[i])
    }

    if not @items[index].is_voided and @items[index].void_charge(target) { return true }
  }

  void_last(edit @discounts, target)
}

// Cancels the latest extra that matches, on the item at `first` or a later one.
fn Basket.void_extra_from(edit self, first: Size, target: Target) -> Bool {
  claim @current == old @current
  claim @entry_count() == (old self).entry_count() + if result { 1 } else { 0 }
  claim if result {
    cancels_extra_from(first, target, old self, self)
  } else {
    self == old self and every i in first..@items.size { not has_extra_in_sale(target, @items[i]) }
  }

  for index in reverse first..@items.size {
    invariant self == old self
    invariant every i in index..@items.size { not has_extra_in_sale(target, @items[i]) }

    if not @items[index].is_voided and void_last(edit @items[index].extras, target) { return true }
  }

  false
}

fn Item.void_charge(edit self, target: Target) -> Bool {
  claim result == has_charge_match(target, old self)
  claim if result { cancels_one_of(target, old self, self) } else { self == old self }
  claim if has_match(target, old @extras) { @discounts == old @discounts }
  claim entries_in_item(self) == entries_in_item(old self) + if result { 1 } else { 0 }

  void_last(edit @extras, target) or void_last(edit @discounts, target)
}

fn void_last(edit charges: List<Charge>, target: Target) -> Bool {
  claim result == has_match(target, old charges)
  claim if result { cancels_one(target, old charges, charges) } else { charges == old charges }
  claim entries_in_charges(charges) == entries_in_charges(old charges) + if result { 1 } else { 0 }

  index = charges.find_last_where(charge => target.is_for_charge(charge)) else return false
  charges[index].is_voided = true
  true
}

// ## Part of a line

fn Target.part_quantity(self) -> Quantity { (@quantity else 1).abs() }

fn Target.is_for_part_of(self, item: Item) -> Bool {
  claim result == is_part_match(self, item)

  (some(name), some(cents)) = (@name, @cents) else return false
  not item.is_voided
    and 0 < @part_quantity() < item.quantity
    and item.cents >= 0
    and item.name.is_same_as(name)
    and numbers.prices_agree(@unit_cents, item.unit_cents)
    and numbers.comes_to(@part_quantity(), cents, price: item.cents, per: item.quantity)
    and (item.net_cents() >= cents.abs() or item.discounts.all(discount => discount.is_voided))
}

fn Basket.find_part(self, target: Target) -> Int? {
  claim if result is some(index) {
    0 <= index < @items.size and is_part_match(target, @items[index])
  }

  claim every i in (result else -1) + 1..@items.size { not is_part_match(target, @items[i]) }

  for index in reverse 0..@items.size {
    if target.is_for_part_of(@items[index]) { return index }
  }

  none
}

fn Basket.void_part(edit self, index: Int, target: Target) {
  proved require 0 <= index < @items.size and is_part_match(target, @items[index])
  claim cancels_part(index, target, old self, self) and @current == (old @items).size
  claim @items[index].quantity > 0 and @items[index].cents >= 0
  claim @entry_count() == (old self).entry_count() + 1

  edit item = @items[index]
  part = Item {
    name: item.name,
    quantity: target.part_quantity(),
    unit_cents: item.unit_cents,
    cents: (target.cents else panic("a part has an amount")).abs(),
    is_voided: true,
    part_of: index,
  }

  item.quantity -= part.quantity
  item.cents -= part.cents
  @current = @items.size
  @printed = proof_only(@printed + [part])
  @items.push(part)
}
