// What a receipt says was bought. This ties extras, discounts and voids to their items.
import json { Json }
import ./names { Name }
import ./numbers { Cents, Quantity }

// An extra or a discount. A discount's amount is negative.
pub data Charge { name: Name, cents: Cents, is_voided: Bool = false }
pub Charge is Json { is_voided as "voided" }

pub data Item {
  name: Name,
  quantity: Quantity = 1,
  unit_cents: Cents? = none,
  cents: Cents,             // For all of its quantity, before extras and discounts.
  is_voided: Bool = false,  // If so, its extras and discounts are out of the sale too.
  extras: List<Charge> = [],
  discounts: List<Charge> = [],
  part_of: Int? = none,  // For a voided part of a line, the index of the item that it came off.
}

pub Item is Json {
  is_voided as "voided"
  skip part_of
}

// What the item comes to with its extras and discounts.
pub fn Item.net_cents(self) -> Int { @cents + sum_of(@extras) + sum_of(@discounts) }

fn sum_of(charges: [Charge]) -> Int {
  charges.sum(charge => if charge.is_voided { 0 } else { Int(charge.cents) })
}

pub type Basket {
  pub readonly items: List<Item> = [],
  pub readonly discounts: List<Charge> = [],  // These are on the whole sale.
  // The item that was last added or voided, which the lines below it are about until a subtotal.
  pub readonly current: Int? = none,
  printed: ProofOnly<List<Item>> = proof_only([]),  // Each item as it was when it was added.
}
  claim if @current is some(index) {
    0 <= index < @items.size and (index == @items.size - 1 or @items[index].is_voided)
  }

  // A part is voided, and came off an item above it.
  claim every i, item in @items {
    if item.part_of is some(whole) { item.is_voided and whole < i }
  }

  // What's left of a line and its voided parts add up to its printed quantity and amount.
  claim @printed.size == @items.size and every i in 0..@items.size {
    @items[i].quantity.units + units_taken(@items, i) == @printed[i].quantity.units
      and @items[i].cents + cents_taken(@items, i) == @printed[i].cents
  }

spec fn units_taken(items: [Item], index: Int) -> Int {
  items.sum(item => if item.part_of == index { item.quantity.units } else { 0 })
}

spec fn cents_taken(items: [Item], index: Int) -> Int {
  items.sum(item => if item.part_of == index { item.cents } else { 0 })
}

pub fn Basket.new() -> Basket { Basket {} }

// Nothing but the item at this index has changed.
spec fn changes_only(index: Int, before: Basket, after: Basket) -> Bool {
  0 <= index < before.items.size
    and after.items.size == before.items.size
    and after.discounts == before.discounts
    and every i in 0..before.items.size { i == index or after.items[i] == before.items[i] }
}

pub fn Basket.net_cents(self) -> Int {
  @items.sum(item => if item.is_voided { 0 } else { item.net_cents() }) + sum_of(@discounts)
}

// How many printed entries a sale accounts for: one for each item, extra and discount, and one more
// for each of those that was voided. A voided part only accounts for its void.
pub spec fn entries_in(items: [Item], discounts: [Charge]) -> Int {
  items.sum(item => entries_in_item(item)) + entries_in_charges(discounts)
}

spec fn entries_in_item(item: Item) -> Int {
  (if item.is_voided and item.part_of is none { 2 } else { 1 })
    + entries_in_charges(item.extras)
    + entries_in_charges(item.discounts)
}

spec fn entries_in_charges(charges: [Charge]) -> Int {
  charges.sum(charge => if charge.is_voided { 2 } else { 1 })
}

pub spec fn Basket.entry_count(self) -> Int { entries_in(@items, @discounts) }

pub fn Basket.add_item(edit self, take item: Item) {
  proved require item.part_of is none
  claim @items == old @items + [item] and @discounts == old @discounts
  claim @current == (old @items).size

  @current = @items.size
  @printed = proof_only(@printed + [item])
  @items.push(item)
}

// The lines below a subtotal aren't about the item above it.
pub fn Basket.note_subtotal(edit self) {
  claim @current is none and @items == old @items and @discounts == old @discounts

  @current = none
}

// ## Extras and discounts

// Adds an extra to the item above it, and returns false if there's none. Under a void, a register
// may list that item's extras and discounts again, and those are part of the void.
pub fn Basket.add_extra(edit self, take extra: Charge) -> Bool {
  proved require not extra.is_voided
  spec added = old extra
  spec repeat = Void { name: added.name, cents: added.cents }

  // An extra goes to the item above it and to no other, or else nothing changes.
  claim @current == old @current
  claim if not result { self == old self }
  claim match old @current {
    none => not result
    some(above) => {
      before = (old @items)[above]
      changes_only(above, old self, self)
        and if before.is_voided {
          result == has_match(repeat, before.extras)
            and @items[above] == Item { ..before, extras: @items[above].extras }
            and if result { cancels_one(repeat, before.extras, @items[above].extras) }
        } else {
          result and @items[above] == Item { ..before, extras: before.extras + [added] }
        }
    }
  }

  claim @entry_count() == (old self).entry_count() + if result { 1 } else { 0 }

  edit item = @items[@current else return false]
  if item.is_voided { return void_last(edit item.extras, Void.of(extra)) }
  item.extras.push(extra)
  true
}

// A discount belongs to the item that it names, or else to the one above it. It never goes to one
// that's voided or is worth less than it.
spec fn belongs_to(discount: Charge, item_name: Name?, basket: Basket, index: Int) -> Bool {
  0 <= index < basket.items.size
    and not basket.items[index].is_voided
    and basket.items[index].net_cents() >= -discount.cents
    and if item_name is some(name) {
      basket.items[index].name.is_same_as(name)
    } else {
      basket.current == index
    }
}

// Whether a discount is one of those of the item that was voided just above it.
spec fn is_repeated(discount: Charge, item_name: Name?, basket: Basket) -> Bool {
  basket.current is some(above)
    and basket.items[above].is_voided
    and (if item_name is some(name) { basket.items[above].name.is_same_as(name) })
    and has_match(
      Void { name: discount.name, cents: discount.cents },
      basket.items[above].discounts,
    )
}

// One of that voided item's discounts has been canceled, and nothing else has changed.
spec fn cancels_repeated(discount: Charge, before: Basket, after: Basket) -> Bool {
  before.current is some(above)
    and changes_only(above, before, after)
    and after.items[above]
      == Item { ..before.items[above], discounts: after.items[above].discounts }
    and cancels_one(
      Void { name: discount.name, cents: discount.cents },
      before.items[above].discounts,
      after.items[above].discounts,
    )
}

// Adds a discount to the item that it names, or else to the one above it. Returns false if there's
// no such item.
pub fn Basket.add_discount(edit self, take discount: Charge, item_name: Name?) -> Bool {
  proved require not discount.is_voided
  spec added = old discount
  spec before = old @items

  // Unless it's part of a void, a discount goes to one item that it belongs to. It's only refused
  // if there's none, and then nothing changes.
  claim @current == old @current
  claim if is_repeated(added, item_name, old self) {
    result and cancels_repeated(added, old self, self)
  } else if result {
    any i in 0..before.size {
      belongs_to(added, item_name, old self, i)
        and changes_only(i, old self, self)
        and @items[i] == Item { ..before[i], discounts: before[i].discounts + [added] }
    }
  } else {
    self == old self and every i in 0..before.size { not belongs_to(added, item_name, self, i) }
  }

  claim @entry_count() == (old self).entry_count() + if result { 1 } else { 0 }

  if @repeat_discount(discount, item_name) { return true }
  index = @find_discounted(discount, item_name) else return false
  @items[index].discounts.push(discount)
  true
}

// Takes a discount as part of the void above it, and returns false if it isn't one of that item's.
pub fn Basket.repeat_discount(edit self, discount: Charge, item_name: Name?) -> Bool {
  claim @current == old @current
  claim result == is_repeated(discount, item_name, old self)
  claim if result { cancels_repeated(discount, old self, self) } else { self == old self }
  claim @entry_count() == (old self).entry_count() + if result { 1 } else { 0 }

  edit item = @items[@current else return false]
  item.is_voided
    and item.answers_to(item_name)
    and void_last(edit item.discounts, Void.of(discount))
}

fn Basket.find_discounted(self, discount: Charge, item_name: Name?) -> Int? {
  claim match result {
    some(index) => belongs_to(discount, item_name, self, index)
    none => every i in 0..@items.size { not belongs_to(discount, item_name, self, i) }
  }

  if item_name is none {
    return if @items[try @current].can_take(discount) { @current } else { none }
  }

  // Two of the same coupon are for two of the item, if there are two.
  without_one = @items.find_last_where(item => {
    item.answers_to(item_name) and item.can_take(discount) and not item.has_discount(discount)
  })

  without_one
    else @items.find_last_where(item => item.answers_to(item_name) and item.can_take(discount))
}

// A discount that's worth more than an item is likely to be for something else.
fn Item.can_take(self, discount: Charge) -> Bool {
  not @is_voided and @net_cents() + discount.cents >= 0
}

fn Item.has_discount(self, discount: Charge) -> Bool {
  @discounts.any(other => {
    not other.is_voided and other.cents == discount.cents and other.name.is_same_as(discount.name)
  })
}

fn Item.answers_to(self, name: Name?) -> Bool { @name.is_same_as(name else return true) }

pub fn Basket.add_sale_discount(edit self, take discount: Charge) {
  claim @discounts == old @discounts + [discount]
  claim @items == old @items and @current == old @current

  @discounts.push(discount)
}

// ## Voids

// What a void's line says about its target. What it leaves out can be anything.
pub data Void {
  name: Name? = none,
  quantity: Quantity? = none,
  unit_cents: Cents? = none,
  cents: Cents? = none,
}

fn Void.of(charge: Charge) -> Void { Void { name: charge.name, cents: charge.cents } }

// Registers print a void with a minus or without one.
fn Void.is_for_amount(self, cents: Int) -> Bool { (@cents else return true).abs() == cents.abs() }

fn Void.has_only_amount(self) -> Bool { @name is none and @quantity is none and @cents is not none }

fn Void.is_for_item(self, item: Item, cents: Int) -> Bool {
  not item.is_voided
    and @is_for_amount(cents)
    and (@quantity is none or @quantity?.abs() == item.quantity.abs())
    and numbers.prices_agree(@unit_cents, item.unit_cents)
    and item.answers_to(@name)
}

fn Void.part(self) -> Quantity { (@quantity else 1).abs() }

fn Void.is_for_part_of(self, item: Item) -> Bool {
  claim result == is_part_match(self, item)

  (some(name), some(cents)) = (@name, @cents) else return false
  not item.is_voided
    and 0 < @part() < item.quantity
    and item.cents >= 0
    and item.name.is_same_as(name)
    and numbers.prices_agree(@unit_cents, item.unit_cents)
    and numbers.comes_to(@part(), cents, price: item.cents, per: item.quantity)
    and (item.net_cents() >= cents.abs() or item.discounts.all(discount => discount.is_voided))
}

fn Void.is_for_charge(self, charge: Charge) -> Bool {
  not charge.is_voided
    and @is_for_amount(charge.cents)
    and if @name is some(name) { charge.name.is_same_as(name) } else { @cents is not none }
}

pub type Voided = item(Int) | part(Int) | charge | nothing

// A void matches an item that's still in the sale and agrees with all that the void says. Its
// amount can be the item's own, or include the extras and discounts. Its signs don't matter.
spec fn is_match(void: Void, item: Item) -> Bool {
  not item.is_voided
    and (if void.name is some(name) { item.name.is_same_as(name) })
    and (if void.quantity is some(quantity) {
      quantity == item.quantity or quantity == -item.quantity
    })
    and not has_other_price(void, item)
    and (if void.cents is some(cents) {
      cents.abs() == item.cents.abs() or cents.abs() == item.net_cents().abs()
    })
}

spec fn has_other_price(void: Void, item: Item) -> Bool {
  void.unit_cents is some(own) and item.unit_cents is some(other) and own != other and own != -other
}

spec fn part_size(void: Void) -> Int { (void.quantity?.units else 1000).abs() }

// A void with a name and an amount can be for part of a larger line that isn't a return. That
// part's share is less than a cent from the amount, and the rest is still worth the line's
// discounts.
spec fn is_part_match(void: Void, item: Item) -> Bool {
  void.name is some(name)
    and void.cents is some(cents)
    and not item.is_voided
    and item.name.is_same_as(name)
    and not has_other_price(void, item)
    and item.cents >= 0
    and 0 < part_size(void) < item.quantity.units
    and (item.cents * part_size(void) - cents.abs() * item.quantity.units).abs()
      < item.quantity.units
    and if item.discounts.any(discount => not discount.is_voided) {
      item.net_cents() >= cents.abs()
    }
}

// The item at this index has lost the void's quantity and amount to a voided part at the end of the
// list, and nothing else has changed.
spec fn cancels_part(index: Int, void: Void, before: Basket, after: Basket) -> Bool {
  whole = before.items.get(index) else return false
  left = after.items.get(index) else return false
  part = after.items.last() else return false

  is_part_match(void, whole)
    and after.items == before.items.with_item_at(index, left) + [part]
    and after.discounts == before.discounts
    and left == Item { ..whole, quantity: left.quantity, cents: left.cents }
    and part == Item {
      name: whole.name,
      quantity: part.quantity,
      unit_cents: whole.unit_cents,
      cents: part.cents,
      is_voided: true,
      part_of: index,
    }
    and part.quantity.units == part_size(void)
    and part.cents == void.cents?.abs()
    and left.quantity.units + part.quantity.units == whole.quantity.units
    and left.cents + part.cents == whole.cents
}

// A void that has no name needs an amount to match an extra or a discount.
spec fn is_charge_match(void: Void, charge: Charge) -> Bool {
  not charge.is_voided
    and (void.name is not none or void.cents is not none)
    and (if void.name is some(name) { charge.name.is_same_as(name) })
    and (if void.cents is some(cents) { cents.abs() == charge.cents.abs() })
}

spec fn has_match(void: Void, charges: [Charge]) -> Bool {
  any charge in charges { is_charge_match(void, charge) }
}

spec fn has_charge_match(void: Void, item: Item) -> Bool {
  has_match(void, item.extras) or has_match(void, item.discounts)
}

spec fn has_extra_in_sale(void: Void, item: Item) -> Bool {
  not item.is_voided and has_match(void, item.extras)
}

// One charge that matches the void has been canceled, and the others are as they were.
spec fn cancels_one(void: Void, before: [Charge], after: [Charge]) -> Bool {
  any i in 0..before.size {
    is_charge_match(void, before[i])
      and after == before.with_item_at(i, Charge { ..before[i], is_voided: true })
  }
}

// The same, for an item's extras and discounts together.
spec fn cancels_one_of(void: Void, before: Item, after: Item) -> Bool {
  (after == Item { ..before, extras: after.extras }
      and cancels_one(void, before.extras, after.extras))
    or (after == Item { ..before, discounts: after.discounts }
      and cancels_one(void, before.discounts, after.discounts))
}

// An extra has been canceled on the last item that has one to match, which isn't above `first`.
spec fn cancels_extra_from(first: Int, void: Void, before: Basket, after: Basket) -> Bool {
  any i in first..before.items.size {
    changes_only(i, before, after)
      and not before.items[i].is_voided
      and after.items[i] == Item { ..before.items[i], extras: after.items[i].extras }
      and cancels_one(void, before.items[i].extras, after.items[i].extras)
      and every j in i + 1..before.items.size { not has_extra_in_sale(void, before.items[j]) }
  }
}

// Whether the void repeats an extra or a discount of the item that was voided just above it.
spec fn is_repeat(void: Void, basket: Basket) -> Bool {
  basket.current is some(above)
    and basket.items[above].is_voided
    and has_charge_match(void, basket.items[above])
}

// `below` has what each of the later lines would cancel, if it were listing an extra of the item.
pub fn Basket.void(edit self, void: Void, below: [Void?]) -> Voided {
  spec before = old @items

  // A void cancels at most one item, and never removes or brings back one. It only adds a part.
  claim @items.size == before.size + if result is :part(_) { 1 } else { 0 }
  claim every i in 0..before.size {
    @items[i].is_voided == (before[i].is_voided or result == :item(i))
  }

  // That item matches the void, and nothing else changes.
  claim if result is :item(index) {
    changes_only(index, old self, self)
      and is_match(void, before[index])
      and @items[index] == Item { ..before[index], is_voided: true }
  }

  // Or else it cancels one extra or discount that matches, and nothing else changes. That's never
  // on an item that was voided further up.
  claim if result is :charge {
    (@items == before and cancels_one(void, old @discounts, @discounts))
      or any i in 0..before.size {
        changes_only(i, old self, self)
          and cancels_one_of(void, before[i], @items[i])
          and if is_repeat(void, old self) { old @current == i } else { not before[i].is_voided }
      }
  }

  // It never cancels an item's discount if one of that item's extras matches.
  claim every i in 0..before.size {
    if has_match(void, before[i].extras) { @items[i].discounts == before[i].discounts }
  }

  // A void only cancels a part, or goes unused, if nothing whole in the sale matches it.
  claim if result is :part(_) | :nothing {
    not has_match(void, @discounts) and every item in before {
      item.is_voided or not (is_match(void, item) or has_charge_match(void, item))
    }
  }

  // The part comes off the latest item that it can. If there's none, nothing changes.
  claim if result is :part(index) {
    cancels_part(index, void, old self, self)
      and every i in index + 1..before.size { not is_part_match(void, before[i]) }
  }

  claim if result is :nothing {
    self == old self and every item in before { not is_part_match(void, item) }
  }

  // What's left of a line is never empty, and never becomes a refund.
  claim if result is :part(index) { @items[index].quantity > 0 and @items[index].cents >= 0 }

  // A void with only an amount never passes over an extra to cancel an item that came before it,
  // unless that item's extras are listed below.
  spec is_bare = void.name is none and void.quantity is none and void.cents is not none
  claim if is_bare and result is :item(index) and before[index].count_listed(below) == 0 {
    every i in index..before.size { not has_extra_in_sale(void, before[i]) }
  }

  // An item that matches is always canceled, unless the void is part of the one above it, or has
  // only an amount and cancels an extra that came after such an item.
  claim if is_repeat(void, old self) {
    result is :charge
  } else if before.any(item => is_match(void, item)) and result is not :item(_) {
    is_bare and any i in 0..before.size {
      is_match(void, before[i]) and cancels_extra_from(i, void, old self, self)
    }
  }

  // The lines below a void are about the item or the part that it canceled.
  claim match result {
    :item(index) => @current == index
    :part(_) => @current == before.size
    :charge | :nothing => @current == old @current
  }

  claim @entry_count() == (old self).entry_count() + if result is :nothing { 0 } else { 1 }

  // Some registers follow an item's void with one for each of its extras.
  if @current is some(index) and @items[index].is_voided and @items[index].void_charge(void) {
    return :charge
  }

  if @find_voided(void, below) is some(index) {
    // An amount alone is for whatever came last, unless the extras below it show which item.
    is_unsure = void.has_only_amount() and @items[index].count_listed(below) == 0
    if is_unsure and @void_extra_from(index, void) { return :charge }
    @items[index].is_voided = true
    @current = index
    return :item(index)
  }

  for index in reverse 0..@items.size {
    invariant self == old self

    // The items that were passed over had nothing for this void, which `:nothing` has to show.
    invariant every i in index..before.size {
      before[i].is_voided or not has_charge_match(void, before[i])
    }

    if not @items[index].is_voided and @items[index].void_charge(void) { return :charge }
  }

  if void_last(edit @discounts, void) { return :charge }
  index = @find_part(void) else return :nothing
  @void_part(index, void)
  :part(index)
}

fn Basket.find_part(self, void: Void) -> Int? {
  claim if result is some(index) {
    0 <= index < @items.size and is_part_match(void, @items[index])
  }

  claim every i in (result else -1) + 1..@items.size { not is_part_match(void, @items[i]) }

  for index in reverse 0..@items.size {
    if void.is_for_part_of(@items[index]) { return index }
  }

  none
}

fn Basket.void_part(edit self, index: Int, void: Void) {
  proved require 0 <= index < @items.size and is_part_match(void, @items[index])
  claim cancels_part(index, void, old self, self) and @current == (old @items).size
  claim @items[index].quantity > 0 and @items[index].cents >= 0
  claim @entry_count() == (old self).entry_count() + 1

  edit item = @items[index]
  part = Item {
    name: item.name,
    quantity: void.part(),
    unit_cents: item.unit_cents,
    cents: (void.cents else panic("a part has an amount")).abs(),
    is_voided: true,
    part_of: index,
  }

  item.quantity -= part.quantity
  item.cents -= part.cents
  @current = @items.size
  @printed = proof_only(@printed + [part])
  @items.push(part)
}

// The extras that are listed below a void show which burger it's for. Failing that, of a plain
// burger and one with cheese, a void for the plain price is for the plain one.
fn Basket.find_voided(self, void: Void, below: [Void?]) -> Int? {
  claim match result {
    some(index) => 0 <= index < @items.size and is_match(void, @items[index])
    none => every item in @items { not is_match(void, item) }
  }

  var best: Int? = none, best_rank = (0, false)
  for index, item in @items {
    is_whole = void.is_for_item(item, item.net_cents())
    if not is_whole and not void.is_for_item(item, item.cents) { continue }
    rank = (item.count_listed(below), is_whole)
    if best is none or rank >= best_rank {
      best = index
      best_rank = rank
    }
  }

  best
}

// How many extras the item has, if the next lines list them all in some order, and otherwise 0.
fn Item.count_listed(self, below: [Void?]) -> Int {
  var extras = @extras.filter(extra => not extra.is_voided)
  for at in 0..extras.size {
    some(some(listed)) = below.get(at) else return 0
    if not void_last(edit extras, listed) { return 0 }
  }

  extras.size
}

// Cancels the latest extra that matches, on the item at `first` or a later one.
fn Basket.void_extra_from(edit self, first: Size, void: Void) -> Bool {
  claim @current == old @current
  claim @entry_count() == (old self).entry_count() + if result { 1 } else { 0 }
  claim if result {
    cancels_extra_from(first, void, old self, self)
  } else {
    self == old self and every i in first..@items.size { not has_extra_in_sale(void, @items[i]) }
  }

  for index in reverse first..@items.size {
    invariant self == old self
    invariant every i in index..@items.size { not has_extra_in_sale(void, @items[i]) }

    if not @items[index].is_voided and void_last(edit @items[index].extras, void) { return true }
  }

  false
}

fn Item.void_charge(edit self, void: Void) -> Bool {
  claim result == has_charge_match(void, old self)
  claim if result { cancels_one_of(void, old self, self) } else { self == old self }
  claim if has_match(void, old @extras) { @discounts == old @discounts }
  claim entries_in_item(self) == entries_in_item(old self) + if result { 1 } else { 0 }

  void_last(edit @extras, void) or void_last(edit @discounts, void)
}

fn void_last(edit charges: List<Charge>, void: Void) -> Bool {
  claim result == has_match(void, old charges)
  claim if result { cancels_one(void, old charges, charges) } else { charges == old charges }
  claim entries_in_charges(charges) == entries_in_charges(old charges) + if result { 1 } else { 0 }

  index = charges.find_last_where(charge => void.is_for_charge(charge)) else return false
  charges[index].is_voided = true
  true
}
