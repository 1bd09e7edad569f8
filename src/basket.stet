// What a receipt says was bought. This ties extras and discounts to their items, and voids.stet
// cancels them.
part basket_terms, voids

import json { Json }
import ./names { Name }
import ./numbers { Cents, Quantity }

// An extra or a discount. A discount's amount is negative.
pub data Charge { name: Name, cents: Cents, is_voided: Bool = false }
pub Charge is Json { is_voided as "voided" }

pub data Item {
  name: Name,
  quantity: Quantity = 1,
  unit_cents: Cents? = none,
  cents: Cents,             // For all of its quantity, before extras and discounts.
  is_voided: Bool = false,  // If so, its extras and discounts are out of the sale too.
  extras: List<Charge> = [],
  discounts: List<Charge> = [],
  part_of: Int? = none,  // For a voided part of a line, the index of the item that it came off.
}

pub Item is Json {
  is_voided as "voided"
  skip part_of
}

// What the item comes to with its extras and discounts.
pub fn Item.net_cents(self) -> Int { @cents + sum_of(@extras) + sum_of(@discounts) }

fn sum_of(charges: [Charge]) -> Int {
  charges.sum(charge => if charge.is_voided { 0 } else { Int(charge.cents) })
}

pub type Basket {
  pub readonly items: List<Item> = [],
  pub readonly discounts: List<Charge> = [],  // These are on the whole sale.
  // The item that was last added or voided, which the lines below it are about until a subtotal.
  pub readonly current: Int? = none,
  printed: ProofOnly<List<Item>> = proof_only([]),  // Each item as it was when it was added.
}
  claim if @current is some(index) {
    0 <= index < @items.size and (index == @items.size - 1 or @items[index].is_voided)
  }

  // A part is voided, and came off an item above it.
  claim every i, item in @items {
    if item.part_of is some(source) { item.is_voided and source < i }
  }

  // What's left of a line and its voided parts add up to its printed quantity and amount.
  claim @printed.size == @items.size and every i in 0..@items.size {
    @items[i].quantity.units + units_taken(@items, i) == @printed[i].quantity.units
      and @items[i].cents + cents_taken(@items, i) == @printed[i].cents
  }

pub fn Basket.new() -> Basket { Basket {} }

pub fn Basket.net_cents(self) -> Int {
  @items.sum(item => if item.is_voided { 0 } else { item.net_cents() }) + sum_of(@discounts)
}

pub fn Basket.add_item(edit self, take item: Item) {
  proved require item.part_of is none
  claim @items == old @items + [item] and @discounts == old @discounts
  claim @current == (old @items).size

  @current = @items.size
  @printed = proof_only(@printed + [item])
  @items.push(item)
}

// The lines below a subtotal aren't about the item above it.
pub fn Basket.note_subtotal(edit self) {
  claim @current is none and @items == old @items and @discounts == old @discounts

  @current = none
}

// ## Extras and discounts

// Adds an extra to the item above it, and returns false if there's none. Under a void, a register
// may list that item's extras and discounts again, and those are part of the void.
pub fn Basket.add_extra(edit self, take extra: Charge) -> Bool {
  proved require not extra.is_voided
  spec added = old extra
  spec relisted = Target { name: added.name, cents: added.cents }

  // An extra goes to the item above it and to no other, or else nothing changes.
  claim @current == old @current
  claim if not result { self == old self }
  claim match old @current {
    none => not result
    some(above) => {
      before = (old @items)[above]
      changes_only(above, old self, self)
        and if before.is_voided {
          result == has_match(relisted, before.extras)
            and @items[above] == Item { ..before, extras: @items[above].extras }
            and if result { cancels_one(relisted, before.extras, @items[above].extras) }
        } else {
          result and @items[above] == Item { ..before, extras: before.extras + [added] }
        }
    }
  }

  claim @entry_count() == (old self).entry_count() + if result { 1 } else { 0 }

  edit item = @items[@current else return false]
  if item.is_voided { return void_last(edit item.extras, Target.of(extra)) }
  item.extras.push(extra)
  true
}

// Adds a discount to the item that it names, or else to the one above it. Returns false if there's
// no such item.
pub fn Basket.add_discount(edit self, take discount: Charge, item_name: Name?) -> Bool {
  proved require not discount.is_voided
  spec added = old discount
  spec before = old @items

  // Unless it's part of a void, a discount goes to one item that it belongs to. It's only refused
  // if there's none, and then nothing changes.
  claim @current == old @current
  claim if is_relisted_discount(added, item_name, old self) {
    result and cancels_relisted_discount(added, old self, self)
  } else if result {
    any i in 0..before.size {
      belongs_to(added, item_name, old self, i)
        and changes_only(i, old self, self)
        and @items[i] == Item { ..before[i], discounts: before[i].discounts + [added] }
    }
  } else {
    self == old self and every i in 0..before.size { not belongs_to(added, item_name, self, i) }
  }

  claim @entry_count() == (old self).entry_count() + if result { 1 } else { 0 }

  if @cancel_relisted_discount(discount, item_name) { return true }
  index = @find_discounted(discount, item_name) else return false
  @items[index].discounts.push(discount)
  true
}

// Takes a discount as part of the void above it, and returns false if it isn't one of that item's.
pub fn Basket.cancel_relisted_discount(edit self, discount: Charge, item_name: Name?) -> Bool {
  claim @current == old @current
  claim result == is_relisted_discount(discount, item_name, old self)
  claim if result { cancels_relisted_discount(discount, old self, self) } else { self == old self }
  claim @entry_count() == (old self).entry_count() + if result { 1 } else { 0 }

  edit item = @items[@current else return false]
  item.is_voided
    and item.answers_to(item_name)
    and void_last(edit item.discounts, Target.of(discount))
}

fn Basket.find_discounted(self, discount: Charge, item_name: Name?) -> Int? {
  claim match result {
    some(index) => belongs_to(discount, item_name, self, index)
    none => every i in 0..@items.size { not belongs_to(discount, item_name, self, i) }
  }

  if item_name is none {
    return if @items[try @current].can_be_discounted(discount) { @current } else { none }
  }

  // Two of the same coupon are for two of the item, if there are two.
  without_one = @items.find_last_where(item => {
    item.answers_to(item_name)
      and item.can_be_discounted(discount)
      and not item.has_discount(discount)
  })

  without_one else @items.find_last_where(
    item => item.answers_to(item_name) and item.can_be_discounted(discount)
  )
}

// A discount that's worth more than an item is likely to be for something else.
fn Item.can_be_discounted(self, discount: Charge) -> Bool {
  not @is_voided and @net_cents() + discount.cents >= 0
}

fn Item.has_discount(self, discount: Charge) -> Bool {
  @discounts.any(other => {
    not other.is_voided and other.cents == discount.cents and other.name.is_same_as(discount.name)
  })
}

fn Item.answers_to(self, name: Name?) -> Bool { @name.is_same_as(name else return true) }

pub fn Basket.add_sale_discount(edit self, take discount: Charge) {
  claim @discounts == old @discounts + [discount]
  claim @items == old @items and @current == old @current

  @discounts.push(discount)
}
