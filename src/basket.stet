// What a receipt says was bought. This ties extras, discounts and voids to their items.
import json { Json }
import ./names { Name }
import ./numbers { Cents, Quantity }

// An extra or a discount. A discount's amount is negative.
pub data Charge { name: Name, cents: Cents, is_voided: Bool = false }
pub Charge is Json { is_voided as "voided" }

pub data Item {
  name: Name,
  quantity: Quantity = 1,
  cents: Cents,             // For the whole line, before extras and discounts.
  is_voided: Bool = false,  // If so, its extras and discounts are out of the sale too.
  extras: List<Charge> = [],
  discounts: List<Charge> = [],
}

pub Item is Json { is_voided as "voided" }

// What the item comes to with its extras and discounts.
pub fn Item.net_cents(self) -> Int { @cents + sum_of(@extras) + sum_of(@discounts) }

fn sum_of(charges: [Charge]) -> Int {
  charges.sum(charge => if charge.is_voided { 0 } else { Int(charge.cents) })
}

pub type Basket {
  pub readonly items: List<Item> = [],
  pub readonly discounts: List<Charge> = [],  // These are on the whole sale.
  // The item that was last added or voided, which the lines below it are about.
  current: Int? = none,
}

pub fn Basket.new() -> Basket { Basket {} }

pub fn Basket.net_cents(self) -> Int {
  @items.sum(item => if item.is_voided { 0 } else { item.net_cents() }) + sum_of(@discounts)
}

pub fn Basket.add_item(edit self, take item: Item) {
  claim @items == old @items + [item]

  @current = @items.size
  @items.push(item)
}

// ## Extras and discounts

// Adds an extra to the item above it, and returns false if there's none. Under a void, a register
// may list that item's extras and discounts again, and those are part of the void.
pub fn Basket.add_extra(edit self, take extra: Charge) -> Bool {
  edit item = @items[@current else return false]
  if item.is_voided { return void_last(edit item.extras, Void.of(extra)) }
  item.extras.push(extra)
  true
}

// Adds a discount to the item that it names, or else to the one above it. Returns false if there's
// no such item.
pub fn Basket.add_discount(edit self, take discount: Charge, item_name: Name?) -> Bool {
  if @current is some(index) and @items[index].is_voided and @items[index].answers_to(item_name) {
    if void_last(edit @items[index].discounts, Void.of(discount)) { return true }
  }

  index = @find_discounted(discount, item_name) else return false
  @items[index].discounts.push(discount)
  true
}

fn Basket.find_discounted(self, discount: Charge, item_name: Name?) -> Int? {
  // A discount never goes to an item that's voided, has another name or is worth less than it.
  claim if result is some(index) {
    not @items[index].is_voided
      and @items[index].net_cents() >= -discount.cents
      and if item_name is some(name) {
        @items[index].name.is_same_as(name)
      } else {
        @current == index
      }
  }

  if item_name is none {
    return if @items[try @current].can_take(discount) { @current } else { none }
  }

  // Two of the same coupon are for two of the item, if there are two.
  without_one = @items.find_last_where(item => {
    item.answers_to(item_name) and item.can_take(discount) and not item.discounts.has(discount)
  })

  without_one
    else @items.find_last_where(item => item.answers_to(item_name) and item.can_take(discount))
}

// A discount that's worth more than an item is likely to be for something else.
fn Item.can_take(self, discount: Charge) -> Bool {
  not @is_voided and @net_cents() + discount.cents >= 0
}

fn Item.answers_to(self, name: Name?) -> Bool { @name.is_same_as(name else return true) }

pub fn Basket.add_sale_discount(edit self, take discount: Charge) { @discounts.push(discount) }

// ## Voids

// What a void's line says about its target. What it leaves out can be anything.
pub data Void { name: Name? = none, quantity: Quantity? = none, cents: Cents? = none }

fn Void.of(charge: Charge) -> Void { Void { name: charge.name, cents: charge.cents } }

// Registers print a void with a minus or without one.
fn Void.is_for_amount(self, cents: Int) -> Bool { (@cents else return true).abs() == cents.abs() }

fn Void.is_for_item(self, item: Item, cents: Int) -> Bool {
  not item.is_voided
    and @is_for_amount(cents)
    and (@quantity is none or @quantity == item.quantity)
    and item.answers_to(@name)
}

fn Void.is_for_charge(self, charge: Charge) -> Bool {
  not charge.is_voided
    and @is_for_amount(charge.cents)
    and if @name is some(name) { charge.name.is_same_as(name) } else { @cents is not none }
}

pub type Voided = item(Int) | charge | nothing

// A void matches an item that's still in the sale and agrees with all that the void says. Its
// amount can be the item's own, or include the extras and discounts.
spec fn is_match(void: Void, item: Item) -> Bool {
  not item.is_voided
    and (if void.name is some(name) { item.name.is_same_as(name) })
    and (if void.quantity is some(quantity) { quantity == item.quantity })
    and (if void.cents is some(cents) {
      cents.abs() == item.cents.abs() or cents.abs() == item.net_cents().abs()
    })
}

pub fn Basket.void(edit self, void: Void) -> Voided {
  spec before = old @items

  // A void cancels at most one item, and never adds, removes or brings back one.
  claim @items.size == before.size
  claim every i in 0..before.size {
    @items[i].is_voided == (before[i].is_voided or result == :item(i))
  }

  // That item matches the void, and nothing else changes.
  claim if result is :item(index) {
    0 <= index < before.size
      and is_match(void, before[index])
      and @discounts == old @discounts
      and every i in 0..before.size {
        @items[i] == Item { ..before[i], is_voided: @items[i].is_voided }
      }
  }

  // A void only goes unused if no item matches it.
  claim if result is :nothing {
    every item in before { not is_match(void, item) }
  }

  // An item that matches is always canceled, unless the lines above were about a voided item.
  spec follows_void = old @current is some(above) and before.get(above)?.is_voided == true
  claim if not follows_void and before.any(item => is_match(void, item)) { result is :item(_) }

  // Some registers follow an item's void with one for each of its extras.
  if @current is some(index) and @items[index].is_voided and @items[index].void_charge(void) {
    return :charge
  }

  if @find_voided(void) is some(index) {
    @items[index].is_voided = true
    @current = index
    return :item(index)
  }

  for index in reverse 0..@items.size {
    if not @items[index].is_voided and @items[index].void_charge(void) { return :charge }
  }

  if void_last(edit @discounts, void) { :charge } else { :nothing }
}

// Of a plain burger and one with cheese, a void for the plain price is for the plain one.
fn Basket.find_voided(self, void: Void) -> Int? {
  whole = @items.find_last_where(item => void.is_for_item(item, item.net_cents()))
  whole else @items.find_last_where(item => void.is_for_item(item, item.cents))
}

fn Item.void_charge(edit self, void: Void) -> Bool {
  void_last(edit @extras, void) or void_last(edit @discounts, void)
}

fn void_last(edit charges: List<Charge>, void: Void) -> Bool {
  index = charges.find_last_where(charge => void.is_for_charge(charge)) else return false
  charges[index].is_voided = true
  true
}
