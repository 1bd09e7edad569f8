// What a receipt says was bought. This ties extras and discounts to their items.
import json { Json }
import unicode
import ./numbers { Cents, Quantity }

// An extra or a discount. A discount's amount is negative.
pub data Charge { name: Text, cents: Cents }
pub Charge is Json

pub data Item {
  name: Text,
  quantity: Quantity = 1,
  cents: Cents,  // For the whole line, before extras and discounts.
  extras: List<Charge> = [],
  discounts: List<Charge> = [],
}

pub Item is Json

// What the item comes to with its extras and discounts.
pub fn Item.net_cents(self) -> Int { @cents + sum_of(@extras) + sum_of(@discounts) }

fn sum_of(charges: [Charge]) -> Int { charges.sum(charge => Int(charge.cents)) }

// A name can wrap at a different place each time that it's printed, so its spaces don't count.
pub fn is_same_name(a: Str, b: Str) -> Bool {
  unicode.equals_no_case(a.replace(" ", ""), b.replace(" ", ""))
}

pub type Basket {
  pub readonly items: List<Item> = [],
  pub readonly discounts: List<Charge> = [],  // These are on the whole sale.
}

pub fn Basket.new() -> Basket { Basket {} }

pub fn Basket.net_cents(self) -> Int { @items.sum(item => item.net_cents()) + sum_of(@discounts) }

pub fn Basket.add_item(edit self, take item: Item) {
  claim @items == old @items + [item]

  @items.push(item)
}

// Adds an extra to the item above it, and returns false if there's none.
pub fn Basket.add_extra(edit self, take extra: Charge) -> Bool {
  edit item = @items.last() else return false
  item.extras.push(extra)
  true
}

// Adds a discount to the item that it names, or else to the one above it. Returns false if there's
// no such item.
pub fn Basket.add_discount(edit self, take discount: Charge, item_name: Text?) -> Bool {
  index = @find_discounted(discount, item_name) else return false
  @items[index].discounts.push(discount)
  true
}

fn Basket.find_discounted(self, discount: Charge, item_name: Text?) -> Int? {
  name = item_name else {
    return if (try @items.last()).can_take(discount) { @items.size - 1 } else { none }
  }

  // Two of the same coupon are for two of the item, if there are two.
  @items.find_last_where(item => {
    not item.discounts.has(discount) and item.can_take(discount) and is_same_name(item.name, name)
  }) else @items.find_last_where(item => item.can_take(discount) and is_same_name(item.name, name))
}

// A discount that's worth more than an item is likely to be for something else.
fn Item.can_take(self, discount: Charge) -> Bool { @net_cents() + discount.cents >= 0 }

pub fn Basket.add_sale_discount(edit self, take discount: Charge) { @discounts.push(discount) }
