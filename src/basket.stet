// What a receipt says was bought.
import json { Json }
import ./numbers { Cents, Quantity }

// `cents` is for the whole line, and not for each unit.
pub data Item { name: Text, quantity: Quantity = 1, cents: Cents }
pub Item is Json

pub type Basket { pub readonly items: List<Item> = [] }

pub fn Basket.new() -> Basket { Basket {} }

pub fn Basket.add_item(edit self, take item: Item) {
  claim @items == old @items + [item]

  @items.push(item)
}
