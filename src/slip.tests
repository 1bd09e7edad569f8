import ./basket { Item }
import ./cafe { problems_of, read_one }
import ./names { Name }

test "a sale is itemized" {
  sale = read_one(
    "1 High St|Receipt 7 09:30|---|2 x Tea 4.00|Bun 1.50|Subtotal 5.50|Tax 8%  0.44|TOTAL 5.94"
  )
  expect sale.status == :good and sale.number == "7" and sale.time == "09:30"
  expect sale.items
    == [Item { name: Name("Tea"), quantity: 2, cents: 400 }, Item { name: Name("Bun"), cents: 150 }]
  expect sale.taxes == [Tax { name: "Tax 8%", cents: 44 }]
}

test "what follows the total isn't part of the sale" {
  sale = read_one("Tea 2.00|TOTAL 2.00|Cash 5.00|Change 3.00|Tax included 0.20|See you|TOTAL 2.00")
  expect sale.status == :good and sale.items.size == 1 and sale.taxes.is_empty()
}

test "a refund has negative amounts" {
  expect read_one("Tea -2.00|Tax -0.16|TOTAL -2.16").status == :good
}

test "a line among the items that fits no pattern is reported, even if the sale adds up" {
  sale = read_one("Tea 2.00|B#n 1.5?|TOTAL 2.00")
  expect sale.status == :review
  expect sale.problems == [Problem { kind: :unread_line, line: "B#n 1.5?" }]
}

test "nothing above the header's end is an item" {
  changes = `"header_end": ["==="]`
  expect read_one("Open until 18.00|===|Tea 2.00|TOTAL 2.00", changes).status == :good
  expect problems_of(read_one("===|Hello|Tea 2.00|TOTAL 2.00", changes)) == [:unread_line]
}

test "two receipts that ran together aren't one good sale" {
  second = each("TOTAL 3.00", "Receipt 8 09:31")
  expect problems_of(read_one("Receipt 7 09:30|Tea 2.00|TOTAL 2.00|{second}")) == [:conflict]
}
