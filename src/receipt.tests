import ./names { Name }

// Tea for 2.00, with 0.16 of tax.
fn tea_sale(total_cents: Cents?) -> Draft {
  var draft = Draft { taxes: [Tax { name: "Tax", cents: 16 }], total_cents, lines: ["Tea 2.00"] }
  draft.basket.add_item(Item { name: Name("Tea"), cents: 200 })
  draft
}

test "a sale that adds up is good" {
  receipt = judge(tea_sale(216))
  expect receipt.status == :good and receipt.problems.is_empty() and receipt.lines is none
}

test "a sale that's a cent out goes to review, with its text" {
  receipt = judge(tea_sale(each(215, 217)))
  expect receipt.status == :review and receipt.computed_cents == 216
  expect receipt.problems == [Problem { kind: :total_mismatch }]
  expect receipt.lines == ["Tea 2.00"]
}

test "a sale needs a total, even if it's empty" {
  expect judge(Draft {}).problems == [Problem { kind: :no_total }]
}

test "any problem keeps a sale from being good" {
  draft = Draft { ..tea_sale(216), problems: [Problem { kind: each(ProblemKind.all) }] }
  expect judge(draft).status == :review
}
