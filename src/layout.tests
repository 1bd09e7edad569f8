import ./cafe { layout_json }

// Returns why the cafe's layout is refused with these changes.
fn refusal(changes: Str) -> Text {
  source = layout_json(changes)
  _ = Layout.read(source) catch e { return e.public_message() }
  "accepted"
}

test "a mistake in a layout is reported with its place" {
  expect refusal(`"header":["{number}"]`) == "accepted"
  expect refusal(`"header":["a","{nubmer}"]`) == `"header[1]": has an unknown field`
  expect refusal(`"header":"a"`).starts_with(`"header"`)
  expect refusal(`"heder":[]`).contains("heder")
  expect refusal(`"begin":["{time}"]`) == `"begin[0]": can't have {time}`
  expect refusal(`"total":["TOTAL"]`) == `"total[0]": needs {amount}`
  expect refusal(`"wrap_before":["{*}"]`) == `"header_end": is needed with wrap_before`
  expect refusal(`"code_page":"Çüé"`).starts_with(`"code_page"`)
  expect refusal(`"ends_at_next":true`) == `"ends_at_next": can't be used with end`
  expect refusal(`"begin":[]`).starts_with(`"begin"`)
}

test "of several mistakes in a layout, it's always the same one that's reported" {
  expect refusal(`"total":["a"], "tip":["a"], "item":["a"]`) == `"item[0]": needs {name}`
  expect refusal(`"total":["a"], "tip":["a"]`) == `"tip[0]": needs {amount}`
}

fn ignoring(count: Int, pattern: Str) -> Text {
  "\"ignore\": {json.encode(List.filled(count, "{pattern}"))}"
}

fn currency_of(size: Int) -> Text { "\"currency\": \"{"€".repeat(size)}\"" }

test "a layout can reach each limit on its patterns and settings" {
  changes = each(
    ignoring(32, "a"),
    ignoring(1, "é".repeat(120)),
    currency_of(8),
    `"wrap_column": 1`,
    `"wrap_column": 512`,
  )
  expect refusal(changes) == "accepted"
}

test "a layout that's past a limit is refused, and the member is named" {
  (changes, member): (Text, Str) = each(
    (ignoring(33, "a"), "ignore"),
    (ignoring(1, "{each("a", "é")}".repeat(121)), "ignore[0]"),
    (currency_of(9), "currency"),
    (`"wrap_column": 0`, "wrap_column"),
    (`"wrap_column": 513`, "wrap_column"),
  )
  expect refusal(changes).starts_with("\"{member}\": ")
}

test "any of a role's patterns can match" {
  layout = Layout.read(layout_json(`"begin":["a","b"]`))
  expect layout.matches(:begin, each("a", "b"))
  expect not layout.matches(:begin, "c")
}

test "a layout says how its numbers are printed" {
  layout = Layout.read(layout_json(`"decimal":"comma","currency":"€"`))
  expect layout.style == NumberStyle { decimal: :comma, currency: "€" }
  expect refusal(`"decimal":"dash"`).starts_with(`"decimal"`)
  expect refusal(`"space_thousands":"yes"`).starts_with(`"space_thousands"`)
}

test "a unit price needs a quantity, and a role that can have one" {
  expect refusal(`"void":["VOID {quantity} @ {unit_price}"]`) == "accepted"
  expect refusal(`"item":["{name} @ {unit_price} {amount}"]`)
    == `"item[0]": needs {quantity} with {unit_price}`
  expect refusal(`"void":["VOID @ {unit_price}"]`)
    == `"void[0]": needs {quantity} with {unit_price}`
  expect refusal(`"tax":["Tax {unit_price} {amount}"]`) == `"tax[0]": can't have {unit_price}`
}

test "a quantity line needs a quantity, and has no amount" {
  role = each("quantity_after", "quantity_before")
  expect refusal("\"{role}\":" + `["@ {unit_price}"]`) == "\"{role}[0]\": " + `needs {quantity}`
  expect refusal("\"{role}\":" + `["{quantity} {amount}"]`).ends_with(`can't have {amount}`)
}

test "a tip needs an amount, and has no other field" {
  expect refusal(`"tip":["Tip {*} {amount}"]`) == "accepted"
  expect refusal(`"tip":["Tip"]`) == `"tip[0]": needs {amount}`
  expect refusal(`"tip":["Tip {name} {amount}"]`) == `"tip[0]": can't have {name}`
}
