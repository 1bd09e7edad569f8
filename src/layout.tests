// Returns why a layout with these members is refused, when it has all that's required.
fn refusal(members: Str) -> Text {
  _ = Layout.read(`{"begin":["a"],"end":["b"],` + members + "}") catch e {
    return e.public_message()
  }

  "accepted"
}

test "a mistake in a layout is reported with its place" {
  expect refusal(`"header":["{number}"]`) == "accepted"
  expect refusal(`"header":["a","{nubmer}"]`) == `"header[1]": has an unknown field`
  expect refusal(`"header":"a"`).starts_with(`"header"`)
  expect refusal(`"heder":[]`).contains("heder")
  expect Layout.read(`{"begin":["{time}"],"end":["b"]}`) fails json.Error { path: "begin[0]", .. }
  expect Layout.read(`{"begin":[],"end":["b"]}`) fails json.Error { path: "begin", .. }
}

test "any of a role's patterns can match" {
  layout = Layout.read(`{"begin":["a","b"],"end":["c"]}`)
  expect layout.matches(:begin, each("a", "b"))
  expect not layout.matches(:begin, "c")
}

test "a layout says how its numbers are printed" {
  layout = Layout.read(`{"begin":["a"],"end":["b"],"decimal":"comma","currency":"€"}`)
  expect layout.style == NumberStyle { decimal: :comma, currency: "€" }
  expect refusal(`"decimal":"dash"`).starts_with(`"decimal"`)
}
