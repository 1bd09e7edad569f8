import ./cafe { problems_of, read_all }

const tea = "CORNER CAFE|Tea 2.00|TOTAL 2.00|Thank you"

test "receipts are found among other text" {
  receipts = read_all("Printer ready||{tea}|Table 4|Soup 5.00|Thank you|{tea}|Bye")
  expect receipts.map(receipt => receipt.status) == [:good, :good]
}

test "a receipt is cut short by the next one, or by the end of the text" {
  half = "CORNER CAFE|Tea 2.00|TOTAL 2.00"
  expect read_all("{half}|{tea}|{half}").map(problems_of) == [[:cut_short], [], [:cut_short]]
}

test "a receipt whose beginning is missing is still answered" {
  expect read_all("Tea 2.00|TOTAL 2.00|Thank you|{tea}").map(problems_of) == [[:no_begin], []]
}

test "the same line can begin and end a receipt" {
  framed = "===|Tea 2.00|TOTAL 2.00|==="
  receipts = read_all("{framed}|{framed}", `"begin": ["==="], "end": ["==="]`)
  expect receipts.map(problems_of) == [[], []]
}

test "the first line can have the number, and the total can be the last line" {
  changes = `"begin": ["Receipt {*}"], "end": ["TOTAL {*}"]`
  [sale] = read_all("Receipt 7 09:30|Tea 2.00|TOTAL 2.00", changes) else panic("expected one")
  expect sale.status == :good and sale.number == "7"
}
