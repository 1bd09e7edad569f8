import ./cafe {
  cut, demo_json, heading, outline, problems_of, quantity_after, read_all, read_one, read_text,
  status_of, statuses, tea, wrapping,
}
import ./receipt { ProblemKind, Status }

test "receipts are found among other text" {
  expect statuses("Printer ready||{tea}|Table 4|Soup 5.00|Thank you|{tea}|Bye") == [:good, :good]
}

test "a receipt is cut short by the next one, or by the end of the text" {
  half = "CORNER CAFE|Tea 2.00|TOTAL 2.00"
  expect read_all("{half}|{tea}|{half}").map(problems_of) == [[:cut_short], [], [:cut_short]]
}

test "a register that restarts partway through a line doesn't hide the next line" {
  restarted = "CORNER CAFE|Tea 2.00|TOTAL 2.00|Cash 5.\u{1b}@"
  expect read_all(restarted + tea).map(problems_of) == [[:cut_short], []]
  expect read_all("{restarted}Training mode|{tea}").map(problems_of)
    == [[:cut_short, :unclear_mark], [:unclear_mark]]
}

test "wherever a line is broken off, and by whichever command, the next receipt is read as printed" {
  half = "CORNER CAFE|Tea 2.00|TOTAL 2.00|Cash 5.00|Thank"
  stop = each("CORNER CAFE".size..=half.size)

  // A reset, and the commands that print the line and then feed the paper forward or back.
  command = "\u{1b}" + each("@", "dA", "JA", "KA", "eA")
  (banner, status) = each(("", Status.good), ("Training mode|", Status.review))
  [first, second] = read_all(half[..stop] + command + banner + tea) else panic("expected two")
  expect problems_of(first).has(:cut_short)
  expect second.status == status and outline(second) == "1 Tea 200"
  expect second.problems.all(problem => problem.kind is :unclear_mark)
}

test "a receipt whose beginning is missing is still answered" {
  expect read_all("Tea 2.00|TOTAL 2.00|Thank you|{tea}").map(problems_of) == [[:no_begin], []]
}

test "the same line can begin and end a receipt" {
  framed = "===|Tea 2.00|TOTAL 2.00|==="
  receipts = read_all("{framed}|{framed}", `"begin": ["==="], "end": ["==="]`)
  expect receipts.map(problems_of) == [[], []]

  // A box that connects partway through a receipt falls back into step.
  late = read_all("TOTAL 2.00|===|{framed}", `"begin": ["==="], "end": ["==="]`)
  expect late.last()?.status == :good
}

test "the first line can have the number, and the total can be the last line" {
  changes = `"begin": ["Receipt {*}"], "end": ["TOTAL {*}"]`
  [sale] = read_all("Receipt 7 09:30|Tea 2.00|TOTAL 2.00", changes) else panic("expected one")
  expect sale.status == :good and sale.number == "7"
}

test "a receipt that's too long is reported, and the next one is read" {
  filler = each("---|".repeat(1_997), ("-".repeat(500) + "|").repeat(300), "-".repeat(513))
  receipts = read_all("CORNER CAFE|Tea 2.00|TOTAL 2.00|{filler}|Thank you|{tea}")
  expect receipts.map(problems_of) == [[:too_long], []]
}

test "a receipt whose first or last line is too long isn't good" {
  changes = `"begin": ["CORNER{*}"], "end": ["Thank{*}"]`
  long = "-".repeat(512)
  expect read_all(tea.replace("CAFE", long), changes).map(problems_of) == [[:no_begin, :too_long]]
  expect read_all(tea + long, changes).map(problems_of) == [[:cut_short, :too_long]]
}

test "a receipt can have 2,000 lines" {
  expect read_one("Tea 1.00|".repeat(1_997) + "TOTAL 1997.00").status == :good
}

test "text that's too long is answered even if it has no beginning" {
  text = each("---|".repeat(2_001), ("-".repeat(500) + "|").repeat(300), "-".repeat(513))
  too_long: List<ProblemKind> = [:no_begin, :cut_short, :too_long, :no_total]
  expect read_all(text + each("", cut)).map(problems_of) == [too_long]
  expect read_all("{text}|{tea}").map(problems_of) == [too_long, []]
}

test "a long line above a receipt doesn't turn its first line into an end" {
  text = "{"-".repeat(513)}|===|Tea 2.00|TOTAL 2.00|==="
  expect statuses(text, `"begin": ["==="], "end": ["==="]`) == [:review, :good]
}

test "a cut ends a receipt, unless the layout has a last line that hasn't come" {
  text = "CORNER CAFE|Tea 2.00|TOTAL 2.00{cut}{cut}{tea}{cut}"
  expect read_all(text, `"end": []`).map(problems_of) == [[], []]
  expect read_all(text).map(problems_of) == [[:cut_short], []]
}

test "the next receipt only stands in for a cut if the layout says so" {
  text = "{tea}|CORNER CAFE|Tea 2.00|{tea}|{tea}"
  expect read_all(text, `"end": [], "ends_at_next": true`).map(problems_of)
    == [[], [:cut_short, :no_total], [], [:cut_short]]
  expect read_all(text, `"end": []`).all(receipt => problems_of(receipt).has(:cut_short))
}

test "a receipt's problems come in a fixed order, and only its unclear mark reaches the next" {
  jammed = "{heading}|+ Ice|Tea 2.00|3 @ 1.00|VOID Pie -1.00|Large oat|Receipt 8 12:02|TOTAL 5.00"
  receipts = read_text(
    "{jammed}|REPRINT|{heading}|Bun 1.00|TOTAL 1.00|Thank you",
    demo_json("{wrapping}, {quantity_after}"),
  )
  expect receipts.map(status_of) == [:review, :review]
  expect receipts.map(problems_of) == [
    [
      :conflict,
      :unread_line,
      :unmatched_extra,
      :price_mismatch,
      :unmatched_void,
      :cut_short,
      :unclear_mark,
      :total_mismatch,
    ],
    [:unclear_mark],
  ]
}
