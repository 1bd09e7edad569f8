import ./cafe {
  cut, demo_json, heading, outline, problems_of, quantity_after, quantity_before, read_all,
  read_one, read_text, status_of, statuses, tea, tip,
}
import ./receipt { Status }

test "a mark anywhere above a receipt's end sets it apart, and no other" {
  (mark, status) = each(
    ("** REPRINT **", Status.reprint),
    ("Training mode", Status.practice),
    ("Z report", Status.other),
  )
  var lines = tea.split('|').map(line => "{line}")
  lines.insert(each(0..4), mark)
  expect statuses("{tea}|{lines.join("|")}|{tea}") == [:good, status, :good]
}

test "a reprint is still itemized, and is a reprint whatever else it is" {
  reprint = read_one("Training mode|REPRINT|Tea 2.00|TOTAL 9.00")
  expect reprint.status == :reprint and reprint.items.size == 1
}

test "a practice report is practice" {
  marks = each("Z report|Training mode", "Training mode|Z report")
  expect read_one("{marks}|TOTAL 0.00").status == :practice

  // With no total, the practice mark may be the next receipt's.
  expect statuses("CORNER CAFE|{marks}|Thank you|{tea}") == [:other, :review]
}

test "a mark counts on a line that's something else too" {
  expect read_one("Receipt 7 REPRINT|Tea 2.00|TOTAL 2.00").status == :reprint
  expect read_one("--- REPRINT ---|Tea 2.00|TOTAL 2.00").status == :reprint
  marked = each(tea.replace("CAFE", "CAFE REPRINT"), tea + " REPRINT")
  expect statuses(marked, `"begin": ["CORNER{*}"], "end": ["Thank{*}"]`) == [:reprint]
}

test "a mark counts when the stars around it in its pattern have no text to match" {
  pattern = each(`{*} REPRINT {*}`, `REPRINT {*}`)
  expect statuses("    REPRINT    |{tea}", "\"reprint\": [\"{pattern}\"]") == [:reprint]
}

test "a banner reaches its receipt past lines that look like a sale's" {
  expect statuses("REPRINT|{each("Printed at 12.30", "Thank you")}|{tea}") == [:reprint]

  // These may be a receipt with no first line, and the mark its own.
  expect statuses("REPRINT|{each("TOTAL 2.00", "---|".repeat(3_000))}|{tea}") == [:review, :review]
}

test "a banner that follows a paper jam keeps the next receipt from being good" {
  jammed = each("CORNER CAFE", "CORNER CAFE|Tea 2.00", "CORNER CAFE|Tea 2.00|TOTAL 2.00")
  expect statuses("{jammed}|REPRINT|{tea}|{tea}") == [:review, :review, :good]
}

const jam = "{heading}|Tea 2.00"
const tea_and_bun = "{heading}|Tea 2.00|Bun 1.00|TOTAL 3.00"
const bun = "{heading}|Bun 1.00|TOTAL 1.00|Thank you"

test "a sale that jams and is reprinted goes to review both times" {
  text = "{jam}|{each("** REPRINT **", "TRAINING")}|{tea_and_bun}|Thank you|{bun}"
  receipts = read_all(text, `"practice": ["{*}TRAINING{*}"]`)
  expect receipts.map(status_of) == [:review, :review, :good]
  expect receipts.map(problems_of) == [[:cut_short, :unclear_mark, :no_total], [:unclear_mark], []]
  expect outline(receipts[1]) == "1 Tea 200; 1 Bun 100" and receipts[1].total_cents == 300
}

test "a mark that's a receipt's own sets it apart, with or without a jam above it" {
  expect statuses("{jam}|** REPRINT **|{tea_and_bun}|** REPRINT **|Thank you|{bun}")
    == [:review, :reprint, :good]
  receipts = read_all("** REPRINT **|{tea_and_bun}|Thank you|{bun}")
  expect receipts.map(status_of) == [:reprint, :good]
  expect receipts.map(problems_of) == [[], []]
}

const stars = `"end": ["*****"]`
const starred_tea = "{heading}|Tea 2.00|TOTAL 2.00|*****"

test "a reprint isn't good when its banner's last line ends the jammed receipt" {
  receipts = read_all("{jam}|REPRINT|*****|{starred_tea}", stars)
  expect receipts.map(status_of) == [:review, :review]
  expect receipts.map(problems_of) == [[:unread_line, :unclear_mark, :no_total], [:unclear_mark]]
  expect statuses("{jam}|REPRINT|*****|{cut}{starred_tea}", stars) == [:review, :good]
}

test "a banner of its own still sets apart the receipt below one that shared a mark at its end" {
  expect statuses("CORNER CAFE|REPRINT|Thank you|REPRINT|{tea}") == [:review, :reprint]
}

test "the line that ends a jammed receipt can have the mark, or look like its first item" {
  banner = each("***** REPRINT *****", "REPRINT|***** 12.30")
  expect statuses("{heading}|{banner}|{starred_tea}", `"end": ["*****{*}"]`) == [:review, :review]
}

test "a banner that follows a jam isn't lost to a line that looks like an item" {
  expect statuses("CORNER CAFE|REPRINT|Printed at 12.30|{tea}|{tea}")[1..] == [:review, :good]
}

test "a canceled sale or a report that has no last line doesn't hide the next sale" {
  unended = each("CORNER CAFE|Bun 1.00|Z report", "Z report|Sales 500.00|TOTAL 500.00")
  expect statuses("{unended}|{tea}|{tea}") == [:other, :review, :good]
}

test "a canceled sale's mark is its own if receipts run on until the next, though it has no total" {
  expect statuses("CORNER CAFE|Bun 1.00|Z report|{tea}{cut}", `"end": [], "ends_at_next": true`)
    == [:other, :good]
}

test "a canceled sale that runs on only keeps a practice mark too if it has a total" {
  layout = demo_json(`"end": [], "ends_at_next": true, "other": ["CANCELED"]`)
  canceled = "CORNER CAFE|Receipt 6 12:00|Bun 1.00|CANCELED|TRAINING"
  next = "{heading}|Tea 2.00|TOTAL 2.00|Thank you|{cut}"

  jammed = read_text("{canceled}|{next}", layout)
  expect jammed.map(status_of) == [:other, :review]
  expect jammed.map(problems_of) == [[:cut_short, :unclear_mark, :no_total], [:unclear_mark]]

  totaled = read_text("{canceled}|TOTAL 1.00|{next}", layout)
  expect totaled.map(status_of) == [:practice, :good] and totaled.map(problems_of) == [[], []]
}

test "a banner that follows a jam reaches its receipt past the start of a name" {
  changes = `"header_end": ["==="], "wrap_before": ["{*}"]`
  expect statuses("CORNER CAFE|===|REPRINT|Keep this copy|{tea}", changes) == [:review, :review]
}

test "a reprint that jams doesn't mark the next receipt" {
  expect statuses("REPRINT|CORNER CAFE|Tea 2.00|{tea}") == [:reprint, :good]

  // This paper could be a jam, and then a banner with a line that looks like an item.
  receipts = read_all("CORNER CAFE|REPRINT|Tea 2.00|{tea}")
  expect receipts.map(status_of) == [:reprint, :review]
  expect problems_of(receipts[1]) == [:unclear_mark]
}

test "a quantity line doesn't make a mark a receipt's own, but the item below it does" {
  jammed = "CORNER CAFE|REPRINT|3 @ 2.00"
  role = each(quantity_after, quantity_before)
  expect statuses("{jammed}|{tea}", role) == [:review, :review]
  expect read_all("{jammed}|{tea}", role).all(receipt => problems_of(receipt).has(:unclear_mark))
  expect read_all("{jammed}|Tea 6.00|{tea}", role)[0].status == :reprint
}

test "a tip doesn't end the header, or make a mark a receipt's own" {
  expect read_one("Tip 0.50|1 High St|Tea 2.00|TOTAL 2.00", tip).status == :good
  expect statuses("CORNER CAFE|REPRINT|Tip 0.50|{tea}", tip) == [:review, :review]
}

test "a mark isn't lost when the first line is printed twice" {
  expect statuses("REPRINT|CORNER CAFE|{tea}") == [:review, :review]
  expect statuses("CORNER CAFE|REPRINT|Printed at 12.30|CORNER CAFE|{tea}").last() == :review
}

test "a mark counts in a receipt that's too long to read" {
  long = "---|".repeat(3_000) + "REPRINT"
  expect read_one("TOTAL 0.00|{long}").status == :reprint
  expect problems_of(read_one(long)) == [:unclear_mark, :too_long, :no_total]
}

test "a mark counts wherever it lies in a line that's too long" {
  line = "-".repeat(each(0, 505, 506, 509, 511, 512, 1_021)) + "REPRINT" + "-".repeat(512)
  expect statuses("{line}|{tea}|{tea}") == [:reprint, :reprint, :good]
  expect read_one("Tea 2.00|{line}|TOTAL 2.00").status == :reprint
}

test "a long line's mark is only the next receipt's, below a receipt that shared one" {
  text = "CORNER CAFE|REPRINT|Thank you|REPRINT{"-".repeat(512)}|{tea}"
  expect statuses(text) == [:review, :review, :reprint]
}

test "a mark outside ASCII counts when a long line breaks inside one of its letters" {
  expect statuses("{"-".repeat(511)}КОПИЯ|{tea}", `"reprint": ["{*}КОПИЯ{*}"]`)
    == [:reprint, :reprint]
}

test "between cuts, a mark can be above a receipt or below it" {
  reprint = each("REPRINT|{tea}", "{tea}|REPRINT", "REPRINT|{tea}|REPRINT")
  expect statuses("{tea}{cut}{reprint}{cut}{tea}{cut}", `"end": []`) == [:good, :reprint, :good]
}

test "a mark below a receipt is its own if receipts run on until the next" {
  changes = `"end": [], "ends_at_next": true`
  expect statuses("{tea}|REPRINT|{tea}{cut}", changes) == [:reprint, :good]

  // Text with no beginning doesn't use up a mark, which may be a banner.
  expect statuses("TOTAL 2.00|REPRINT|{tea}{cut}", changes) == [:review, :review]
}

test "a report that jams doesn't use up a reprint's mark that it shared with the jam above it" {
  expect statuses(
    "{jam}|REPRINT|CORNER CAFE|Z report|{tea}{cut}",
    `"end": [], "ends_at_next": true`,
  ) == [:review, :other, :review]
}

test "a mark with no receipt on its paper is answered by itself" {
  receipts = read_all("REPRINT{cut}{tea}")
  expect receipts.map(status_of) == [:reprint, :good]
  expect receipts[0].lines == ["REPRINT"]
}

// The first lines of a receipt that never ends.
fn unended() -> List<Text> {
  var lines: List<Text> = ["CORNER CAFE", "1 High St", "===", "Bun 1.00", "Tax 0.10", "TOTAL 1.10"]
  lines.truncate(each(1..=lines.size))
  lines
}

const ruled_tea = "CORNER CAFE|===|Tea 2.00|TOTAL 2.00|Thank you"

fn layout_with_banners() -> Str {
  each("", `"end": []`, `"header_end": ["==="], "wrap_before": ["{*}"]`)
}

test "a receipt under a banner is never good, wherever the last one stopped and whatever's between" {
  mark = each("REPRINT", "Training mode", "Z report")
  between = each("", "Keep this", "===|Printed at 12.30", "VOID LAST", "Tax 0.10", "TOTAL 2.00")
  text = "{unended().join("|")}|{mark}|{between}|{ruled_tea}{cut}"
  [_, second] = statuses(text, layout_with_banners()) else panic("expected two")
  expect second != :good
}

test "a sale is never set apart, wherever the marked one above it stopped" {
  mark = each("REPRINT", "Training mode", "Z report")
  var lines = unended()
  lines.insert(each(0..=lines.size), mark)
  changes = each(layout_with_banners(), `"end": [], "ends_at_next": true`)
  [first, second] =
    read_all("{lines.join("|")}|{ruled_tea}{cut}", changes) else panic("expected two")
  is_shared = [first, second].all(receipt => problems_of(receipt).has(:unclear_mark))
  expect (first.status is :reprint | :practice | :other) == not is_shared
  expect second.status is :good | :review
}

// Some lines that only a mark of the receipt's own would add, and its status then.
fn own_mark() -> (Str, Status) {
  each(("", Status.review), ("REPRINT|", Status.reprint), ("Training mode|", Status.practice))
}

test "a mark that may be either receipt's sends both to review, unless one has a mark of its own" {
  var lines = each(unended(), ["Bun 1.00", "TOTAL 1.00"])
  last_own = if lines[0] == "CORNER CAFE" { lines.find("Bun 1.00") } else { none }
  (first_mark, first_status) = if last_own is none { ("", Status.review) } else { own_mark() }
  (second_mark, second_status) = own_mark()
  lines.insert(each((last_own else -1) + 1..=lines.size), each("REPRINT", "Training mode"))
  second = ruled_tea.replace("TOTAL", "{second_mark}TOTAL")

  text = "{first_mark}{lines.join("|")}|{second}{cut}{ruled_tea}{cut}"
  receipts = read_all(text, layout_with_banners())
  expect receipts.map(status_of) == [first_status, second_status, :good]
  expect receipts.map(receipt => problems_of(receipt).count(kind => kind is :unclear_mark))
    == [1, 1, 0]
}

test "a receipt that ends with no total leaves the same marks in doubt as one that's interrupted" {
  var lines = unended().filter(line => not line.starts_with("TOTAL"))
  at = each(0..=lines.size)
  mark = each("REPRINT", "Training mode", "Z report")
  lines.insert(at, mark)
  is_own = mark == "Z report" or lines[at..].has("Bun 1.00")

  // The rest of a banner, or a receipt that has no item either, may come before the next sale.
  between = each("", "Thank you", "===|Printed at 12.30", "CORNER CAFE", "CORNER CAFE|Thank you")
  is_cut = each(false, true)
  text =
    "{lines.join("|")}|Thank you|{between}|{if is_cut { cut } else { "" }}{ruled_tea}|{ruled_tea}"
  receipts = read_all(text, each("", `"header_end": ["==="], "wrap_before": ["{*}"]`))
  expect receipts.size == if between.starts_with("CORNER") { 4 } else { 3 }
  [first, .., sale, last] = receipts else panic("expected three")
  expect (first.status is :review) == not is_own
  expect problems_of(first).has(:unclear_mark) == not is_own
  expect problems_of(sale) == if is_own or is_cut { [] } else { [:unclear_mark] }
  expect sale.status is :good | :review and last.status == :good
}
