import codec
import ./cafe { sold }
import ./receipt { Receipt }

const top = "CORNER CAFE\nReceipt 7 12:01\n"
const tea = "Tea 2.00\nTOTAL 2.00\n"

// Reads a command in hex between two texts, sent whole or a byte at a time.
fn read_around(above: Str, hex: Str, below: Str) -> Receipt {
  bytes = concat([above, codec.from_hex(hex.replace(" ", "")) else panic("bad hex"), below])
  chunks = bytes.chunks(each(1, bytes.size)).map(chunk => copy chunk)
  receipts = cafe.read_chunks(chunks, cafe.tip)
  expect receipts.size == 1
  receipts[0]
}

// One character, two characters, and two logos.
fn any_definition() -> Text {
  each(
    "1b26 03 7e7e 0c" + "00".repeat(36),
    "1b26 03 7d7e 0c" + "0c".repeat(36) + "02" + "0c".repeat(6),
    "1c71 02" + ("0100 0100" + "0c".repeat(8)).repeat(2),
  )
}

test "defining characters or logos doesn't part a reprint from its banner" {
  reprint = read_around("** REPRINT **\n", any_definition(), "{top}{tea}Thank you")
  expect reprint.status == :reprint and cafe.counted(reprint) == "1 Tea 200"
  expect reprint.problems.is_empty()
}

test "defining characters or logos doesn't part a tip from its sale" {
  sale = read_around("{top}{tea}", any_definition(), "Tip 0.50\nThank you")
  expect sold(sale) == "1 Tea 200" and sale.tip_cents == 50
}

test "going to the start of the line adds no digit to a quantity" {
  expect sold(read_around(top, "1d54 31", "2 x Tea 4.00\nTOTAL 4.00\nThank you")) == "2 Tea 400"
}
