import codec
import ./cafe { layout_json, outline, print_all, read_chunks, sold, tip }
import ./printer { Output, Printer }
import ./receipt { Receipt }

fn from_hex(hex: Str) -> List<u8> { codec.from_hex(hex.replace(" ", "")) else panic("bad hex") }

// ## Commands in a line

// Reads bytes in hex between an "a" and a "b".
fn between_letters(hex: Str) -> List<Output> {
  bytes = concat(["a", from_hex(hex), "b"])

  // Generated bytes seldom hold a whole command, so each of these is split at every place too.
  for at in 0..bytes.size {
    var printer = Printer.new()
    expect printer.print(bytes[..at]) + printer.print(bytes[at..]) + printer.stop()
      == print_all(bytes)
  }

  print_all(bytes)
}

test "a command prints nothing, whatever bytes it holds" {
  command = each(
    "1b21 30",                       // a style
    "1d21 0a",                       // a size
    "1b70 30 37 79",                 // open the drawer
    "1004 0c",                       // ask for the status
    "1b44 0a 0c 41 00",              // tab stops
    "1b2a 21 0100 0a0c41",           // a picture
    "1b2a 00 0200 0a41",             // one that's 8 dots high
    "1d2a 0101 0a0c414141414141",    // a logo
    "1d76 3000 0200 0200 0a0c1b41",  // a raster picture
    "1d38 4c 02000000 0a41",         // graphics
    "1d28 6b 0300 310a41",           // a QR code
    "1d6b 00 313233 00",             // a bar code that ends with a zero
    "1d6b 49 02 0a41",               // a bar code with a length
    "1b26 01 4142 020a0c 0141",      // two characters
    "1b26 03 7e20",                  // none, since the last is below the first
  )
  expect between_letters(command) == [:line("ab")]
}

test "commands can move along the line, end it and cut the paper" {
  expect between_letters("1b24 4101") == [:line("a  b")]
  expect between_letters(each("1b64 41", "1b40")) == [:line("a"), :line("b")]
  expect between_letters(each("0c", "1b69", "1d56 00", "1d56 31", "1d56 42 41"))
    == [:line("a"), :cut, :line("b")]
}

test "noise that looks like a huge picture doesn't swallow the text" {
  expect between_letters("1d76 3000 ffff ffff") == [:line("ab")]
  expect between_letters("1d38 4c 01000400") == [:line("ab")]
  expect print_all(concat([[0x1d, '8', 'L', 0, 0, 4, 0], "a".repeat(256 << 10), "b"]))
    == [:line("b")]
}

test "noise that looks like an endless list doesn't swallow the text" {
  expect print_all(concat([[0x1b, 'D'], "a".repeat(256), "b"])) == [:line("b")]
}

// ## Commands in a receipt

const top = "CORNER CAFE\nReceipt 7 12:01\n"
const tea_and_total = "Tea 2.00\nTOTAL 2.00\n"

// Reads a command in hex between two texts, sent whole or a byte at a time.
fn read_around(above: Str, hex: Str, below: Str) -> Receipt {
  bytes = concat([above, from_hex(hex), below])
  chunks = bytes.chunks(each(1, bytes.size)).map(chunk => copy chunk)
  receipts = read_chunks(chunks, layout_json(tip))
  expect receipts.size == 1
  receipts[0]
}

// One character, two characters, and two logos.
fn any_definition() -> Text {
  each(
    "1b26 03 7e7e 0c" + "00".repeat(36),
    "1b26 03 7d7e 0c" + "0c".repeat(36) + "02" + "0c".repeat(6),
    "1c71 02" + ("0100 0100" + "0c".repeat(8)).repeat(2),
  )
}

test "defining characters or logos doesn't part a reprint from its banner" {
  reprint = read_around("** REPRINT **\n", any_definition(), "{top}{tea_and_total}Thank you")
  expect reprint.status == :reprint and outline(reprint) == "1 Tea 200"
  expect reprint.problems.is_empty()
}

test "defining characters or logos doesn't part a tip from its sale" {
  sale = read_around("{top}{tea_and_total}", any_definition(), "Tip 0.50\nThank you")
  expect sold(sale) == "1 Tea 200" and sale.tip_cents == 50
}

test "going to the start of the line adds no digit to a quantity" {
  expect sold(read_around(top, "1d54 31", "2 x Tea 4.00\nTOTAL 4.00\nThank you")) == "2 Tea 400"
}

// ## Every command that README.md lists

const esc = "\u{1b}"
const gs = "\u{1d}"
const fs = "\u{1c}"
const dle = "\u{10}"

// Each has how it starts, the codes that can follow, how many bytes they take, and what it prints.
const fixed_commands: List<(Str, Str, Int, Str)> = [
  (esc, ` !%-3=?EGMRTUVartu{`, 1, ""),
  (esc, "Bc", 2, ""),
  (esc, "p", 3, ""),
  (esc, "W", 8, ""),
  (gs, "!/BHITabfhrw", 1, ""),
  (gs, `$LPW\`, 2, ""),
  (fs, "!-CW", 1, ""),
  (fs, "p", 2, ""),
  (dle, "\u{4}\u{5}", 1, ""),
  (dle, "\u{14}", 3, ""),
  (esc, `$\`, 2, "\t"),
  (esc, "deJK", 1, "\n"),
  (esc, "@", 0, "\n"),
]

type Side = u8 where it <= 4
type Sides = List<Side> where it.size <= 255

// What a register can choose in its commands. The bytes are repeated for as long as they're needed.
data Contents { bytes: List<u8>, width: Side, height: Side, widths: Sides, first_code: u8 }

fn Contents.fill(self, size: Int) -> List<u8> {
  List.filled_by(size, at => if @bytes.is_empty() { 0x0c } else { @bytes[at % @bytes.size] })
}

fn le16(number: Int) -> List<u8> { copy u16(number).le_bytes()[..] }

fn Contents.characters(self) -> List<u8> {
  widths = [@width] + @widths
  first = min(@first_code, u8(256 - widths.size))
  concat([esc, "&", [@height, first, u8(first + widths.size - 1)]])
    + widths.flat_map(width => concat([[width], @fill(@height * width)]))
}

fn Contents.logos(self) -> List<u8> {
  concat([fs, "q", [u8(@widths.size)]])
    + @widths.flat_map(width => concat([le16(width), le16(@height), @fill(8 * width * @height)]))
}

// Each command with these contents, and the text that prints the same.
fn Contents.commands(self) -> List<(List<u8>, Str)> {
  area: Int = @width * @height
  list = concat([@fill(@widths.size).filter(byte => byte != 0), [0]])
  var commands = [
    concat([esc, "D", list]),
    concat([gs, "k", [@width], list]),
    concat([gs, "k", [65 + @width, u8(area)], @fill(area)]),
    concat([esc, "*", [@width % 2], le16(area), @fill(area)]),
    concat([esc, "*", [32 + @width % 2], le16(area), @fill(3 * area)]),
    concat([gs, "*", [@width, @height], @fill(8 * area)]),
    concat([gs, "v0", @fill(1), le16(@width), le16(@height), @fill(area)]),
    concat([gs, "8L", le16(area), le16(0), @fill(area)]),
    concat([esc, "(", @fill(1), le16(area), @fill(area)]),
    concat([gs, "(", @fill(1), le16(area), @fill(area)]),
    concat([fs, "(", @fill(1), le16(area), @fill(area)]),
    @characters(),
    @logos(),
  ].map(command => (command, ""[..]))
  for (prefix, codes, size, text) in fixed_commands {
    for code in codes.bytes { commands.push((concat([prefix, [code], @fill(size)]), text)) }
  }

  commands
}

test "none of a command is printed, and all that follows it is" (contents: Contents) {
  for (command, text) in contents.commands() {
    expect (command, print_all(concat(["a", command, "b"]))) == (command, print_all("a{text}b"))
  }
}

test "a reprint stays one and keeps its tip, whatever its commands hold and wherever they are" (
  contents: Contents,
  place: u8,
  chunk_size: u8,
) {
  text = "** REPRINT **\n{top}{tea_and_total}Tip 0.50\nThank you\n"
  at = place % text.size
  silent = contents.commands().filter(command => command.1.is_empty()).map(command => command.0)
  bytes = concat([text[..at], silent.join([]), text[at..]])
  receipts =
    read_chunks(bytes.chunks(Int(chunk_size) + 1).map(chunk => copy chunk), layout_json(tip))
  expect receipts.map(receipt => (receipt.status, outline(receipt), receipt.tip_cents))
    == [(:reprint, "1 Tea 200", 50)]
}

test "characters and logos can have 256 KiB in all, and one that goes past that is noise" {
  // Each has its start, how many parts make 256 KiB, their sizes, and those of a small last part.
  (start, count, sizes, last): (Str, Int, List<u8>, List<u8>) = each(
    ("{fs}q\u{2}", 1, [0, 1, 128, 0], [1, 0, 1, 0]),
    ("{fs}q\u{7f}", 64, [2, 0, 0, 1], [1, 0, 1, 0]),
    ("{esc}&@ ~", 32, [128], [1]),
  )
  parts = List.filled(count, concat([sizes, "x".repeat((256 << 10) / count)])).join([])
  expect print_all(concat(["a", start, parts, last, "bcdef"])) == [:line("abcdef")]
}
