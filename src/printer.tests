import codec
import ./cafe { print_all }

test "a line can end in any of the usual ways" {
  expect print_all("a\nb\r\nc\rd") == [:line("a"), :line("b"), :line("c"), :line("d")]
}

test "a tab is a wide gap, and other control bytes print nothing" {
  expect print_all(concat(["a\tb", [0, 7], "c"])) == [:line("a  bc")]
}

test "a line that isn't UTF-8 is read as Latin-1" {
  expect print_all(concat(["Café\nCaf", [0xe9]])) == [:line("Café"), :line("Café")]
}

test "a line that's too long is broken" {
  longest = "a".repeat(max_line_size)
  expect print_all(longest) == [:line(longest)]
  expect print_all(longest + "b\nc") == [:overflow(longest), :overflow("b"), :line("c")]
}

test "a long line's pieces add up to its text, wherever in a character the breaks would fall" {
  line = "a".repeat(each(0..4)) + each("é", "─", "😀", "é─😀").repeat(600)
  var joined = ""
  for output in print_all(line) {
    :overflow(piece) = output else panic("expected a piece")
    expect piece.size <= max_line_size
    joined.add(piece)
  }

  expect joined == line
}

test "it doesn't matter how the bytes are split up" (chunks: List<List<u8>>) {
  var printer = Printer.new(), outputs = List<Output>()
  for chunk in chunks { outputs.append(printer.print(chunk)) }
  expect outputs + printer.stop() == print_all(chunks.join([]))
}

test "a code page gives the characters outside ASCII" {
  var printer = Printer.new(CodePage.of("Çüé".char_list() + List.filled(125, '€')))
  expect printer.print(concat(["Caf", [0x82, 0xff], "\n"])) == [:line("Café€")]
}

// Reads bytes in hex between an "a" and a "b".
fn between_letters(hex: Str) -> List<Output> {
  bytes = concat(["a", codec.from_hex(hex.replace(" ", "")) else panic("bad hex"), "b"])

  // Generated bytes seldom hold a whole command, so each of these is split at every place too.
  for at in 0..bytes.size {
    var printer = Printer.new()
    expect printer.print(bytes[..at]) + printer.print(bytes[at..]) + printer.stop()
      == print_all(bytes)
  }

  print_all(bytes)
}

test "a command prints nothing, whatever bytes it holds" {
  command = each(
    "1b21 30",                       // a style
    "1d21 0a",                       // a size
    "1b70 30 37 79",                 // open the drawer
    "1004 0c",                       // ask for the status
    "1b44 0a 0c 41 00",              // tab stops
    "1b2a 21 0100 0a0c41",           // a picture
    "1b2a 00 0200 0a41",             // one that's 8 dots high
    "1d2a 0101 0a0c414141414141",    // a logo
    "1d76 3000 0200 0200 0a0c1b41",  // a raster picture
    "1d38 4c 02000000 0a41",         // graphics
    "1d28 6b 0300 310a41",           // a QR code
    "1d6b 00 313233 00",             // a bar code that ends with a zero
    "1d6b 49 02 0a41",               // a bar code with a length
    "1b26 01 4142 020a0c 0141",      // two characters
    "1b26 03 7e20",                  // none, since the last is below the first
  )
  expect between_letters(command) == [:line("ab")]
}

test "commands can move along the line, end it and cut the paper" {
  expect between_letters("1b24 4101") == [:line("a  b")]
  expect between_letters(each("1b64 41", "1b40")) == [:line("a"), :line("b")]
  expect between_letters(each("0c", "1b69", "1d56 00", "1d56 31", "1d56 42 41"))
    == [:line("a"), :cut, :line("b")]
}

test "noise that looks like a huge picture doesn't swallow the text" {
  expect between_letters("1d76 3000 ffff ffff") == [:line("ab")]
  expect between_letters("1d38 4c 01000400") == [:line("ab")]
  expect print_all(concat([[0x1d, '8', 'L', 0, 0, 4, 0], "a".repeat(256 << 10), "b"]))
    == [:line("b")]
}

test "noise that looks like an endless list doesn't swallow the text" {
  expect print_all(concat([[0x1b, 'D'], "a".repeat(256), "b"])) == [:line("b")]
}
