import ./cafe { print_all }

test "a line can end in any of the usual ways" {
  expect print_all("a\nb\r\nc\rd") == [:line("a"), :line("b"), :line("c"), :line("d")]
}

test "a tab is a wide gap, and other control bytes print nothing" {
  expect print_all(concat(["a\tb", [0, 7], "c"])) == [:line("a  bc")]
}

test "a line that isn't UTF-8 is read as Latin-1" {
  expect print_all(concat(["Café\nCaf", [0xe9]])) == [:line("Café"), :line("Café")]
}

test "a line that's too long is broken" {
  longest = "a".repeat(max_line_size)
  expect print_all(longest) == [:line(longest)]
  expect print_all(longest + "b\nc") == [:overflow(longest), :overflow("b"), :line("c")]
}

test "a long line's pieces add up to its text, wherever in a character the breaks would fall" {
  line = "a".repeat(each(0..4)) + each("é", "─", "😀", "é─😀").repeat(600)
  var joined = ""
  for output in print_all(line) {
    :overflow(piece) = output else panic("expected a piece")
    expect piece.size <= max_line_size
    joined.add(piece)
  }

  expect joined == line
}

test "it doesn't matter how the bytes are split up" (chunks: List<List<u8>>) {
  var printer = Printer.new(), outputs = List<Output>()
  for chunk in chunks { outputs.append(printer.print(chunk)) }
  expect outputs + printer.stop() == print_all(chunks.join([]))
}

test "a code page gives the characters outside ASCII" {
  var printer = Printer.new(CodePage.of("Çüé".char_list() + List.filled(125, '€')))
  expect printer.print(concat(["Caf", [0x82, 0xff], "\n"])) == [:line("Café€")]
}
