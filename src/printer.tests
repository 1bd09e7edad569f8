fn print_all(bytes: [u8]) -> List<Output> {
  var printer = Printer.new()
  printer.print(bytes) + printer.stop()
}

test "a line can end in any of the usual ways" {
  expect print_all("a\nb\r\nc\rd") == [:line("a"), :line("b"), :line("c"), :line("d")]
}

test "a tab is a wide gap, and other control bytes print nothing" {
  expect print_all(concat(["a\tb", [0, 7], "c"])) == [:line("a  bc")]
}

test "a line that isn't UTF-8 is read as Latin-1" {
  expect print_all(concat(["Café\nCaf", [0xe9]])) == [:line("Café"), :line("Café")]
}

test "a line that's too long is broken" {
  longest = "a".repeat(max_line_size)
  expect print_all(longest) == [:line(longest)]
  expect print_all(longest + "b") == [:overflow, :line(longest), :line("b")]
}

test "it doesn't matter how the bytes are split up" (chunks: List<List<u8>>) {
  var printer = Printer.new(), outputs = List<Output>()
  for chunk in chunks { outputs.append(printer.print(chunk)) }
  expect outputs + printer.stop() == print_all(chunks.join([]))
}
