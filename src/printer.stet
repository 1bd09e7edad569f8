// Plays the printer: it takes bytes as they arrive, and gives the lines that would be on the paper.

pub const max_line_size = 512

pub type Output =
  | line(Text)
  | overflow  // The current line is too long. It's broken here, as a printer would break it.

pub type Printer { line: List<u8> = [] }

pub fn Printer.new() -> Printer { Printer {} }

pub fn Printer.print(edit self, bytes: [u8]) -> List<Output> {
  var outputs = List<Output>()
  for byte in bytes { @print_byte(byte, edit outputs) }
  outputs
}

// Gives the last line, if the text stopped without ending it.
pub fn Printer.stop(edit self) -> List<Output> {
  var outputs = List<Output>()
  @end_line(edit outputs)
  outputs
}

fn Printer.print_byte(edit self, byte: u8, edit outputs: List<Output>) {
  match byte {
    '\n' | '\r' => @end_line(edit outputs)
    '\t' => @add_text("  ", edit outputs)
    0..=0x1f | 0x7f => {}
    else => @add_text([byte], edit outputs)
  }
}

fn Printer.add_text(edit self, bytes: [u8], edit outputs: List<Output>) {
  if @line.size + bytes.size > max_line_size {
    outputs.push(:overflow)
    @end_line(edit outputs)
  }

  @line.extend(bytes)
}

fn Printer.end_line(edit self, edit outputs: List<Output>) {
  if not @line.is_empty() { outputs.push(:line(@decode_line())) }
  @line.clear()
}

fn Printer.decode_line(self) -> Text { @line.utf8() else Text.from_latin1(@line) }
