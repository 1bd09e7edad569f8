// Plays the printer: it takes bytes as they arrive, and gives the lines that would be on the paper.
import ./escpos

pub const max_line_size = 512
pub const tab = "  "

pub type Output =
  | line(Text)
  | cut
  | overflow(Text)  // A piece of a line that's too long. All of that line comes in such pieces.

// The characters for the bytes from 0x80 up.
pub type CodePage = List<Char> where it.size == 128

pub type Printer {
  code_page: CodePage?,
  line: List<u8> = [],
  is_too_long: Bool = false,  // Whether this line has already filled a piece.
  command: List<u8> = [],     // The start of a command or a part that hasn't all arrived.
  bytes_to_skip: Int = 0,
  parts: escpos.Parts? = none,  // What the command still has after those bytes.
}

pub fn Printer.new(take code_page: CodePage? = none) -> Printer { Printer { code_page } }

const form_feed = 0x0c

pub fn Printer.print(edit self, bytes: [u8]) -> List<Output> {
  var outputs = List<Output>()
  for byte in bytes { @print_byte(byte, edit outputs) }
  outputs
}

// Gives the last line, if the text stopped without ending it.
pub fn Printer.stop(edit self) -> List<Output> {
  var outputs = List<Output>()
  @end_line(edit outputs)
  outputs
}

fn Printer.print_byte(edit self, byte: u8, edit outputs: List<Output>) {
  if @bytes_to_skip > 0 {
    @bytes_to_skip -= 1
    return
  }

  if @parts is not none or not @command.is_empty() or escpos.starts_command(byte) {
    @command.push(byte)
    read = if @parts is some(parts) { parts.read(@command) } else { escpos.read(@command) }
    command = read else return
    @command.clear()
    @bytes_to_skip = command.data_size
    @parts = command.parts
    return @apply(command.effect, edit outputs)
  }

  match byte {
    '\n' | '\r' => @apply(:new_line, edit outputs)
    '\t' => @apply(:gap, edit outputs)
    printer.form_feed => @apply(:cut, edit outputs)
    0..=0x1f | 0x7f => {}
    else => @add_text([byte], edit outputs)
  }
}

fn Printer.apply(edit self, effect: escpos.Effect, edit outputs: List<Output>) {
  match effect {
    :nothing => {}
    :gap => @add_text(tab, edit outputs)
    :new_line => @end_line(edit outputs)
    :cut => {
      @end_line(edit outputs)
      outputs.push(:cut)
    }
  }
}

fn Printer.add_text(edit self, bytes: [u8], edit outputs: List<Output>) {
  if @line.size + bytes.size > max_line_size {
    // Half a character would have the whole piece read as Latin-1, so it waits for the next.
    rest = @line.split_off(@line.trim_partial_char().size)
    outputs.push(:overflow(@decode_line()))
    @line = rest
    @is_too_long = true
  }

  @line.extend(bytes)
}

fn Printer.end_line(edit self, edit outputs: List<Output>) {
  if @line.is_empty() { return }
  text = @decode_line()
  outputs.push(if @is_too_long { :overflow(text) } else { :line(text) })
  @line.clear()
  @is_too_long = false
}

fn Printer.decode_line(self) -> Text {
  code_page = @code_page else return @line.utf8() else Text.from_latin1(@line)
  var text = ""
  for byte in @line {
    text.push_char(if byte < 0x80 { Char(byte) } else { code_page[byte - 0x80] })
  }

  text
}
