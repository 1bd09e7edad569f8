// The printed text of one slip, which is kept for review, and the limits on its size.

const max_lines = 2_000
const max_text_size = 128 << 10

pub type Transcript {
  lines: List<Text> = [],
  text_size: Int = 0,
  pub readonly is_full: Bool = false,  // Whether a line didn't fit. No later one is kept or read.
  pub readonly has_long_line: Bool = false,
}

pub fn Transcript.new() -> Transcript { Transcript {} }

pub fn Transcript.keep(edit self, line: Str) {
  if @lines.size == max_lines or line.size > max_text_size - @text_size { @is_full = true }
  if @is_full { return }
  @lines.push(line)
  @text_size += line.size
}

// Keeps a piece of a line that's too long.
pub fn Transcript.keep_piece(edit self, piece: Str) {
  @keep(piece)
  @has_long_line = true
}

pub fn Transcript.is_too_long(self) -> Bool { @is_full or @has_long_line }

pub fn Transcript.into_lines(take self) -> List<Text> { take @lines }
