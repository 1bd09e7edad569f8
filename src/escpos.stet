// The commands of ESC/POS that README.md lists. Most receipt printers speak it. Parameters and
// pictures can hold any byte, so each command has to be skipped whole.

// The control byte that starts a command.
type Prefix = dle | esc | fs | gs

table prefix_of(byte: u8) -> Prefix? {
  0x10 => :dle
  0x1b => :esc
  0x1c => :fs
  0x1d => :gs
  else => none
}

// A command that claims more is taken to be line noise, so that it can't swallow a day's receipts.
const max_picture_size = 256 << 10
const max_list_size = 256

pub type Effect = nothing | gap | new_line | cut

// `data_size` more bytes follow the command, and belong to it. So do any `parts` after those.
pub data Command { effect: Effect = :nothing, data_size: Int = 0, parts: Parts? = none }

type PartKind = characters(u8) | logos  // A character's height is in bytes.

// The characters or logos that a command has yet to define. Each has its size and then its data,
// and together they have the room of one picture.
pub type Parts { kind: PartKind, count: Int, room: Int = max_picture_size }

pub fn starts_command(byte: u8) -> Bool { prefix_of(byte) is not none }

// Reads the bytes of a command so far, and returns none if it needs more.
pub fn read(bytes: [u8]) -> Command? {
  prefix = prefix_of(bytes[0]) else panic("a command starts with a prefix")
  code = try bytes.get(1)
  match (prefix, code) {
    (:esc, 'D') => until_zero(bytes[2..])  // tab stops
    (:esc, '*') => {                       // a picture
      columns: Int = try bytes.le16(3)
      with_data(if bytes[2] < 32 { columns } else { columns * 3 })
    }
    (:gs, '*') => with_data(Int(try bytes.get(2)) * (try bytes.get(3)) * 8)  // a logo
    (:gs, 'v') => with_data(Int(try bytes.le16(4)) * (try bytes.le16(6)))    // a raster picture
    (:gs, '8') => with_data(try bytes.le32(3))                               // graphics
    (:esc | :fs | :gs, '(') => with_data(try bytes.le16(3))                  // QR codes and more
    (:esc, '&') => {                                                         // characters
      count = Int(try bytes.get(4)) - bytes[3] + 1
      Command { parts: Parts { kind: :characters(bytes[2]), count }.if_any() }
    }
    (:fs, 'q') => Command { parts: Parts { kind: :logos, count: try bytes.get(2) }.if_any() }
    (:gs, 'k') => {  // a bar code
      if (try bytes.get(2)) < 65 { until_zero(bytes[3..]) } else { with_data(try bytes.get(3)) }
    }
    (:gs, 'V') => Command { effect: :cut, data_size: if (try bytes.get(2)) < 65 { 0 } else { 1 } }
    (:esc, 'i' | 'm') => Command { effect: :cut }
    (:esc, '@') => Command { effect: :new_line }  // A reset, as when a register starts again.
    (:esc, 'd' | 'e' | 'J' | 'K') => Command { effect: :new_line, data_size: 1 }
    (:esc, '$' | '\\') => Command { effect: :gap, data_size: 2 }
    else => Command { data_size: parameter_count(prefix, code) }
  }
}

// Reads the bytes of the next part so far, and returns none if it needs more.
pub fn Parts.read(self, bytes: [u8]) -> Command? {
  data_size = match @kind {
    :characters(height) => Int(height) * bytes[0]
    :logos => Int(try bytes.le16(0)) * (try bytes.le16(2)) * 8
  }

  if data_size > @room { return Command {} }
  rest = Parts { kind: @kind, count: @count - 1, room: @room - data_size }
  Command { data_size, parts: rest.if_any() }
}

fn Parts.if_any(self) -> Parts? {
  if @count > 0 { self } else { none }
}

// These set styles, open the drawer or ask for the status. An unknown one is taken to have none.
fn parameter_count(prefix: Prefix, code: u8) -> Int {
  match prefix {
    :esc if " !%-3=?EGMRTUVartu\{".has(code) => 1
    :esc if "Bc".has(code) => 2
    :esc if code == 'p' => 3
    :esc if code == 'W' => 8
    :gs if "!/BHITabfhrw".has(code) => 1
    :gs if "$LPW\\".has(code) => 2
    :fs if "!-CW".has(code) => 1
    :fs if code == 'p' => 2
    :dle if code is 4 | 5 => 1
    :dle if code == 0x14 => 3
    else => 0
  }
}

fn with_data(size: Int) -> Command {
  Command { data_size: if size <= max_picture_size { size } else { 0 } }
}

fn until_zero(list: [u8]) -> Command? {
  if list.last() == 0 or list.size >= max_list_size { Command {} } else { none }
}
