// Handles one box's connection, which has a line that describes the layout, and then the printer's
// text. Each reply is a line of JSON.
import json { Json }
import net
import tasks
import server/listener
import ./layout { Layout }
import ./printer { Output, Printer }
import ./receipt { Receipt }
import ./splitter { Splitter }

const max_layout_size = 16 << 10

// Other connections get a turn between chunks.
const chunk_size = 1 << 10

// A shop can be quiet all night, so a box keeps its place unless the server needs it for another.
pub const options: listener.Options = listener.Options {
  idle_timeout: 24h,
  evict_when_full: :any_idle,
  shutdown_timeout: 4s,
  files_per_connection: 0,
  memory_per_connection: 1 << 20,
  limits: tasks.Limits { cpu: :per_slice(10s), memory: 16 << 20 },
}

const layout_timeout = 30s

data Refusal { message: Text }
type Reply = ready | receipt(Receipt) | error(Refusal)
Reply is Json { tag = :member("type") }

fn Reply.line(self) -> Text { "{json.encode(self)}\n" }

pub fn handle_connection(edit connection: listener.Connection) {
  connection.idle_timeout = layout_timeout
  connection.mark_idle()
  described = Layout.read(connection.read_line(max_layout_size)) catch json.Error(e) {
    return connection.send(Reply.error(Refusal { message: e.public_message() }).line())
  }

  connection.send(Reply.ready.line())
  connection.idle_timeout = options.idle_timeout
  read_receipts(edit connection, described)
}

fn read_receipts(edit connection: listener.Connection, take described: Layout) {
  // All that the printer gives is read, even at the end.
  claim after Printer.print(_, _) returned printed { read_outputs(outputs: printed) called }
  claim after Printer.stop(_) returned printed { read_outputs(outputs: printed) called }

  // However the text ends, the open receipt is answered, unless the box can't be reached.
  claim listener.Connection.send failed _ or Splitter.stop called
  claim before Splitter.stop(_) { Printer.stop returned _ }
  claim after Splitter.stop(_) returned answer { send_receipt(finished: answer) called }

  var printer = Printer.new(described.code_page), splitter = Splitter.new(described)
  loop {
    connection.mark_idle()
    bytes = connection.read_some(chunk_size) catch reason {
      // However the text stops, the box hears about the receipt that was open, if it still can.
      read_outputs(edit connection, edit splitter, printer.stop())
      send_receipt(edit connection, splitter.stop())
      connection.flush()
      connection.mark_idle()
      fail reason
    }

    read_outputs(edit connection, edit splitter, printer.print(bytes))
  }
}

fn read_outputs(edit connection: listener.Connection, edit splitter: Splitter, outputs: [Output]) {
  // Each is read once and in order, and each receipt that they end is sent.
  claim before Splitter.read(_, output) { outputs.get(Splitter.read.calls.size) == output }
  claim if succeeds { Splitter.read.calls.size == outputs.size }
  claim after Splitter.read(_, _) returned answer { send_receipt(finished: answer) called }
  claim send_receipt.calls.size == Splitter.read.calls.size

  for output in outputs { send_receipt(edit connection, splitter.read(output)) }
}

fn send_receipt(edit connection: listener.Connection, finished: Receipt?) {
  claim listener.Connection.send.calls.size == if finished is none { 0 } else { 1 }

  if finished is some(receipt) { connection.send(Reply.receipt(receipt).line()) }
}

// The listener calls this whenever a connection ends, unless handle_connection returned normally.
pub fn send_goodbye(socket: net.Conn, reason: listener.EndReason) {
  message = match reason {
    :full => "the server is full"
    :idle => "the connection was quiet for too long"
    :draining => "the server is shutting down"
    :too_long => "the layout is over {max_layout_size} bytes"
    :stopped(_) | :closed | :aborted => return
  }

  _ = Net.write(socket, Reply.error(Refusal { message }).line())
}
