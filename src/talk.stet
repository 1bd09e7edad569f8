// Handles one box's connection, which begins with a line that describes the layout. Each reply is
// a line of JSON.
import json { Json }
import net
import tasks
import server/listener
import ./layout { Layout }

const max_layout_size = 16 << 10

// A shop can be quiet all night, so a box keeps its place unless the server needs it for another.
pub const options: listener.Options = listener.Options {
  idle_timeout: 24h,
  evict_when_full: :any_idle,
  shutdown_timeout: 4s,
  files_per_connection: 0,
  memory_per_connection: 1 << 20,
  limits: tasks.Limits { cpu: :per_slice(10s), memory: 16 << 20 },
}

const layout_timeout = 30s

data Refusal { message: Text }
type Reply = ready | error(Refusal)
Reply is Json { tag = :member("type") }

fn Reply.line(self) -> Text { "{json.encode(self)}\n" }

pub fn handle_connection(edit connection: listener.Connection) {
  connection.idle_timeout = layout_timeout
  connection.mark_idle()
  _ = Layout.read(connection.read_line(max_layout_size)) catch json.Error(e) {
    return connection.send(Reply.error(Refusal { message: e.public_message() }).line())
  }

  connection.send(Reply.ready.line())
}

// The listener calls this whenever a connection ends, unless handle_connection returned normally.
pub fn send_goodbye(socket: net.Conn, reason: listener.EndReason) {
  message = match reason {
    :full => "the server is full"
    :idle => "the connection was quiet for too long"
    :draining => "the server is shutting down"
    :too_long => "the layout is over {max_layout_size} bytes"
    :stopped(_) | :closed | :aborted => return
  }

  _ = Net.write(socket, Reply.error(Refusal { message }).line())
}
