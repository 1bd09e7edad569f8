// Tries the built server with real sockets, many boxes and the largest receipts. It's run with the
// program's path in PROGRAM and a free port in PORT.
import exec
import net
import settings
import tasks

const layout = `{"begin":["CAFE"],"end":["Bye"],"item":["{name} {amount}"],`
  + `"quantity_after":["{quantity} @ {unit_price}"],"tip":["Tip{*} {amount}"],`
  + `"void":["VOID {name} {amount}"],"total":["TOTAL {amount}"]}`
  + "\n"

fn read_to_end(box: net.Conn) -> Text {
  var bytes = List<u8>()
  while box.next() is some(more) { bytes.append(more) }
  bytes.utf8_lossy()
}

// Sends a layout and the text, closes the sending side, and returns the replies after "ready".
fn replies_to(port: net.Port, text: Str) -> List<Text> {
  box = net.connect("127.0.0.1", port)
  (_, received) = tasks.all(
    () => {
      box.add(layout + text)
      Net.shutdown(box)
    },
    () => read_to_end(box),
  )

  lines = received.lines()
  if lines.first() != `{"type":"ready"}` { panic("the layout wasn't accepted") }
  lines[1..].map(line => "{line}")
}

fn is_good(reply: Str, cents: Int) -> Bool {
  reply.contains(`"status":"good"`) and reply.contains("\"total_cents\":{cents},")
}

fn try_many_boxes(port: net.Port) {
  _ = tasks.map_index(100, i => {
    replies = replies_to(port, "CAFE\nTea {i}.00\nTOTAL {i}.00\nBye\n".repeat(500))
    if replies.size != 500 or not replies.all(reply => is_good(reply, i * 100)) {
      panic("box {i} didn't get its own sales")
    }
  })
}

// Only a real socket can close its sending side and go on reading.
fn try_unended_lines(port: net.Port) {
  replies = replies_to(port, "CAFE\nTea 2.00\nTOTAL 2.00\nBye")
  if replies.size != 1 or not is_good(replies[0], 200) { panic("the last line wasn't read") }

  half = replies_to(port, "CAFE\nTea 2.00\nTOTAL 2.00")
  if half.size != 1 or not half[0].contains(`"problems":[{"kind":"cut_short"}]`) {
    panic("the open receipt wasn't answered")
  }
}

// It has 2,000 lines and nearly 128 KiB, and each void is for the earliest item that's left.
fn try_largest_receipt(port: net.Port) {
  var text = "CAFE\nTea 2.00\n"
  for prefix in ["", "VOID "] {
    for i in 0..998 {
      text.add("{prefix}{"\"".repeat(45)}{i.zero_pad(3)} 999999999.99\n")
    }
  }

  replies = replies_to(port, text + "TOTAL 2.00\nBye\n")
  if replies.size != 1 or not is_good(replies[0], 200) { panic("the largest receipt wasn't good") }
}

// The same size, but each void takes one unit off the first line, past all the other lines and
// parts.
fn try_most_parts(port: net.Port) {
  name = "\"".repeat(48)
  text = "CAFE\n{name} 999999990.00\n1000 @ 999999.99\n"
    + "{name} 0.01\n".repeat(997)
    + "VOID {name} -999999.99\n".repeat(998)
  replies = replies_to(port, text + "TOTAL 2000009.95\nBye\n")
  left = `"quantity":2.000,"unit_cents":99999999,"cents":199999998,"voided":false`
  if replies.size != 1 or not is_good(replies[0], 200_000_995) or not replies[0].contains(left) {
    panic("the receipt with the most parts wasn't counted")
  }
}

// It has 2,000 lines, and all but four are the largest tip.
fn try_most_tips(port: net.Port) {
  tips = "Tip 999999999.99\n".repeat(998)
  replies = replies_to(port, "CAFE\nTea 2.00\n{tips}TOTAL 2.00\n{tips}Bye\n")
  sum = "\"tip_cents\":{1_996 * 99_999_999_999},"
  if replies.size != 1 or not is_good(replies[0], 200) or not replies[0].contains(sum) {
    panic("the receipt with the most tips wasn't counted")
  }
}

// It has nearly 128 KiB of lone dashes. Only in the last tip is there no word between them and the
// amount.
fn try_most_dashes(port: net.Port) {
  dashes = "Tip" + " -".repeat(250)
  tips = "{dashes} a 0.01\n".repeat(254) + "{dashes} 0.01\n"
  replies = replies_to(port, "CAFE\nTea 2.00\nTOTAL 2.00\n{tips}Bye\n")
  ending = `"tip_cents":255,"problems":[{"kind":"unread_line","line":"` + dashes + ` 0.01"}]`
  if replies.size != 1 or not replies[0].contains(ending) {
    panic("the receipt with the most dashes wasn't read")
  }
}

// Each command has 256 KiB of bytes that would cut the paper, in 64 parts.
fn try_largest_definitions(port: net.Port) {
  cuts = "\u{c}".repeat(4 << 10)
  characters = "\u{1b}&@ _" + "@{cuts}".repeat(64)
  logos = "\u{1c}q@" + "\u{2}\u{0}\u{0}\u{1}{cuts}".repeat(64)
  replies = replies_to(port, "CAFE\n{characters}Tea 2.00\n{logos}TOTAL 2.00\nBye\n")
  if replies.size != 1 or not is_good(replies[0], 200) {
    panic("the largest characters and logos weren't skipped")
  }
}

// This is more than a connection's memory, so it can't all have been kept.
fn try_endless_receipt(port: net.Port) {
  replies = replies_to(port, "CAFE\n" + "x".repeat(20 << 20))
  if replies.size != 1 or not replies[0].contains(`{"kind":"cut_short"},{"kind":"too_long"}`) {
    panic("the endless receipt wasn't reported")
  }
}

// Sends a layout and half a receipt, and returns whether the box got a place.
fn is_let_in(box: net.Conn) -> Bool {
  box.add(layout + "CAFE\nTea 2.00\n")
  reply = box.next() else panic("a box wasn't answered")
  if reply.contains("the server is full") { return false }
  if reply != `{"type":"ready"}` + "\n" { panic("the layout wasn't accepted") }
  true
}

// The server may open 100 files, so it's full before that many boxes are in.
fn try_full_server(port: net.Port) {
  var boxes = List<net.Conn>()
  loop {
    box = net.connect("127.0.0.1", port)
    if not is_let_in(box) { break }
    boxes.push(box)
    if boxes.size == 100 { panic("the server never became full") }
  }

  _ = tasks.sleep(8s)
  newcomer = net.connect("127.0.0.1", port)
  if not is_let_in(newcomer) { panic("no quiet box gave up its place") }

  // Each box gets its open receipt once it stops sending, but only the evicted one gets an error.
  var evicted = 0
  for box in boxes {
    Net.shutdown(box)
    lines = read_to_end(box).lines().map(line => "{line}")
    receipt = lines.first() else panic("a box's open receipt was lost")
    if not receipt.contains(`"status":"review"`) or not receipt.contains(`{"kind":"cut_short"}`) {
      panic("a box's open receipt wasn't cut short")
    }

    if lines.get(1)?.starts_with(`{"type":"error"`) == true { evicted += 1 }
  }

  if evicted != 1 { panic("{evicted} boxes lost their places to one") }
}

fn start(port: net.Port, take limits: List<exec.ResourceLimit> = []) -> exec.Child {
  program = Env.get("PROGRAM") else panic("PROGRAM isn't set")
  command = exec.any_program(program, ["--listen", "127.0.0.1:{port}"])
  :started(server) = exec.start(command, exec.Start { output: :pipe, error: :inherit, limits })
    else panic("the server didn't start")
  if Exec.stream(server, :output)?.next() is none { panic("the server didn't start") }
  server
}

fn stop(server: exec.Child) {
  if exec.stop(server, :term, 10s) is not :exited(0) { panic("the server didn't stop cleanly") }
}

fn main() {
  port = settings.port("PORT") else panic("PORT isn't set")
  server = start(port)
  try_many_boxes(port)
  try_unended_lines(port)
  try_largest_receipt(port)
  try_most_parts(port)
  try_most_tips(port)
  try_most_dashes(port)
  try_largest_definitions(port)
  try_endless_receipt(port)
  stop(server)

  small = start(port + 1, [exec.ResourceLimit { resource: :files, soft: 100, hard: 100 }])
  try_full_server(port + 1)
  stop(small)
}
