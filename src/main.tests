// These tests run the real main on a simulated network and clock.
import tasks
import server/scenarios { checkpoint, close, send_sigterm, wait, write_bytes }
import ./cafe

fn with_server(scenario: fn()) {
  scenarios.run(main, settings: ["--listen", "127.0.0.1:8090"], scenario)
}

// Sends text on the named connection, which stays open, and returns what arrives within a second.
fn send(connection: Str, text: Str) -> Text {
  write_bytes(connection, text, 1s).bytes().utf8_lossy()
}

const ready = `{"type":"ready"}` + "\n"

fn error_line(message: Str) -> Text { `{"type":"error","message":"` + message + "\"}\n" }

test "a layout is accepted" with scenarios {
  with_server(() => { expect send("box", "{cafe.layout_json()}\n") == ready })
}

test "a bad layout is refused, and the connection is closed" with scenarios {
  with_server(() => {
    reply = write_bytes("box", `{"end":["b"]}` + "\n", 1s)
    expect reply.bytes() == error_line(`\"begin\": is needed`)
    expect reply.is_closed()
    expect send("large", " ".repeat(20_000)) == error_line("the layout is over 16384 bytes")
  })
}

test "a box that sends no layout loses its place" with scenarios {
  with_server(() => {
    expect send("box", "") == ""
    wait(30s)
    expect send("box", "") == error_line("the connection was quiet for too long")
  })
}

fn connect(connection: Str, changes: Str = "") {
  expect send(connection, "{cafe.layout_json(changes)}\n") == ready
}

test "a sale comes back as soon as its last line has arrived" with scenarios {
  with_server(() => {
    connect("box")
    expect send("box", "CORNER CAFE\r\nReceipt 7 09:30\r\nTea 2.") == ""
    wait(12h)
    expect send("box", "00\r\nTOTAL 2.00\r\nThank you\r\n")
      == `{"type":"receipt","status":"good","number":"7","time":"09:30","items":[`
        + `{"name":"Tea","quantity":1.000,"cents":200,"voided":false,"extras":[],"discounts":[]}`
        + `],"discounts":[],"taxes":[],"total_cents":200,"computed_cents":200,"problems":[]}`
        + "\n"
  })
}

test "an item shows its unit price with its sign, if it has one" with scenarios {
  with_server(() => {
    connect("box", `"item": ["{name} {quantity} @ {unit_price} {amount}", "{name} {amount}"]`)
    reply = send("box", "CORNER CAFE\nCup 2 @ -0.25 -0.50\nTea 2.00\nTOTAL 1.50\nThank you\n")
    expect reply.contains(`{"name":"Cup","quantity":2.000,"unit_cents":-25,"cents":-50,`)
    expect reply.contains(`{"name":"Tea","quantity":1.000,"cents":200,`)
  })
}

test "a voided part is written as any other voided item is" with scenarios {
  with_server(() => {
    connect("box")
    expect send("box", "CORNER CAFE\n3 x Tea 6.00\nVOID Tea -2.00\nTOTAL 4.00\nThank you\n")
      .contains(
        `{"name":"Tea","quantity":1.000,"cents":200,"voided":true,"extras":[],"discounts":[]}]`
      )
  })
}

test "a reply has the sum of its tips, if it has a tip line" with scenarios {
  with_server(() => {
    connect("box", cafe.tip)
    for (line, member) in [
      ("Tip 0.50", `"tip_cents":50,`),
      ("Tip 0.00", `"tip_cents":0,`),
      ("", ""),
    ] {
      expect send("box", "CORNER CAFE\nTea 2.00\nTOTAL 2.00\n{line}\nThank you\n")
        .ends_with(`"total_cents":200,"computed_cents":200,` + member + `"problems":[]}` + "\n")
    }
  })
}

test "boxes that print at once each get their own sale" with scenarios {
  with_server(() => {
    for i in 0..3 { connect("box-{i}", "\"begin\":[\"SHOP {i}\"]") }
    replies = simulate(only: [], () => tasks.map_index(3, i => {
      send("box-{i}", "SHOP {i}\nTea {i}.00\n") + send("box-{i}", "TOTAL {i}.00\nThank you\n")
    }))

    for i, reply in replies {
      expect reply.lines().size == 1 and reply.contains(`"status":"good"`)
      expect reply.contains("\"total_cents\":{i * 100},")
    }
  })
}

test "a shutdown answers the open receipt, and doesn't wait for the rest of it" with scenarios {
  with_server(() => {
    connect("box")
    expect send("box", "CORNER CAFE\nTea 2.00\nTOTAL 2.00\n") == ""
    since = checkpoint()
    send_sigterm()
    expect since.exit_codes() == [0]
    expect checkpoint().at - since.at < 1000
    reply = send("box", "")
    expect reply.contains(`"problems":[{"kind":"cut_short"}]`)
    expect reply.ends_with(error_line("the server is shutting down"))
  })
}

test "a box that goes quiet for a day is told about its open receipt" with scenarios {
  with_server(() => {
    connect("box")
    expect send("box", "CORNER CAFE\nTea 2.00\nTOTAL 2.00\n") == ""
    wait(25h)
    reply = send("box", "")
    expect reply.contains(`"problems":[{"kind":"cut_short"}]`)
    expect reply.ends_with(error_line("the connection was quiet for too long"))
  })
}

// The server's own options, but with only three places.
fn small_server() -> u8 {
  options = listener.Options { ..talk.options, max_connections: 3 }
  has_listened = listener.serve(
    "127.0.0.1",
    8090,
    options,
    _ => {},
    connection => talk.handle_connection(edit connection),
    talk.send_goodbye,
  )
  if has_listened { 0 } else { 1 }
}

test "a full server gives a quiet box its open receipt, and its place to a new box" with scenarios {
  scenarios.run(small_server, () => {
    boxes = ["a", "b", "c"]
    for box in boxes {
      connect(box)
      expect write_bytes(box, "CORNER CAFE\nReceipt 7 12:01\nTea 2.00\n", 10ms).bytes().is_empty()
    }

    expect send("early", "{cafe.layout_json()}\n") == error_line("the server is full")
    wait(8s)
    connect("late")
    [reply] = boxes.map(box => send(box, "")).filter(reply => not reply.is_empty())
      else panic("expected one box to lose its place")
    expect reply.lines().size == 2 and reply.contains(`"status":"review","number":"7"`)
    expect reply.contains(`"problems":[{"kind":"cut_short"},{"kind":"no_total"}]`)
    expect reply.ends_with(error_line("the connection was quiet for too long"))
  })
}

test "a last line with no line ending is read, however the text stops" with scenarios {
  with_server(() => {
    connect("box")
    expect send("box", "CORNER CAFE\nTea 2.00\nTOTAL 2.00\nThank you") == ""
    if each(true, false) { send_sigterm() } else { wait(25h) }
    replies = send("box", "")
    expect replies.lines().size == 2 and replies.contains(`"status":"good"`)
  })
}

test "a printer's commands and code page are understood" with scenarios {
  with_server(() => {
    connect("box", "\"code_page\":\"Çüé{"?".repeat(125)}\"")
    text = concat([[0x1b, '!', '0'], "CORNER CAFE\nCaf", [0x82], "\t2.00\nTOTAL 2.00\nThank you\n"])
    reply = write_bytes("box", text, 1s).bytes()
    expect reply.contains(`"status":"good"`) and reply.contains(`"name":"Café"`)
  })
}

// This has every kind of entry.
const full_sale = "CORNER CAFE\nReceipt 41  6 Jan 09:30\n2 x Large oat  8.40\n  latte\n"
  + "+ Shot 0.60\n+ Syrup 0.40\nVOID Syrup -0.40\nBun 1.50\nVOID Bun -1.50\n"
  + "Coupon Large oat latte -1.00\nLoyalty -0.50\nTax 8% 0.60\nTOTAL 8.10\nThank you\n"

const full_reply = `{"type":"receipt","status":"good","number":"41","time":"6 Jan 09:30","items":[`
  + `{"name":"Large oat latte","quantity":2.000,"cents":840,"voided":false,"extras":[`
  + `{"name":"Shot","cents":60,"voided":false},{"name":"Syrup","cents":40,"voided":true}],`
  + `"discounts":[{"name":"Coupon Large oat latte","cents":-100,"voided":false}]},`
  + `{"name":"Bun","quantity":1.000,"cents":150,"voided":true,"extras":[],"discounts":[]}],`
  + `"discounts":[{"name":"Loyalty","cents":-50,"voided":false}],`
  + `"taxes":[{"name":"Tax 8%","cents":60}],"total_cents":810,"computed_cents":810,"problems":[]}`
  + "\n"

const wraps = `"wrap_after": ["  {name}"]`

test "a reply has every part of a sale, and a marked copy differs only in its status"
    with scenarios {
  with_server(() => {
    connect("box", wraps)
    for (mark, status) in [
      ("", "good"),
      ("REPRINT", "reprint"),
      ("Training mode", "practice"),
      ("Z report", "other"),
    ] {
      expect send("box", "{mark}\n{full_sale}") == full_reply.replace("good", status)
    }
  })
}

test "a return's reply has its minus, even for less than one" with scenarios {
  with_server(() => {
    connect("box")
    expect send("box", "CORNER CAFE\n-0.5 x Ham -1.50\nTOTAL -1.50\nThank you\n")
      .contains(`{"name":"Ham","quantity":-0.500,"cents":-150,`)
  })
}

test "a reply for review has its problems and its lines" with scenarios {
  with_server(() => {
    connect("box")
    expect send("box", "CORNER CAFE\nVOID \"Tea\" -2.00\nTOTAL 2.00\nThank you\n")
      == `{"type":"receipt","status":"review","items":[],"discounts":[],"taxes":[],`
        + `"total_cents":200,"computed_cents":0,"problems":[`
        + `{"kind":"unmatched_void","line":"VOID \"Tea\" -2.00"},{"kind":"total_mismatch"}],`
        + `"lines":["CORNER CAFE","VOID \"Tea\" -2.00","TOTAL 2.00","Thank you"]}`
        + "\n"
  })
}

test "the replies are the same however the network splits up what a box sends" with scenarios {
  // A picture that holds a line feed and a form feed, and a cut with two parameters.
  picture: [u8] = [0x1d, 'v', '0', 0, 3, 0, 1, 0, 'A', 0x0a, 0x0c]
  sale = concat([
    picture,
    full_sale.replace("Bun", "Éclair").replace("\n", "\r\n"),
    [0x1d, 'V', 66, 'A'],
  ])
  stream = concat([cafe.layout_json(wraps), "\n", sale, sale, sale, sale])
  size = each(1, 7, 1_025, stream.size)
  with_server(() => {
    replies = stream.chunks(size).map(chunk => write_bytes("box", chunk, 10ms).bytes()).join([])
    expect replies == ready + full_reply.replace("Bun", "Éclair").repeat(4)
  })
}

test "a box's open receipt and marks don't reach another box, or its own next connection"
    with scenarios {
  with_server(() => {
    connect("first")
    connect("second", wraps)
    expect send("first", "REPRINT\nCORNER CAFE\nTea 2.00\nSoup \u{1b}") == ""
    expect send("second", full_sale) == full_reply
    close("first")
    connect("first", wraps)
    expect send("first", full_sale) == full_reply
  })
}
