// These tests run the real main on a simulated network and clock.
import server/scenarios { wait, write_bytes }
import ./cafe

fn with_server(scenario: fn()) {
  scenarios.run(main, settings: ["--listen", "127.0.0.1:8090"], scenario)
}

// Sends text on the named connection, which stays open, and returns what arrives within a second.
fn send(connection: Str, text: Str) -> Text {
  write_bytes(connection, text, 1s).bytes().utf8_lossy()
}

const ready = `{"type":"ready"}` + "\n"

fn error_line(message: Str) -> Text { `{"type":"error","message":"` + message + "\"}\n" }

test "a layout is accepted" with scenarios {
  with_server(() => { expect send("box", "{cafe.layout_json()}\n") == ready })
}

test "a bad layout is refused, and the connection is closed" with scenarios {
  with_server(() => {
    reply = write_bytes("box", `{"end":["b"]}` + "\n", 1s)
    expect reply.bytes() == error_line(`\"begin\": is needed`)
    expect reply.is_closed()
    expect send("large", " ".repeat(20_000)) == error_line("the layout is over 16384 bytes")
  })
}

test "a box that sends no layout loses its place" with scenarios {
  with_server(() => {
    expect send("box", "") == ""
    wait(30s)
    expect send("box", "") == error_line("the connection was quiet for too long")
  })
}
