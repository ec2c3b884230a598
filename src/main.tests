// These tests run the real main on a simulated network, disk and clock.
import server/scenarios { set_disk_fault, wait, write_bytes }

with scenarios

fn with_server(scenario: fn()) {
  scenarios.run(main, settings: ["--listen", "127.0.0.1:8090", "--data", "data"], scenario)
}

// Sends a request on the named connection, which stays open. Returns the reply, which is empty if
// there wasn't one.
fn send(connection: Str, request: Str) -> Text {
  write_bytes(connection, "{request}\n", 10s).bytes().utf8_lossy().trim_suffix("\n")
}

fn register(limits: Str) -> Text {
  send("signup", "NEW {limits}").strip_prefix("OK ") else panic("the reader was refused")
}

test "each reader gets a token of its own" {
  with_server(() => {
    first = register("ignore-case")
    expect first.size == 32
    expect register("ignore-case") != first
    expect send("a", "NEW max-name=3") == "ERR bad"
  })
}

test "a reader that can't be saved gets no token" {
  with_server(() => {
    set_disk_fault(:full)
    expect send("a", "NEW") == "ERR down"
  })
}

test "one address can add a hundred readers an hour" {
  with_server(() => {
    for _ in 0..100 { _ = register("") }
    expect send("a", "NEW") == "ERR busy"
    wait(2h, jumps: 2)
    expect send("b", "NEW").starts_with("OK ")
  })
}

test "a line that isn't a command closes the connection, and the lines after it aren't run" {
  with_server(() => {
    reply = write_bytes("stranger", "{each("HELLO", "NEW ".repeat(3000))}\nNEW\n", 1s)
    expect reply.bytes() == "ERR unknown\n"
    expect reply.is_closed()
  })
}
