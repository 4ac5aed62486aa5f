// These tests run the real main on a simulated network, disk and clock.
import tasks
import server/scenarios { checkpoint, power_loss, send_sigterm, start, write_bytes }

with scenarios

fn with_server(scenario: fn()) {
  scenarios.run(main, settings: ["--listen", "127.0.0.1:8090"], scenario)
}

// Sends a request on the named connection, which stays open. Returns the reply, which is empty if
// there wasn't one.
fn send(connection: Str, request: Str) -> Text {
  write_bytes(connection, "{request}\n", 10s).bytes().utf8_lossy().trim_end()
}

// ## Settings

test "each new value of a setting gets a new revision, even one that it had before" {
  with_server(() => {
    expect send("cooling", "GET energy") == "ERR unset energy"
    expect send("director", "SET energy 5J") == "OK revision=1"
    expect send("director", "SET energy 5J") == "OK revision=1"
    expect send("director", "SET energy 7J") == "OK revision=2"
    expect send("director", "SET energy 5J") == "OK revision=3"
    expect send("cooling", "GET energy") == "OK revision=3 value=5J"
  })
}

test "a confirmed setting survives a power failure" {
  with_server(() => {
    expect send("director", "SET energy 5J") == "OK revision=1"
    power_loss()
    start([])
    expect send("cooling", "GET energy") == "OK revision=1 value=5J"
  })
}

test "clients that set a value at once each get a different revision" {
  with_server(() => {
    replies = simulate(only: [], () => tasks.map_index(3, i => send("c{i}", "SET energy {i}J")))
    expect replies.sorted() == ["OK revision=1", "OK revision=2", "OK revision=3"]
  })
}

// ## Connections

test "a line that isn't a command closes the connection, and the lines after it aren't run" {
  with_server(() => {
    expect send("director", "SET energy") == "ERR bad_arguments"
    reply = write_bytes("director", "HELLO\nSET energy 5J\n", 1s)
    expect reply.bytes() == "ERR unknown_command\n" and reply.is_closed()
    expect send("cooling", "GET energy") == "ERR unset energy"
  })
}

test "a line that's too long closes the connection" {
  with_server(() => {
    reply = write_bytes("director", "SET energy {"5".repeat(9_000)}\n", 1s)
    expect reply.bytes() == "ERR too_long\n" and reply.is_closed()
  })
}

test "a shutdown doesn't wait for an idle client" {
  with_server(() => {
    expect send("director", "SET energy 5J") == "OK revision=1"
    since = checkpoint()
    send_sigterm()
    expect since.exit_codes() == [0]
    expect checkpoint().at - since.at < 1_000
  })
}
