// Signing in, and lines that the server won't take.
import server/scenarios { write_bytes }
import ../helpers
import ./common/callers { send, token_of }
import ./common/client { Client }
import ./common/setup { with_every_phase_open, with_server }
import ./common/statuses { all_open }

with scenarios

// ## Signing in

test "nothing is run for a client that hasn't given a valid token" {
  with_server(() => {
    (first_line, answer) = each(
      ("GET energy", "ERR sign_in_first\n"),
      ("AUTH director", "ERR bad_token\n"),
      ("AUTH ", "ERR bad_token\n"),
    )
    reply = write_bytes("stranger", "{first_line}\nSET energy 5J\n", 1s)
    expect reply.bytes() == answer and reply.is_closed()
    expect send("visitor", "GET energy") == "ERR unset energy"
  })
}

test "a token that isn't UTF-8 is a bad token" {
  with_server(() => {
    stray_byte: List<u8> = [0xff]
    line = concat(["AUTH {token_of("director")}", stray_byte, "\n"])
    reply = write_bytes("stranger", line, 1s)
    expect reply.bytes() == "ERR bad_token\n" and reply.is_closed()
  })
}

test "a first line that's too long closes the connection" {
  with_server(() => {
    reply = write_bytes("stranger", "AUTH {"5".repeat(9_000)}\n", 1s)
    expect reply.bytes() == "ERR too_long\n" and reply.is_closed()
  })
}

// ## Bad lines

test "a line that isn't a command closes the connection, and the lines after it aren't run" {
  with_server(() => {
    expect send("director", "SET energy") == "ERR bad_arguments"
    reply = write_bytes("director", "HELLO\nSET energy 5J\n", 1s)
    expect reply.bytes() == "ERR unknown_command\n" and reply.is_closed()
    expect send("cooling", "GET energy") == "ERR unset energy"
  })
}

test "a blank line closes the connection, and an abort behind it isn't carried out" {
  with_every_phase_open(helpers.example_plan_json, () => {
    director = Client("director")
    director.write("STATUS\n\nABORT 1\n")
    expect director.read() == ["OK {all_open}", "ERR unknown_command", "closed"]
    expect send("deputy", "STATUS") == "OK {all_open}"
  })
}

test "a value in another encoding is refused as a bad argument, and the connection stays open" {
  with_server(() => {
    latin1_degree: List<u8> = [0xb0]
    reply = write_bytes("cooling", concat(["SET coolant 18", latin1_degree, "C\n"]), 1s)
    expect reply.bytes() == "ERR bad_arguments\n"
    expect send("cooling", "GET coolant") == "ERR unset coolant"
  })
}

test "a line that's too long closes the connection" {
  with_server(() => {
    _ = send("director", each("STATUS", "WATCH"))
    reply = write_bytes("director", "SET energy {"5".repeat(9_000)}\n", 1s)
    expect reply.bytes() == "ERR too_long\n" and reply.is_closed()
  })
}

test "a line that has begun has 30 seconds to end" {
  with_server(() => {
    for _ in 0..3 {
      _ = write_bytes("director", "STA", 29s)
      expect send("director", "TUS") == "OK run=0 state=idle"
    }

    expect not write_bytes("director", "STA", 20s).is_closed()
    expect write_bytes("director", "RT", 11s).is_closed()
    expect send("visitor", "STATUS") == "OK run=0 state=idle"
  })
}
