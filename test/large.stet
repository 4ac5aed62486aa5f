// Takes the built server through a large rehearsal over real sockets: 50 subsystems, 20 phases and
// 200 settings, with every subsystem watching. Each declaration names as much as a line can hold.
// Then it does the same on a plan with terms, where each subsystem needs all of those after it.
// Last, it asks for a board that's too large to make.
import exec
import io
import json
import net
import settings
import tasks
import server/listener

const subsystem_count = 50
const phase_count = 20
const setting_count = 200
const max_line_size = 8_192

unique type Client { socket: net.Conn, connection: listener.Connection }

fn token_of(name: Str) -> Text { "{name}-0123456789abcdef" }

fn Client.new(port: net.Port, name: Str) -> Client {
  socket = net.connect("127.0.0.1", port)
  connection = listener.wrap_outgoing(socket.id(), 60s)
  var client = Client { socket, connection }
  _ = client.ask("AUTH {token_of(name)}")
  client
}

fn Client.read(edit self) -> Text { @connection.read_line(1 << 20).utf8_lossy() }

// Returns the reply, which has to be an OK. News is skipped.
fn Client.ask(edit self, request: Str) -> Text {
  @connection.send("{request}\n")
  loop {
    reply = @read()
    if reply.starts_with("OK") { return reply }
    if not reply.starts_with("NEWS") { panic("{request.first_bytes(60)} got {reply}") }
  }
}

fn check_has(reply: Str, wanted: Str) {
  if not reply.contains(wanted) { panic("expected {wanted} in {reply}") }
}

data Entry is json.Json { who: Text, needs: List<Text> }

fn entries(phase: Int, subsystems: [Text]) -> List<Entry> {
  List.filled_by(subsystems.size, i => {
    later = subsystems[i + 1..].map(name => "phase{phase}/{name}")
    Entry { who: subsystems[i], needs: ["energy"] + later }
  })
}

fn plan_text(subsystems: [Text], has_terms: Bool) -> Text {
  required = json.encode(subsystems)
  phases = List.filled_by(phase_count, i => {
    terms = if has_terms { ",\"terms\":{json.encode(entries(i, subsystems))}" } else { "" }
    "\{\"name\":\"phase{i}\",\"required\":{required}{terms}}"
  })

  knobs = List.filled_by(setting_count, i => "\{\"name\":\"knob{i}\"}") + [`{"name":"energy"}`]
  "\{\"operators\":[\"director\"],\"settings\":[{knobs.join(",")}],\"phases\":[{phases.join(",")}]}"
}

// Only the first phase names knob0. The others rely on it through the `earlier` declarations.
fn ready_line(phase: Int, earlier: Int) -> Text {
  var line = "READY 1 phase{phase} 600000"
  for knob in min(phase, 1)..setting_count { line.add(" knob{knob}@1") }
  for serial in reverse 1..=earlier { line.add(" 1.{serial}") }
  line.pad_end(max_line_size)
}

fn timed(what: Str, work: fn() fails listener.EndReason) {
  began = Clock.monotonic()
  work()
  Console.print("{what}: {(Clock.monotonic() - began).ms()} ms")
}

fn rehearse(port: net.Port, subsystems: [Text]) {
  var director = Client(port, "director"), clients = List<Client>()
  for knob in 0..setting_count { _ = director.ask("SET knob{knob} {"v".repeat(256)}") }
  _ = director.ask("START")
  for name in subsystems { clients.push(Client(port, name)) }
  for edit client in clients { _ = client.ask("WATCH") }

  total = phase_count * subsystem_count
  timed("{total} declarations", () => {
    for phase in 0..phase_count {
      line = ready_line(phase, phase * subsystem_count)
      tasks.each(edit clients, (_, client) => { _ = client.ask(line) })
    }
  })

  check_has(director.ask("STATUS"), "holding=- ")
  timed("the board, and {total} renewals", () => {
    check_has(director.ask("BOARD"), "lines={total} ")
    board = List.filled_by(total, _ => director.read())
    tasks.each(edit clients, (i, client) => {
      for line in board.filter(line => line.words().get(1) == subsystems[i]) {
        id = line.words().get(4)?.strip_prefix("id=") else panic("no id in {line}")
        _ = client.ask("RENEW {id}")
      }
    })
  })

  timed("a change that withdraws them all", () => {
    check_has(director.ask("SET knob0 other"), ",1.{total} back={phase_count} ")
    for edit client in clients {
      while not client.read().ends_with("open=- withdrawals={total}") {}
    }
  })
}

// Declares with just the basis that NEEDS gives.
fn Client.declare_as_needed(edit self, phase: Int, name: Str) {
  heading = @ask("NEEDS phase{phase} {name}")
  count = heading.words().get(1)?.strip_prefix("lines=")?.to_int() else panic("got {heading}")
  var request = "READY 1 phase{phase} 600000"
  for _ in 0..count {
    line = @read()
    basis = line.words().get(1)?.strip_prefix("basis=") else panic("no basis in {line}")
    request.add(" {basis}")
  }

  _ = @ask(request)
}

fn rehearse_terms(port: net.Port, subsystems: [Text]) {
  var director = Client(port, "director"), clients = subsystems.map(name => Client(port, name))
  for request in ["SET energy 5J", "START"] { _ = director.ask(request) }
  for edit client in clients { _ = client.ask("WATCH") }

  total = phase_count * subsystem_count
  timed("a board on which nearly all are blocked", () => {
    check_has(director.ask("BOARD"), "lines={total} ")
    blocked = List.filled_by(total, _ => director.read()).count(line => line.contains(" blocked="))
    if blocked != total - phase_count { panic("{blocked} were blocked") }
  })

  for round, change in ["SET energy 7J", "UNSET energy"] {
    timed("{total} declarations on their needs", () => {
      for phase in 0..phase_count {
        for i, name in reverse subsystems { clients[i].declare_as_needed(phase, name) }
      }
    })

    ids = List.filled_by(total, i => "1.{round * total + i + 1}").join(",")
    timed(change, () => check_has(director.ask(change), " withdrawn={ids} back={phase_count} "))
  }
}

fn long_name(number: Int) -> Text { "n{number.zero_pad(63)}" }

// The board has 8,000 lines, nearly all with 50 blocked needs that have the longest names.
fn widest_plan_text(subsystems: [Text]) -> Text {
  needs = subsystems.map(name => "{long_name(0)}/{name}")
  terms = ",\"terms\":{json.encode(subsystems.map(who => Entry { who, needs }))}"
  required = json.encode(subsystems)
  phases = List.filled_by(160, i => {
    "\{\"name\":\"{long_name(i)}\",\"required\":{required}{if i > 0 { terms } else { "" }}}"
  })

  "\{\"operators\":[\"director\"],\"settings\":[],\"phases\":[{phases.join(",")}]}"
}

fn abort_behind_board(port: net.Port) {
  var director = Client(port, "director"), deputy = Client(port, "director")
  _ = director.ask("START")
  check_has(director.ask("BOARD\nABORT 1") catch :aborted { "reset" }, "reset")
  check_has(deputy.ask("STATUS"), "state=aborted")
}

fn run_server<E>(data: Str, plan: Str, subsystems: [Text], work: fn(net.Port) fails E) {
  program = Env.get("PROGRAM") else panic("PROGRAM isn't set")
  port = settings.port("PORT") else panic("PORT isn't set")
  io.save("plan.json", plan)
  tokens = (subsystems + ["director"]).map(name => "{name}:{token_of(name)}").join(",")

  command = exec.any_program(program, [
    "--listen",
    "127.0.0.1:{port}",
    "--plan",
    "plan.json",
    "--data",
    data,
  ])
  options = exec.Start {
    output: :pipe,
    error: :inherit,
    env: [exec.Variable { name: "TOKENS", value: tokens }],
  }

  began = Clock.monotonic()
  :started(server) = exec.start(command, options) else panic("the server didn't start")
  if Exec.stream(server, :output)?.next() is none { panic("the server didn't start") }
  if Clock.monotonic() - began > 5s { panic("the server took too long to start") }

  work(port)
  if exec.stop(server, :term, 10s) is not :exited(0) { panic("the server didn't stop cleanly") }
}

fn main() {
  names = List.filled_by(subsystem_count, i => "subsystem{i}")
  run_server("data", plan_text(names, has_terms: false), names, port => rehearse(port, names))
  run_server("terms", plan_text(names, has_terms: true), names, port => rehearse_terms(port, names))

  long_names = List.filled_by(subsystem_count, long_name)
  run_server("widest", widest_plan_text(long_names), long_names, abort_behind_board)
}
