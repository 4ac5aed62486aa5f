// TOKENS=name:token,… barrier --listen HOST:PORT --plan FILE [--data DIR]
//
// A barrier server that takes a facility's subsystems through the phases of an experiment.
// README.md describes its protocol.
import cli
import cores
import net
import settings
import system
import tasks
import server/config
import server/listener
import server/mailbox
import server/saved_state
import ./barrier { Barrier }
import ./closing
import ./commands
import ./live { Live, LiveBarrier }
import ./log
import ./places { Places }
import ./plan { Plan }
import ./plan_file { PlanFile }
import ./state { Saves, database }
import ./talk
import ./turns { Turns }
import ./values { Name }

// Only a command from a connection can change the barrier, apart from the passing of time.
claim never uses Barrier.start except [commands.run]
claim never uses Barrier.abort except [commands.run]
claim never uses Barrier.finish except [commands.run]
claim never uses Barrier.set except [commands.run]
claim never uses Barrier.declare except [commands.run]
claim never uses Barrier.renew except [commands.run]
claim never uses Barrier.retract except [commands.run]
claim never uses commands.run except [talk.handle_connection, turns.serve]
claim never uses turns.ask except [talk.handle_connection]
claim never uses Turns except [turns.ask, turns.serve]
claim never uses Live.put except [live.change_as_saved]
claim never uses state.save except [turns.serve]

data Options is cli.Cli {
  listen: net.Address,  // where clients connect
  plan: cli.File,       // the JSON file that lists the phases, settings and operators
  data: cli.File?,      // the folder for saved data (data by default)
}

fn read_plan(path: Path) -> Plan {
  file = settings.json_file<PlanFile>(path)
  file.to_plan() catch fault { fail config.exit_error(2, fault.text()) }
}

// Someone in the plan who has no token could never sign in, and would hold their phase forever.
fn check_tokens(tokens: config.Tokens, plan: Plan) {
  if tokens.names().first_where(name => Name.of(name) is none) is some(name) {
    fail config.exit_error(2, "TOKENS has an entry for {name}, which isn't a valid name")
  }

  if plan.callers().first_where(name => not tokens.has(name)) is some(name) {
    fail config.exit_error(2, "the plan names {name}, who has no token in TOKENS")
  }
}

// Returns false if it couldn't listen.
fn serve(address: net.Address, plan: Plan, tokens: config.Tokens) -> Bool {
  // A call on a file can block a whole core, so no task that serves clients makes one.
  claim never uses saved_state.Store
  claim never uses files

  listener.serve(
    address.host,
    address.port,
    talk.options,
    port => Console.line("listening on {address.line_with_port(port)}"),
    connection => talk.handle_connection(edit connection, plan, tokens),
    closing.send_goodbye,
    background: () => turns.serve(plan),
  )
}

// Each of these can be blocked by a disk, so it has a core of its own. Core 0 serves the clients.
fn serve_disks() {
  cores.each(3, core => {
    if core == 1 { state.serve_saves() }
    if core == 2 { log.write_lines() }
  })
}

fn run(address: net.Address, plan: Plan, tokens: config.Tokens) -> Bool {
  // The log may be a file on a failing disk, so nothing that serves or saves writes to it.
  claim never uses log.Output except [log.write_lines]

  with Log = log.Deferred {}, Saves = mailbox.new() {
    with Live = LiveBarrier(state.restore()), Places = places.Queue(), Turns = mailbox.new() {
      (_, has_listened) = tasks.all(serve_disks, () => {
        listened = serve(address, plan, tokens)
        tasks.cancel_siblings()
        listened
      })

      has_listened
    }
  }
}

// The exit code is 2 for a bad option or plan, 3 if the data is in use, 4 if it's damaged, and 1
// for any other failure.
fn main() -> u8 {
  system.private_file_modes()  // so that this machine's other users can't read what it saves
  options = cli.read<Options>("barrier")
  plan = read_plan(options.plan.path())
  tokens = config.tokens_from_env("TOKENS")
  check_tokens(tokens, plan)

  data: Path = options.data?.path() else "data"
  with saved_state.Store = database.open_in(data),
      log.Output = log.open(),
      log.Backlog = log.Lines() {
    has_listened = run(options.listen, plan, tokens) catch failure {
      log.flush()
      log.Output.write("stopping: {failure}")  // Standard error may have been closed.
      fail failure
    }

    log.flush()
    if has_listened { 0 } else { 1 }
  }
}
