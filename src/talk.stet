// Handles one connection: it reads each line, carries it out, and sends the reply.
import error
import net
import tasks
import server/auth_throttle
import server/config
import server/listener
import ./barrier { Barrier }
import ./commands
import ./inbox { Arrival }
import ./link { Link }
import ./live
import ./outbox { Outbox }
import ./places { Place }
import ./plan { Plan }
import ./protocol { Command, Query, max_line_size }
import ./refusal { Refusal }
import ./state
import ./values { Name }
import ./turns
import ./watching { Watcher }

pub const options: listener.Options = listener.Options {
  request_read_timeout: protocol.max_line_time,
  shutdown_timeout: 4s,
}

// A connection has no limit on memory but this and those of its inbox and outbox, since one that
// stopped its task would lose the aborts that it had waiting.
const board_limits = tasks.Limits { cpu: :per_slice(10s), memory: 64 << 20 }

pub fn handle_connection(edit connection: listener.Connection, plan: Plan, tokens: config.Tokens) {
  // Every command is run in the name that this connection's token belongs to.
  claim before commands.run(_, _, name, _) {
    any auth_throttle.verify_token_text(_, _, _) returned outcome { outcome == :valid(name) }
  }

  claim before turns.ask(name, _) {
    any auth_throttle.verify_token_text(_, _, _) returned outcome { outcome == :valid(name) }
  }

  // However the connection ends, its waiting stops are looked for.
  claim after answer_requests failed _ { carry_out_waiting_stops called }

  // A connection leaves saving to the task that takes turns.
  claim never uses state.Saves
  claim never uses turns.ask except [take_turn]

  caller = sign_in(edit connection, tokens) else return

  // A subsystem may be quiet for a long time. TCP keepalive drops a dead one.
  connection.idle_timeout = forever
  var link = Link(edit connection, Outbox(plan))
  answer_requests(edit connection, edit link, plan, caller) catch failure {
    match failure {
      Refusal(reason) => link.say_goodbye("ERR {reason.words()}\n")
      error.Error(cause) => {
        Log.line("can't save a change: {cause}")
        link.say_goodbye("ERR down\n")
      }
      listener.EndReason(:too_long) => link.say_goodbye("ERR too_long\n")
      listener.EndReason(:full) => link.say_goodbye("ERR full\n")
      listener.EndReason(reason) => {
        carry_out_waiting_stops(edit link, plan, caller)
        fail reason
      }
    }
  }

  carry_out_waiting_stops(edit link, plan, caller)
  if link.outbox.is_broken { fail listener.EndReason.aborted }
}

fn answer_requests(
  edit connection: listener.Connection,
  edit link: Link,
  plan: Plan,
  caller: Name,
) {
  // Only a request can make its connection wait for the disk, and never the news.
  claim never uses turns.ask except [respond]

  // Nothing here waits for the client to read.
  claim never uses Net.write except [Net.write_some, listener.Connection.wait_for_input_or]

  link.outbox.add("OK name={caller}\n")
  var watcher: Watcher? = none
  loop {
    if link.next_request() is some(arrival) {
      answer_request(edit link, plan, caller, arrival, edit watcher)
    }

    news_due_in = if edit watcher is some(active) {
      active.queue_news(edit link.outbox, plan)
    } else {
      forever
    }

    link.wait_for_work(
      edit connection,
      news_due_in,
      () => watcher is some(active) and active.has_news(),
    )
  }
}

fn answer_request(
  edit link: Link,
  plan: Plan,
  caller: Name,
  arrival: Arrival,
  edit watcher: Watcher?,
) {
  // A reply goes in the outbox just as it was made, with no further wait for the disk.
  claim never uses turns.ask except [respond]
  claim after respond(_, _, _, _, _) returned reply { Outbox.add(_, "{reply}\n") called }

  reply = respond(edit link, plan, caller, arrival, edit watcher) catch Refusal(reason) {
    if reason is :unknown_command { fail reason }
    "ERR {reason.words()}"
  }

  link.outbox.add("{reply}\n")
}

// A connection's end mustn't cost a WITHDRAW or ABORT that was waiting on it. So those are carried
// out, with no reply. Other requests may have counted on one that failed or was dropped.
fn carry_out_waiting_stops(edit link: Link, plan: Plan, caller: Name) {
  claim before commands.run(_, _, _, command) { command is :withdraw(_) | :abort(_) }
  claim after Link.next_unanswered(_) returned some(arrival) {
    any carry_out_if_stop(_, _, _, given) returned _ { given.line == arrival.line }
  }

  while link.next_unanswered() is some(arrival) {
    carry_out_if_stop(edit link, plan, caller, arrival)
  }
}

fn carry_out_if_stop(edit link: Link, plan: Plan, caller: Name, arrival: Arrival) {
  claim if protocol.parse(arrival.line) returns :command(:withdraw(_) | :abort(_)) {
    commands.run called
  }

  request = protocol.parse(arrival.line) catch _ { return }
  if request is :command(command) and command.is_stop() {
    var watcher: Watcher? = none
    _ = respond(edit link, plan, caller, arrival, edit watcher) catch _ {}  // It gets no reply.
  }
}

// Reads the first line, and returns the caller's name. Otherwise it tells them why they're refused.
fn sign_in(edit connection: listener.Connection, tokens: config.Tokens) -> Name? {
  connection.mark_idle()
  line = connection.read_line(max_line_size)
  token = protocol.parse_sign_in(line) else {
    connection.send("ERR sign_in_first\n")
    return none
  }

  outcome = match token.utf8() {
    some(text) => auth_throttle.verify_token_text(connection.socket, text, tokens)
    none => :invalid
  }

  match outcome {
    :valid(name) => return Name.of(name) else panic("main checked the names in TOKENS")
    :invalid => connection.send("ERR bad_token\n")
    :try_later => connection.send("ERR try_later\n")
  }

  none
}

// Since the last wait for a turn, this barrier has been read and its leases have been checked.
spec fn is_fresh(barrier: Frozen<Barrier>) -> Bool {
  live.was_read_and_checked(barrier)
    and after turns.ask returned _ { live.was_read_and_checked(barrier) }
}

fn respond(
  edit link: Link,
  plan: Plan,
  caller: Name,
  arrival: Arrival,
  edit watcher: Watcher?,
) -> Text {
  // Only the line's own command is run, on a barrier that has just been given the time.
  claim before commands.run(barrier, _, name, command) {
    name == caller
      and protocol.parse(arrival.line) returns request
      and request == :command(command)
      and any live.read_clock() returned now { barrier.now == now }
  }

  claim before turns.ask(name, command) {
    name == caller and protocol.parse(arrival.line) returns request and request == :command(command)
  }

  // SET, UNSET, START and FINISH always take turns, and no other request waits for one.
  claim before commands.run(_, _, _, command) { command is not (:set(_, _) | :start | :finish(_)) }
  claim before turns.ask(_, command) { command is :set(_, _) | :start | :finish(_) }

  // What the command leaves becomes the shared barrier.
  claim after commands.run(barrier, _, _, _) returned _ { live.was_kept(barrier) }

  // The reply is that command's outcome, and then a status.
  claim if succeeds and protocol.parse(arrival.line) returns :command(_) {
    any live.current() returned barrier {
      status = " " + commands.status_of(barrier, plan)
      (any commands.run(_, _, _, _) returned outcome { result == outcome + status })
        or any turns.ask(_, _) returned outcome { result == outcome + status }
    }
  }

  // However long it waited for its turn, a status or an answer is from after the wait.
  claim if succeeds and protocol.parse(arrival.line) returns :command(_) {
    any live.current() returned barrier {
      is_fresh(barrier) and result.ends_with(commands.status_of(barrier, plan))
    }
  }

  claim if succeeds and protocol.parse(arrival.line) returns :query(query) {
    any live.current() returned barrier {
      is_fresh(barrier)
        and commands.answer(barrier, plan, query) returns answer
        and answer == result
    }
  }

  match protocol.parse(arrival.line) {
    :query(query) => answer_query(live.current(), plan, query)
    :command(command) => {
      outcome = if command.takes_turn() {
        :placed(place) =
          arrival.order else panic("the inbox gives a place to each request that takes a turn")
        take_turn(edit link, place, caller, command)
      } else {
        live.change(barrier => commands.run(edit barrier, plan, caller, command))
      }

      commands.with_status(outcome, live.current(), plan)
    }
    :watch => {
      watcher = Watcher()
      "OK"
    }
  }
}

fn answer_query(barrier: Frozen<Barrier>, plan: Plan, query: Query) -> Text {
  claim if succeeds {
    commands.answer(barrier, plan, query) returns answer and answer == result
  }

  if query is not :board { return commands.answer(barrier, plan, query) }

  tasks.isolated(
    limits: board_limits,
    () => commands.answer(barrier, plan, query),
  ) catch tasks.StopReport(report) {
    Log.line("can't make a board: {report}")
    fail listener.EndReason.aborted
  }
}

// The connection is read meanwhile, so that the requests behind this one get their places.
fn take_turn(edit link: Link, place: Place, caller: Name, command: Command) -> Text {
  claim before turns.ask { Place.wait_until_first returned true }
  claim if succeeds { turns.ask returned result }

  (_, outcome) = tasks.all(
    () => link.keep_moving(),
    () => {
      if not place.wait_until_first() { fail listener.EndReason.draining }
      done = turns.ask(caller, command)
      tasks.cancel_siblings()
      done
    },
  )

  outcome
}

// The listener calls this whenever a connection ends, unless handle_connection returned normally.
pub fn send_goodbye(socket: net.Conn, reason: listener.EndReason) {
  match reason {
    :full => _ = Net.write(socket, "ERR full\n")
    :too_long => _ = Net.write(socket, "ERR too_long\n")
    :draining | :idle | :stopped(_) | :closed | :aborted => {}
  }
}
