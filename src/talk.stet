// The loop that serves one connection, between its sign-in and its closing.
import error
import server/auth_throttle
import server/config
import server/listener
import ./arrivals { Arrival }
import ./closing { Goodbye }
import ./commands
import ./link { Link }
import ./outbox { Outbox, was_emptied }
import ./plan { Plan }
import ./protocol
import ./refusal { Refusal }
import ./requests
import ./sign_in
import ./state
import ./turns
import ./values { Name }
import ./watching { Watcher }

pub const options: listener.Options = listener.Options {
  request_read_timeout: protocol.max_line_time,
  shutdown_timeout: 4s,
}

pub fn handle_connection(edit connection: listener.Connection, plan: Plan, tokens: config.Tokens) {
  // Every command is run in the name that this connection's token belongs to.
  claim before commands.run(_, _, name, _) {
    any auth_throttle.verify_token_text(_, _, _) returned outcome { outcome == :valid(name) }
  }

  claim before turns.ask(name, _) {
    any auth_throttle.verify_token_text(_, _, _) returned outcome { outcome == :valid(name) }
  }

  // However the connection ends, its waiting stops are looked for.
  claim after answer_requests failed _ { closing.carry_out_waiting_stops called }

  // A connection leaves saving to the task that takes turns.
  claim never uses state.Saves
  claim never uses turns.ask except [requests.take_turn]

  caller = sign_in.identify_caller(edit connection, tokens) else return

  // A subsystem may be quiet for a long time. TCP keepalive drops a dead one.
  connection.idle_timeout = forever
  var link = Link(edit connection, Outbox(plan))
  answer_requests(edit connection, edit link, plan, caller) catch failure {
    goodbye: Goodbye = match failure {
      Goodbye(given) => given
      error.Error(cause) => {
        Log.line("can't save a change: {cause}")
        :down
      }
      listener.EndReason(reason) => closing.goodbye_for(reason) else {
        closing.carry_out_waiting_stops(edit link, plan, caller)
        fail reason
      }
    }

    link.say_goodbye(goodbye.line())
  }

  closing.carry_out_waiting_stops(edit link, plan, caller)
  if link.outbox.is_broken { fail listener.EndReason.aborted }
}

fn answer_requests(
  edit connection: listener.Connection,
  edit link: Link,
  plan: Plan,
  caller: Name,
) {
  // Only a request can make its connection wait for the disk, and never the news.
  claim never uses turns.ask except [requests.respond]

  // Nothing here waits for the client to read.
  claim never uses Net.write except [Net.write_some, listener.Connection.wait_for_input_or]

  // There's one outbox, and whatever is put in it has been written before the connection goes idle.
  claim never uses Outbox.new
  claim never uses Net.write except [Outbox.send, listener.Connection.wait_for_input_or]
  claim before listener.Connection.wait_for_input_or {
    after Outbox.add returned _ { was_emptied() }
  }

  link.outbox.add("OK name={caller}\n")
  var watcher: Watcher? = none
  loop {
    if link.next_request() is some(arrival) {
      answer_request(edit link, plan, caller, arrival, edit watcher)
    }

    news_due_in = if edit watcher is some(active) {
      active.queue_news(edit link.outbox, plan)
    } else {
      forever
    }

    link.wait_for_work(
      edit connection,
      news_due_in,
      () => watcher is some(active) and active.has_news(),
    )
  }
}

fn answer_request(
  edit link: Link,
  plan: Plan,
  caller: Name,
  arrival: Arrival,
  edit watcher: Watcher?,
) {
  // A reply goes in the outbox just as it was made.
  claim after requests.respond(_, _, _, _, _) returned reply { Outbox.add(_, "{reply}\n") called }

  reply = requests.respond(edit link, plan, caller, arrival, edit watcher) catch Refusal(reason) {
    if reason is :unknown_command { fail Goodbye.unknown_command }
    "ERR {reason.words()}"
  }

  link.outbox.add("{reply}\n")
}
