// What's still done for a connection that's closing.
import net
import server/listener
import ./commands
import ./inbox { Arrival }
import ./link { Link }
import ./plan { Plan }
import ./protocol
import ./requests
import ./values { Name }
import ./watching { Watcher }

// The listener calls this whenever a connection ends, unless handle_connection returned normally.
pub fn send_goodbye(socket: net.Conn, reason: listener.EndReason) {
  match reason {
    :full => _ = Net.write(socket, "ERR full\n")
    :too_long => _ = Net.write(socket, "ERR too_long\n")
    :draining | :idle | :stopped(_) | :closed | :aborted => {}
  }
}

// A connection's end mustn't cost a WITHDRAW or ABORT that was waiting on it. So those are carried
// out, with no reply. Other requests may have counted on one that failed or was dropped.
pub fn carry_out_waiting_stops(edit link: Link, plan: Plan, caller: Name) {
  claim before commands.run(_, _, _, command) { command is :withdraw(_) | :abort(_) }
  claim after Link.next_unanswered(_) returned some(arrival) {
    any carry_out_if_stop(_, _, _, given) returned _ { given.line == arrival.line }
  }

  while link.next_unanswered() is some(arrival) {
    carry_out_if_stop(edit link, plan, caller, arrival)
  }
}

fn carry_out_if_stop(edit link: Link, plan: Plan, caller: Name, arrival: Arrival) {
  claim if protocol.parse(arrival.line) returns :command(:withdraw(_) | :abort(_)) {
    commands.run called
  }

  request = protocol.parse(arrival.line) catch _ { return }
  if request is :command(command) and command.is_stop() {
    var watcher: Watcher? = none

    // It gets no reply.
    _ = requests.respond(edit link, plan, caller, arrival, edit watcher) catch _ {}
  }
}
