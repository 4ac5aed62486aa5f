// What a connection that's closing is told, and which of its requests are still carried out.
import net
import server/listener
import ./arrivals { Arrival }
import ./commands
import ./link { Link }
import ./plan { Plan }
import ./protocol
import ./refusal { Refusal }
import ./requests
import ./values { Name }

// The last message that a connection may get. Each case's name is the word that follows "ERR".
pub type Goodbye = sign_in_first | bad_token | try_later | unknown_command | too_long | full | down

pub fn Goodbye.line(self) -> Text { "ERR {@name}\n" }

pub table goodbye_for(reason: listener.EndReason) -> Goodbye? {
  :full     => :full
  :too_long => :too_long
  :draining or :idle or :stopped(_) or :closed or :aborted => none
}

// The listener calls this whenever a connection ends, unless handle_connection returned normally.
pub fn send_goodbye(socket: net.Conn, reason: listener.EndReason) {
  if goodbye_for(reason) is some(goodbye) { _ = Net.write(socket, goodbye.line()) }
}

// A connection's end mustn't cost a WITHDRAW or ABORT that was waiting on it. So those are carried
// out, with no reply. Other requests may have counted on one that failed or was dropped.
pub fn carry_out_waiting_stops(edit link: Link, plan: Plan, caller: Name) {
  claim before commands.run(_, _, _, command) { command is :withdraw(_) | :abort(_) }
  claim after Link.next_unanswered(_) returned some(arrival) {
    any carry_out_if_stop(_, _, given) returned _ { given.line == arrival.line }
  }

  while link.next_unanswered() is some(arrival) { carry_out_if_stop(plan, caller, arrival) }
}

fn carry_out_if_stop(plan: Plan, caller: Name, arrival: Arrival) {
  claim if protocol.parse(arrival.line) returns :command(:withdraw(_) | :abort(_)) {
    commands.run called
  }

  if arrival.work is :stop(command, _) {
    _ = requests.run_at_once(plan, caller, command) catch Refusal(_) {}  // It gets no reply.
  }
}
