// Parses a line that has reached the server, and gives it a place in the queue if it needs one.
import ./places { Entrance, Place }
import ./protocol { Command, Query, Request }
import ./refusal { Refusal }

// What the server has to do for a line.
pub type Work =
  | query(Query)
  | watch
  | at_once(Command)
  | stop(Command, Place)  // It's run at once too, but no later turn may pass it.
  | turn(Command, Place)
  | overtaken  // It takes a turn, but one that came later may have been given a place first.
  | refused(Refusal)

pub type Arrival { pub readonly work: Work, pub readonly line: ProofOnly<List<u8>> }
  // The work is just what the line asks for.
  claim @line.size <= Size.max_items()
    and (if protocol.parse(@line) returns request { is_work_for(@work, request) })
    and (@work is :refused(_) or protocol.parse(@line) returns _)

spec fn is_work_for(work: Work, request: Request) -> Bool {
  match work {
    :query(query) => request == :query(query)
    :watch => request is :watch
    :at_once(command) => request == :command(command) and command is :ready(_, _, _, _) | :renew(_)
    :stop(command, _) => request == :command(command) and command is :withdraw(_) | :abort(_)
    :turn(command, _) =>
      request == :command(command) and command is :set(_, _) | :start | :finish(_)
    :overtaken => request is :command(:set(_, _) | :start | :finish(_))
    :refused(_) => false
  }
}

pub fn admit(line: [u8], edit entrance: Entrance) -> Arrival {
  work: Work = match protocol.parse(line) {
    :query(query) => :query(query)
    :watch => :watch
    :command(command) => admit_command(command, edit entrance)
  } catch reason {
    :refused(reason)
  }

  Arrival { work, line: proof_only(line) }
}

fn admit_command(take command: Command, edit entrance: Entrance) -> Work {
  match command {
    :ready(_, _, _, _) | :renew(_) => :at_once(command)
    :withdraw(_) | :abort(_) => :stop(command, Place())
    :set(_, _) | :start | :finish(_) => {
      place = entrance.admit_turn() else return :overtaken
      :turn(command, place)
    }
  }
}

pub fn Arrival.has_place(self) -> Bool { @work is :stop(_, _) | :turn(_, _) }
