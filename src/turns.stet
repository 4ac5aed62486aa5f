// SET, UNSET and START have to be saved, and FINISH mustn't overtake them. So one task carries out
// all four, one at a time. It outlives their connections, so whatever it saves takes effect.
import error
import server/mailbox
import ./commands
import ./live
import ./plan { Plan }
import ./protocol { Command }
import ./refusal { Refusal }
import ./state
import ./values { Name }

pub data Turn { caller: Name, command: Command }
pub type Ending = done(Text) | refused(Refusal) | not_saved(error.Error)

pub shared port Turns = mailbox.Mailbox<Turn, Ending>

// Waits for the command to be carried out, and returns its outcome.
pub fn ask(caller: Name, command: Command) -> Text {
  claim before mailbox.call<Turn, Ending>(_, turn, _) { turn == Turn { caller, command } }
  claim if succeeds { mailbox.call<Turn, Ending> returned :done(result) }

  match mailbox.call(Turns, Turn { caller, command }) {
    :done(outcome) => outcome
    :refused(reason) => fail reason
    :not_saved(cause) => fail cause
  }
}

pub fn serve(plan: Plan) {
  mailbox.serve(Turns, turn => {
    claim before carry_out(_, caller, command) { turn == Turn { caller, command } }
    claim if result is :done(outcome) { carry_out returned outcome }

    :done(carry_out(plan, turn.caller, turn.command)) catch failure {
      match failure {
        Refusal(reason) => :refused(reason)
        error.Error(cause) => :not_saved(cause)
      }
    }
  })
}

fn carry_out(plan: Plan, caller: Name, command: Command) -> Text {
  // Only this command is run, on a barrier that has just been given the time.
  claim before commands.run(barrier, _, name, asked) {
    name == caller
      and asked == command
      and any live.read_clock() returned now { barrier.now == now }
  }

  // FINISH doesn't need the disk. The others change nothing until they've been saved.
  claim before state.save { command is not :finish(_) }
  claim before live.Live.put(barrier) {
    command is :finish(_) or any state.save(saved) returned _ {
      barrier.run == saved.run and barrier.settings == saved.settings
    }
  }

  // The outcome describes the step at which it took effect, and not the trial.
  claim if succeeds { last commands.run returned result }
  claim if succeeds {
    any commands.run(barrier, _, _, _) returned outcome {
      outcome == result and live.was_kept(barrier)
    }
  }

  if command is :finish(_) {
    return live.change(barrier => commands.run(edit barrier, plan, caller, command))
  }

  // Other commands go on during the save, so this one is tried on a copy, and then run afresh. It
  // gets the same run and settings both times, because no other task changes those.
  var trial = live.draft()
  _ = commands.run(edit trial, plan, caller, command)
  state.save(trial)
  live.change_as_saved(trial, barrier => commands.run(edit barrier, plan, caller, command))
}
