// Why a request was refused. The client gets "ERR" and then the text below.
import ./declarations { Id, Lease }
import ./plan { Need }

pub type Refusal =
  | unknown_command
  | bad_arguments
  | forbidden     // The plan doesn't let this caller do that.
  | running(Int)  // A run can't start until this one ends.
  | wrong_run     // The run that it names isn't under way.
  | no_such_phase(Text)
  | no_such_participant(Text)
  | early(Text)       // The group is still at this earlier phase.
  | already(Id)       // The caller has this declaration for the phase.
  | not_standing(Id)  // This declaration has been withdrawn, or was never made.
  | stale(Text)       // This setting isn't at the revision that was named.
  | no_such_setting(Text)
  | unset(Text)            // This setting has no value.
  | missing(List<Need>)    // The basis leaves out these needs.
  | lease_too_long(Lease)  // This is the longest that the caller's terms allow.

pub fn Refusal.words(self) -> Text {
  match self {
    :unknown_command => "unknown_command"
    :bad_arguments => "bad_arguments"
    :forbidden => "forbidden"
    :running(run) => "running {run}"
    :wrong_run => "wrong_run"
    :no_such_phase(name) => "no_such_phase {name}"
    :no_such_participant(name) => "no_such_participant {name}"
    :early(name) => "early {name}"
    :already(id) => "already {id}"
    :not_standing(id) => "not_standing {id}"
    :stale(name) => "stale {name}"
    :no_such_setting(name) => "no_such_setting {name}"
    :unset(name) => "unset {name}"
    :missing(needs) => "missing {needs.map(need => "{need}").join(",")}"
    :lease_too_long(limit) => "lease_too_long {limit.ms()}"
  }
}
