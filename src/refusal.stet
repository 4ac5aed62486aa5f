// Why a request was refused. The client gets "ERR" and then the text below.
pub type Refusal =
  | unknown_command
  | bad_arguments
  | forbidden  // The plan doesn't let this caller do that.
  | no_such_setting(Text)
  | unset(Text)  // This setting has no value yet.

pub fn Refusal.words(self) -> Text {
  match self {
    :unknown_command => "unknown_command"
    :bad_arguments => "bad_arguments"
    :forbidden => "forbidden"
    :no_such_setting(name) => "no_such_setting {name}"
    :unset(name) => "unset {name}"
  }
}
