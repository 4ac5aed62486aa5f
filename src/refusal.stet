// Why a request was refused. The client gets "ERR" and then the text below.
pub type Refusal =
  | unknown_command
  | bad_arguments
  | unset(Text)  // This setting has no value yet.

pub fn Refusal.words(self) -> Text {
  match self {
    :unknown_command => "unknown_command"
    :bad_arguments => "bad_arguments"
    :unset(name) => "unset {name}"
  }
}
