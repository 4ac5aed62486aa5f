// The small values that the plan, the barrier and the protocol share.

const name_characters = ascii_set("abcdefghijklmnopqrstuvwxyz0123456789_-")

// The name of a participant, a phase or a setting.
pub type Name = Text
  where is_name(it),
    "must be a lower-case letter, and then at most 63 lower-case letters, digits, _ or -"

fn is_name(text: Str) -> Bool {
  1 <= text.size <= 64 and text[0] is 'a'..='z' and text.bytes.all(c => name_characters.has(c))
}

// A setting's value is one word of printable ASCII, which the server only compares.
pub type Value = Text where 1 <= it.size <= 256 and it.bytes.all(c => c is '!'..='~')

// The revision counts the setting's changes, so a value that comes back gets a new one. That's why
// a setting that has been cleared is still kept, with no value.
pub data Setting { value: Value?, revision: Int }
