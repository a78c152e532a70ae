// What's stamped on a key: its pattern's code and its serial number. A marking has one spelling, so
// that typing "ab-1" can't get round a rule about "AB-1".
import error

pub type Marking = Text where is_marking(it)

const stamps = ascii_set_where(byte => byte is 'A'..='Z' | '0'..='9' | '-' | '.')

fn is_marking(text: Str) -> Bool {
  1 <= text.size <= 64 and text.bytes.all(byte => stamps.has(byte)) and not text.starts_with(".")
}

pub fn read(typed: Str) -> Marking? { Marking.of(typed.trim().upper_ascii()) }

// For a field of a request's body, so a bad one gets 400.
pub fn in_field(field: Str, typed: Str) -> Marking {
  error.check_field(
    field,
    read(typed),
    "must be 1 to 64 of A-Z, 0-9, - and ., and not start with .",
  )
}

// For a request's path, so a bad one gets 404.
pub fn in_path(typed: Str) -> Marking { error.found(read(typed)) }

expect read(" ab-1.2\t") == "AB-1.2"
expect read("9".repeat(64)) is not none

expect ["", " ", "A 1", "A/1", "..", "А1", "A\u{200b}1", "9".repeat(65)].all(
  typed => read(typed) is none
)
