// Whether a name would show on the screen. This isn't in the names' types, since a book may hold
// older names that don't, and those still have to be read, shown and replaced.
import calls
import json { Json }
import unicode
import ../share/details { Details, PatternName, Teacher }
import ./state { UserName }

pub fn is_visible(name: Str) -> Bool {
  for letter in name.chars {
    if not letter.is_space() and not unicode.is_default_ignorable(letter) { return true }
  }

  false
}

// Such a name is refused in the words that its type has for a blank one.
const ask_for_member = message_when_blank<UserName>()
const ask_for_pattern = message_when_blank<PatternName>()
const ask_for_teacher = message_when_blank<Teacher>()

// The message after a `where` has no name, so this gets it by reading a value that breaks it.
fn message_when_blank<Name: Json + Owned>() -> Text {
  _ = json.decode<Name>(`""`) catch refusal { return refusal.public_message() }
  panic("no name may be blank")
}

pub fn check_member_name(name: Str, field: Str? = "name") {
  if not is_visible(name) { fail calls.invalid(ask_for_member, field: field) }
}

pub fn check_pattern_names(details: Details) {
  if not is_visible(details.name) { fail calls.invalid(ask_for_pattern, field: "name") }
  if not is_visible(details.teacher) { fail calls.invalid(ask_for_teacher, field: "teacher") }
}

// A change to a pattern has to replace a name that doesn't show, and a correction can't.
pub fn check_may_correct(other: Details) {
  if not is_visible(other.name) {
    fail calls.invalid(
      "Another of your patterns that credits “{other.teacher}” has a name that doesn't show. Name it first, or untick the box."
    )
  }
}
