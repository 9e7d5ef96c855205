// Whether a name would show on the screen. This isn't in the names' types, since a book may hold
// older names that don't, and those still have to be read, shown and replaced.
import calls
import unicode
import ../share/details { Details }

pub fn is_visible(name: Str) -> Bool {
  for letter in name.chars {
    if not letter.is_space() and not unicode.is_default_ignorable(letter) { return true }
  }

  false
}

// These refuse such a name in the words that its type has for a blank one.
pub fn check_member_name(name: Str, field: Str? = "name") {
  if not is_visible(name) {
    fail calls.invalid("Enter a name of up to 100 characters.", field: field)
  }
}

pub fn check_pattern_names(details: Details) {
  if not is_visible(details.name) {
    fail calls.invalid("Name the pattern, in up to 80 characters.", field: "name")
  }

  if not is_visible(details.teacher) {
    fail calls.invalid("Say who taught you, in up to 80 characters.", field: "teacher")
  }
}

// A change to a pattern has to replace a name that doesn't show, and a correction can't.
pub fn check_may_correct(other: Details) {
  if not is_visible(other.name) {
    fail calls.invalid(
      "Another of your patterns that credits “{other.teacher}” has a name that doesn't show. Name it first, or untick the box."
    )
  }
}
