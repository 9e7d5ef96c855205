// Whether a name would show on the screen. This isn't in the names' types, since a book may hold
// older names that don't, and those still have to be read, shown and replaced.
import unicode

pub fn is_visible(name: Str) -> Bool {
  for letter in name.chars {
    if not letter.is_space() and not unicode.is_default_ignorable(letter) { return true }
  }

  false
}
