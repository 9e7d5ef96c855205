// A pattern in the book, as a member is shown it.
import ./details { Details }

pub data Entry {
  key id: Text,
  details: Details,
  contributor: Text,
  added_at: Moment,
  is_mine: Bool,
}
