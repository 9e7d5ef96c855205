// A pattern in the book, as a member is shown it.
import ./details { Details }

pub data Entry {
  key id: Text,
  details: Details,
  contributor: Text,
  added_at: Moment,
  is_mine: Bool,
  family_id: Text? = none,  // It's none until the director has placed the pattern in a family.
  decision: Decision? = none,
}

pub type Verdict = linked | kept_apart

pub type Reason = Text where it.char_count() <= 300, "Keep the reason to 300 characters."

// `other_ids` are the patterns that this one was linked with, or kept apart from.
pub data Decision {
  verdict: Verdict,
  other_ids: List<Text>,
  reason: Reason,
  director: Text,
  made_at: Moment,
}
