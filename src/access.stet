// Who may see and do what. Queries and mutations get their rows from these functions, and don't
// test the user themselves.
import calls
import server/backend { User }
import ./account
import ./state { Pattern, State }
import ../share/entry { Entry }

// Everyone who is signed in may read the whole book. The oldest entry is first.
pub fn entries(db: State, user: User) -> List<Entry> {
  db.patterns.all().map(row => shown(db, user, row.key(), row.value()))
}

pub fn entry(db: State, user: User, id: Str) -> Entry { shown(db, user, id, pattern(db, id)) }

// Returns a pattern that's about to be changed or removed. No role lets anyone past this.
pub fn own_pattern(db: State, user: User, id: Str) -> Pattern {
  claim succeeds == (db.patterns.row(id) is some(row) and row.contributor_id == user.id)

  saved = pattern(db, id)
  if saved.contributor_id != user.id {
    fail calls.forbidden("Only the member who wrote this pattern down can change it.")
  }

  saved
}

fn pattern(db: State, id: Str) -> Pattern {
  db.patterns.get(id) else fail calls.not_found("That pattern isn't in the book any more.")
}

fn shown(db: State, user: User, id: Str, saved: Pattern) -> Entry {
  Entry {
    id,
    details: saved.details,
    contributor: account.name_of(db, saved.contributor_id),
    added_at: saved.added_at,
    is_mine: saved.contributor_id == user.id,
  }
}
