// Reading the book, and what a member does to her own patterns.
import server/backend { Tx, User }
import ../share/details { Details }
import ../share/entry { Entry }
import ./access
import ./state { Pattern, State }

export query list(user: User, db: State) -> List<Entry> { access.entries(db, user) }

export query one(user: User, db: State, id: Text) -> Entry { access.entry(db, user, id) }

// Returns the new pattern's id.
export mutation add(user: User, edit db: State, edit tx: Tx, details: Details) -> Text {
  id = tx.new_id()
  db.patterns.insert(id, Pattern { contributor_id: user.id, added_at: tx.now, details })
  id
}
