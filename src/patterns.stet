// Reading the book, and what a member does to her own patterns.
import calls { Edit, Seen }
import server/backend { Tx, User }
import ../share/details { Details }
import ../share/entry { Entry }
import ./access
import ./state { Pattern, State }

export query list(user: User, db: State) -> List<Entry> { access.entries(db, user) }

export query one(user: User, db: State, id: Text) -> Entry { access.entry(db, user, id) }

// Returns the new pattern's id.
export mutation add(user: User, edit db: State, edit tx: Tx, details: Details) -> Text {
  id = tx.new_id()
  db.patterns.insert(id, Pattern { contributor_id: user.id, added_at: tx.now, details })
  id
}

// The form for changing a pattern starts from this, so that only its contributor is offered one.
export query own(user: User, db: State, id: Text) -> Details {
  access.own_pattern(db, user, id).details
}

// An Edit can't overwrite a change that she has made on another device.
export mutation update(user: User, edit db: State, id: Text, change: Edit<Details>) -> Details {
  saved = access.own_pattern(db, user, id)
  details = change.over(saved.details)
  db.patterns.put(id, Pattern { ..saved, details })
  details
}

export mutation remove(user: User, edit db: State, id: Text, seen: Seen<Details>) {
  if not db.patterns.has(id) { return }
  seen.check_unchanged(access.own_pattern(db, user, id).details)
  db.patterns.remove(id)
}
