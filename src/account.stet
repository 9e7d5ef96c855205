// Signing in, and a user's own account.
import calls { Edit }
import server/backend { Password, Session, User }
import ./access
import ./state { database, State }
import ./visible

pub type UserName = state.UserName

pub fn name_of(db: State, user_id: Str) -> UserName { db.names.get(user_id) else "A member" }

export query my_name(user: User, db: State) -> UserName { name_of(db, user.id) }

// The name is what credits her patterns, so the book follows it.
export mutation rename(user: User, edit db: State, change: Edit<UserName>) -> UserName {
  name = change.over(name_of(db, user.id))
  visible.check_member_name(name, field: none)  // Its form has one field, with no name.
  db.names.put(user.id, name)
  name
}

export query is_staff(user: User) -> Bool { access.is_staff(user.role) }
export query is_admin(user: User) -> Bool { access.is_admin(user.role) }

// People only get in by an invitation. No screen calls this, and it's here to say so.
export mutation join(
  edit _: Session,
  name: UserName,
  email: Text,
  password: Password,
  code: Text?,
) by anyone {
  safe to repeat

  claim fails and backend.sign_up_with_code never called

  // A request that had a field which isn't listed would be refused in other words.
  _ = (name, email, password, code)
  fail calls.forbidden("You need an invitation to join.")
}

export mutation sign_in(edit session: Session, email: Text, password: Password) by anyone {
  safe to repeat

  backend.sign_in(edit session, email, password, database)
}

export mutation change_password(
  edit session: Session,
  user: User,
  old_password: Password,
  new_password: Password,
) {
  backend.change_password(edit session, user, old_password, new_password, database, (_, _) => {})
}
