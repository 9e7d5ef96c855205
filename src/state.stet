// What the server saves, and the rules that it follows. Rows are held in memory, and each change is
// synced to a log on disk before the reply is sent.
import server/members
import server/saved_state
import server/store
import ../share/details { Details }
import ./roles { Role }

// A form shows the message that follows each `where`.
pub type UserName = Text
  where not it.is_blank() and it.char_count() <= 100, "Enter a name of up to 100 characters."

pub data Pattern { contributor_id: Text, added_at: Moment, details: Details }

// Every member may read the whole book, so none of these rows is private.
pub type State {
  // By user id. Show these to others, and not email addresses.
  pub names: store.Table<Text, UserName> = store.Table(),
  pub patterns: store.Table<Text, Pattern> = store.Table(),  // by id, so the oldest is first
}

pub State is store.Tables

pub const database = saved_state.Database<State>.new()

// Users sign in with an email address that they've shown is theirs. Their session is in a cookie.
pub const store_options: saved_state.Options = saved_state.Options {
  members: members.Options {
    token_transport: :cookie,
    names: :confirmed_emails,
    // So that an admin who leaves can be removed by another. Any admin can then demote or disable
    // the rest, so say that in your README.
    top_role: Role.admin.rank(),
  },
}

pub State is saved_state.Stored {
  keeps_members = true
  keeps_jobs = true
  staff_role = Role.director.rank()  // The lowest rank for an export that takes `Staff`.

  // This runs after every change, whichever mutation, job or sign-up made it. If a rule is broken,
  // nothing is saved. state.tests breaks each one on purpose.
  fn rules(before: State, after: State, edit tx: saved_state.Tx) {
    State { names, patterns } = after

    only_own_name = names.all_changes(before.names, (member_id, _, _) => member_id == tx.user_id)
    tx.guard_rule(
      "only staff can set someone else's name",
      only_own_name or tx.role >= Role.director.rank(),
    )

    in_own_name = patterns.all_new_values(
      before.patterns,
      pattern => pattern.contributor_id,
      id => id == tx.user_id,
    )
    kept_in_own_name = tx.keeps_rule("nobody puts a pattern in someone else's name", in_own_name)
    proved require kept_in_own_name

    only_own_patterns =
      patterns.all_old_rows(before.patterns, pattern => pattern.contributor_id == tx.user_id)
    kept_only_own_patterns =
      tx.keeps_rule("only its contributor can change or remove a pattern", only_own_patterns)
    proved require kept_only_own_patterns
  }
}
