// What the server saves, and the rules that it follows. Rows are held in memory, and each change is
// synced to a log on disk before the reply is sent.
import server/members
import server/saved_state
import server/store
import ../share/cycle { Beats }
import ../share/details { Details }
import ../share/entry { Reason, Verdict }
import ../share/matching { matches }
import ./roles { Role }

// A form shows the message that follows each `where`.
pub type UserName = Text
  where not it.is_blank() and it.char_count() <= 100, "Enter a name of up to 100 characters."

pub data Pattern { contributor_id: Text, added_at: Moment, details: Details }

// Patterns are linked when they're placed in the same family. It has its own copy of their cycle,
// which each of them has to match, so it doesn't depend on any one contributor's pattern.
pub data Family { id: Text, cycle: Beats }

pub data Decision {
  verdict: Verdict,
  other_ids: List<Text>,
  reason: Reason,
  director_id: Text,
  made_at: Moment,
}

// Where the director has put a pattern. This is apart from the pattern, which isn't hers to change.
// There's no decision for the one that the cycle's first decision was measured against.
pub data Placing { family: Family, decision: Decision? = none }

pub fn Placing.fits(self, pattern: Pattern?) -> Bool {
  claim result == (pattern is some(found) and matches(@family.cycle, found.details.beats))

  matches(@family.cycle, (pattern else return false).details.beats)
}

// Every member may read the whole book, so none of these rows is private.
pub type State {
  // By user id. Show these to others, and not email addresses.
  pub names: store.Table<Text, UserName> = store.Table(),
  pub patterns: store.Table<Text, Pattern> = store.Table(),  // by id, so the oldest is first
  pub placings: store.Table<Text, Placing> = store.Table(),  // by the pattern's id
}

pub State is store.Tables

pub const database = saved_state.Database<State>.new()

// Users sign in with an email address that they've shown is theirs. Their session is in a cookie.
pub const store_options: saved_state.Options = saved_state.Options {
  members: members.Options {
    token_transport: :cookie,
    names: :confirmed_emails,
    // So that an admin who leaves can be removed by another. Any admin can then demote or disable
    // the rest, so say that in your README.
    top_role: Role.admin.rank(),
  },
}

pub State is saved_state.Stored {
  keeps_members = true
  keeps_jobs = true
  staff_role = Role.director.rank()  // The lowest rank for an export that takes `Staff`.

  // This runs after every change, whichever mutation, job or sign-up made it. If a rule is broken,
  // nothing is saved. state.tests breaks each one on purpose.
  fn rules(before: State, after: State, edit tx: saved_state.Tx) {
    State { names, patterns, placings } = after

    only_own_name = names.all_changes(before.names, (member_id, _, _) => member_id == tx.user_id)
    tx.guard_rule(
      "only staff can set someone else's name",
      only_own_name or tx.role >= Role.director.rank(),
    )

    in_own_name = patterns.all_new_values(
      before.patterns,
      pattern => pattern.contributor_id,
      id => id == tx.user_id,
    )
    kept_in_own_name = tx.keeps_rule("nobody puts a pattern in someone else's name", in_own_name)
    proved require kept_in_own_name

    only_own_patterns =
      patterns.all_old_rows(before.patterns, pattern => pattern.contributor_id == tx.user_id)
    kept_only_own_patterns =
      tx.keeps_rule("only its contributor can change or remove a pattern", only_own_patterns)
    proved require kept_only_own_patterns

    // A placing also goes when its pattern is removed, or becomes another cycle.
    only_lapses = placings.all_changes(before.placings, (id, old_placing, new_placing) => {
      new_placing is none and old_placing is some(placing) and not placing.fits(patterns.get(id))
    })

    kept_directors_say = tx.keeps_rule(
      "only the director links patterns or keeps them apart",
      tx.role >= Role.director.rank() or only_lapses,
    )
    proved require kept_directors_say

    patterns_are_untouched = patterns.all_changes(before.patterns, (_, _, _) => false)
    kept_counts =
      tx.keeps_rule("a decision changes nobody's pattern", patterns_are_untouched or only_lapses)
    proved require kept_counts
  }

  // This is one rule in two parts, since either a placing or its pattern could change.
  fn invariants(before: State, after: State, edit checks: saved_state.Checks) {
    State { patterns, placings, .. } = after

    placings_fit = placings.all_changes(before.placings, (id, _, new_placing) => {
      (new_placing else return true).fits(patterns.get(id))
    })

    kept_placings = checks.keeps_rule("a pattern only joins a family that it matches", placings_fit)
    proved require kept_placings

    // A pattern that's new can only have a placing that's new too, which the first part covers.
    patterns_fit = patterns.all_changes(before.patterns, (id, old_pattern, new_pattern) => {
      old_pattern is none or (placings.get(id) else return true).fits(new_pattern)
    })

    kept_patterns =
      checks.keeps_rule("a pattern leaves a family that it no longer matches", patterns_fit)
    proved require kept_patterns
  }
}
