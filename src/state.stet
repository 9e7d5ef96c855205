// What the server saves, and the rules that it follows. Rows are held in memory, and each change is
// synced to a log on disk before the reply is sent.
import server/members
import server/saved_state
import server/store
import ../share/cycle { Beats }
import ../share/details { Details }
import ../share/entry { Reason, Verdict }
import ../share/matching { matches }
import ../share/roles { Role }
import ./access
import ./visible { is_visible }

// A form shows the message that follows each `where`.
pub type UserName = Text
  where not it.is_blank() and it.char_count() <= 100, "Enter a name of up to 100 characters."

pub data Pattern { contributor_id: Text, added_at: Moment, details: Details }

pub data PatternIndexes { contributor: store.Index<Text> }

pub PatternIndexes is store.Indexes<Text, Pattern> {
  fn add_keys(edit self, _id: Text, pattern: Pattern) { @contributor.add(pattern.contributor_id) }
}

// Patterns are linked when they're placed in the same family. It has its own copy of their cycle,
// which each of them has to match, so it doesn't depend on any one contributor's pattern. Each
// placing holds the whole Family, and an invariant has those that share an id agree.
pub data Family { id: Text, cycle: Beats }

pub data Decision {
  verdict: Verdict,
  other_ids: List<Text>,
  reason: Reason,
  director_id: Text,
  made_at: Moment,
}

// Where the director has put a pattern. This is apart from the pattern, which isn't hers to change.
// There's no decision for the one that the cycle's first decision was measured against.
pub data Placing { family: Family, decision: Decision? = none }

pub fn Placing.fits(self, pattern: Pattern?) -> Bool {
  claim result == (pattern is some(found) and matches(@family.cycle, found.details.beats))

  matches(@family.cycle, (pattern else return false).details.beats)
}

// Every member may read the whole book, so none of these rows is private.
pub type State {
  // By user id. Other members see these, and never an email address.
  pub names: store.Table<Text, UserName> = store.Table(),

  // The id of whoever last sent each open invitation or set its role, by the invitee's id. An
  // invitation from before this table has no row.
  pub senders: store.Table<Text, Text> = store.Table(),

  // By id, so the oldest is first.
  pub patterns: store.Table<Text, Pattern, store.InMemory, PatternIndexes> = store.Table(),
  pub placings: store.Table<Text, Placing> = store.Table(),  // by the pattern's id
}

pub State is store.Tables

pub const database = saved_state.Database<State>.new()

// Users sign in with an email address that they've shown is theirs. Their session is in a cookie.
pub const store_options: saved_state.Options = saved_state.Options {
  members: members.Options {
    token_transport: :cookie,
    names: :confirmed_emails,
    // So that an admin who leaves can be removed by another. Any admin can then demote or disable
    // the rest.
    top_role: Role.admin.rank(),
  },
}

pub State is saved_state.Stored {
  keeps_members = true
  keeps_jobs = true
  staff_role = Role.director.rank()  // The lowest rank for an export that takes `Staff`.

  // This runs after every change, whichever mutation or job made it. If a rule is broken,
  // nothing is saved. state.tests breaks each one on purpose.
  fn rules(before: State, after: State, edit tx: saved_state.Tx) {
    State { names, senders, patterns, placings } = after

    // A name is its member's credit. Staff only choose one for an invitation, and take it away with
    // that.
    only_own_name = names.all_changes(before.names, (member_id, _, _) => {
      member_id == tx.user_id
        or (tx.role >= Role.director.rank() and before.is_only_invited(tx.members, member_id))
    })

    kept_names = tx.keeps_rule("nobody else names a member who has joined", only_own_name)
    proved require kept_names

    // An invitation from the director sets the lowest role. This is only guarded, since a proof
    // doesn't know that a change starts with no new roles.
    only_members = tx.members.new_roles().all(given => given.role == Role.member.rank())
    tx.guard_rule(
      "only an admin makes someone a director or an admin",
      tx.role >= Role.admin.rank() or only_members,
    )

    has_sender = tx.members.new_roles().all(given => {
      tx.members.get(given.id)?.invited != true or senders.get(given.id) == tx.user_id
    })

    tx.guard_rule("whoever sets an invitation's role is its sender", has_sender)

    // This walks the open invitations, since a rule can't see which accounts have changed.
    could_be_sent = senders.all().to_list().all(((invitee_id, sender_id)) => {
      tx.members.get(invitee_id) is some(invitee)
        and access.could_invite(tx.members.get(sender_id), invitee.role)
    })

    tx.guard_rule("an invitation lasts only while its sender could send it", could_be_sent)

    in_own_name = patterns.all_new_values(
      before.patterns,
      pattern => pattern.contributor_id,
      id => id == tx.user_id,
    )
    kept_in_own_name = tx.keeps_rule("nobody puts a pattern in someone else's name", in_own_name)
    proved require kept_in_own_name

    // This isn't an invariant, since a book may hold older names that don't show.
    names_show = names.all_new_values(before.names, name => name, name => is_visible(name))
      and patterns.all_new_values(
        before.patterns,
        pattern => pattern.details,
        details => { is_visible(details.name) and is_visible(details.teacher) },
      )

    kept_visible = tx.keeps_rule("no name is saved that doesn't show", names_show)
    proved require kept_visible

    only_own_patterns =
      patterns.all_old_rows(before.patterns, pattern => pattern.contributor_id == tx.user_id)
    kept_only_own_patterns =
      tx.keeps_rule("only its contributor can change or remove a pattern", only_own_patterns)
    proved require kept_only_own_patterns

    // A placing also goes when its pattern is removed, or becomes another cycle.
    only_lapses = placings.all_changes(before.placings, (id, old_placing, new_placing) => {
      new_placing is none and old_placing is some(placing) and not placing.fits(patterns.get(id))
    })

    kept_directors_say = tx.keeps_rule(
      "only the director links patterns or keeps them apart",
      tx.role >= Role.director.rank() or only_lapses,
    )
    proved require kept_directors_say

    patterns_are_untouched = patterns.all_changes(before.patterns, (_, _, _) => false)
    kept_counts =
      tx.keeps_rule("a decision changes nobody's pattern", patterns_are_untouched or only_lapses)
    proved require kept_counts

    // No change can break the invariants below, so their guards are only needed at a start.
    if not tx.skips_proof {
      proved require if before.is_valid() { after.is_valid() }
    }
  }

  // Only patterns that match are ever linked. That takes three rules, since a placing could
  // disagree with its pattern or with the rest of its family, and a pattern could change.
  fn invariants(before: State, after: State, edit checks: saved_state.Checks) {
    State { patterns, placings, .. } = after

    placings_fit = placings.all_changes(before.placings, (id, _, new_placing) => {
      (new_placing else return true).fits(patterns.get(id))
    })

    checks.guard_rule("a pattern only joins a family that it matches", placings_fit)

    // A pattern that's new can only have a placing that's new too, which the first rule covers.
    // One that keeps its beats, as when its teacher is corrected, fits as well as it did.
    patterns_fit = patterns.all_changes(before.patterns, (id, old_pattern, new_pattern) => {
      old_pattern is none
        or old_pattern?.details.beats == new_pattern?.details.beats
        or (placings.get(id) else return true).fits(new_pattern)
    })

    kept_patterns =
      checks.keeps_rule("a pattern leaves a family that it no longer matches", patterns_fit)
    proved require kept_patterns

    // This only walks the placings at a start, or after a decision, which has read them all anyway.
    only_removals = before.placings.size() > 0
      and placings.all_changes(before.placings, (_, _, new_placing) => new_placing is none)
    families_agree = only_removals or after.has_one_cycle_each()
    checks.guard_rule("a family has only one cycle", families_agree)

    // So the rows that a build starts on are valid too.
    proved require if before.is_valid() and checks.have_passed() {
      families_agree and after.is_valid()
    }
  }
}

// Whether this is someone who hasn't accepted an invitation, and has nothing in the book.
pub fn State.is_only_invited(self, accounts: members.Members, member_id: Str) -> Bool {
  // The rule and the code both call this, so only these claims would notice a mistake in it.
  claim if result and accounts.get(member_id) is some(account) { account.invited }
  claim if result {
    every id: Text { @patterns.row(id)?.contributor_id != some(member_id) }
  }

  has_joined = accounts.get(member_id)?.invited == false
  not has_joined and @patterns.count_by(it => it.contributor, member_id) == 0
}

fn State.has_one_cycle_each(self) -> Bool {
  claim result == @families_agree()

  families = @placings.all().values().map(placing => placing.family)
  cycles = Map.of(families, family => (family.id, family.cycle))
  prove every id: Text {
    if @placings.row(id) is some(placing) { families.has(placing.family) }
  }

  families.all(family => cycles.get(family.id) == family.cycle)
}

// ## What the invariants add up to

pub spec fn State.is_valid(self) -> Bool { @placings_fit() and @families_agree() }

pub spec fn State.placings_fit(self) -> Bool {
  every id: Text {
    if @placings.row(id) is some(placing) { placing.fits(@patterns.row(id)) }
  }
}

pub spec fn State.families_agree(self) -> Bool {
  every one_id: Text {
    every other_id: Text {
      if @placings.row(one_id) is some(one) and @placings.row(other_id) is some(other) {
        one.family.id != other.family.id or one.family.cycle == other.family.cycle
      }
    }
  }
}

pub spec fn State.are_linked(self, one_id: Str, other_id: Str) -> Bool {
  @placings.row(one_id) is some(one)
    and @placings.row(other_id) is some(other)
    and one.family.id == other.family.id
}

pub proof fn a_new_book_is_valid() { claim State {}.is_valid() }

pub proof fn only_matches_are_linked(db: State, one_id: Text, other_id: Text) {
  require db.is_valid(), db.are_linked(one_id, other_id)
  claim db.patterns.row(one_id) is some(one)
    and db.patterns.row(other_id) is some(other)
    and matches(one.details.beats, other.details.beats)

  if db.placings.row(one_id) is some(placing)
      and db.patterns.row(one_id) is some(one)
      and db.patterns.row(other_id) is some(other) {
    matching.matching_is_mutual(placing.family.cycle, one.details.beats)
    matching.matching_carries_over(one.details.beats, placing.family.cycle, other.details.beats)
  }
}
