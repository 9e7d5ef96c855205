// Who may see and do what. Queries and mutations get their rows and their answers from these
// functions, and don't test the user themselves, except that one which takes `Staff` is refused to
// anyone below the director. `State.rules` then checks each change in its own words.
part proofs/access

import calls
import server/backend { Staff, Tx, User }
import server/members { Member }
import ../share/cycles { Cycle }
import ../share/entry { Decision, Entry }
import ../share/matching { matches }
import ../share/roles { Role }
import ./account
import ./state { Pattern, State }

// ## Roles

pub fn is_staff(rank: Int) -> Bool { rank >= Role.director.rank() }
pub fn is_admin(rank: Int) -> Bool { rank >= Role.admin.rank() }

// ## People

// Staff can change the account of someone who has a lower rank, and admins can also change each
// other's. This is for People to offer its buttons by, since Stet's accounts do the refusing.
pub fn may_change_account(staff: Staff, member: Member) -> Bool {
  member.role < staff.role
    or (member.role == staff.role and is_admin(staff.role) and member.id != staff.id)
}

pub fn check_may_give_roles(staff: Staff) {
  claim succeeds == (staff.role >= Role.admin.rank())

  if not is_admin(staff.role) { fail calls.forbidden("You aren't allowed to do that.") }
}

pub fn check_may_invite(staff: Staff, role: Role) {
  claim succeeds == (role == :member or staff.role >= Role.admin.rank())

  if role is not :member { check_may_give_roles(staff) }
}

// Whether this account, as it is now, could invite someone at that rank.
pub fn could_invite(sender: Member?, rank: Int) -> Bool {
  // The rule and the code both call this, so only these claims would notice a mistake in it.
  claim if result { sender?.disabled == false }
  claim if sender is some(staff) and not staff.disabled {
    result
      == (staff.role >= Role.admin.rank() or (staff.role >= Role.director.rank() and rank == 0))
  }

  least: Role = if rank == Role.member.rank() { :director } else { :admin }
  sender is some(member) and not member.disabled and member.role >= least.rank()
}

// Whether this account may have sent invitations. Someone who is only invited herself can't have.
pub fn could_have_invited(member: Member) -> Bool { not member.invited and is_staff(member.role) }

// For staff who are about to set or remove someone's name. The library refuses to invite or
// withdraw a member who has joined, but her credit shouldn't rest on that alone.
pub fn check_may_name(db: State, tx: Tx, member_id: Str) {
  if not db.is_only_invited(tx.members, member_id) {
    fail calls.forbidden("Only a member can change her own name.")
  }
}

// ## The book

// Everyone who is signed in may read the whole book. The oldest entry is first.
pub fn entries(db: State, user: User) -> List<Entry> {
  claim is_the_book(db, result)
  claim cycles.have_distinct_ids(result)

  db.patterns.all().map(row => shown(db, user, row.key(), row.value()))
}

pub fn entry(db: State, user: User, id: Str) -> Entry {
  claim succeeds == (db.patterns.row(id) is not none)
  claim if succeeds { result.id == id and is_as_saved(db, result) }

  shown(db, user, id, pattern(db, id))
}

// Each saved pattern is listed, and nothing else is.
pub spec fn is_the_book(db: State, book: [Entry]) -> Bool {
  (every entry in book { is_as_saved(db, entry) }) and every id: Text {
    if db.patterns.row(id) is not none {
      any entry in book { entry.id == id }
    }
  }
}

// The entry has its contributor's own count and credit, and the family that the director chose.
pub spec fn is_as_saved(db: State, entry: Entry) -> Bool {
  db.patterns.row(entry.id) is some(saved)
    and entry.details == saved.details
    and entry.family_id == db.placings.row(entry.id)?.family.id
    and if db.names.row(saved.contributor_id) is some(name) { entry.contributor == name }
}

// Returns a pattern that's about to be changed or removed. No role lets anyone past this.
pub fn own_pattern(db: State, user: User, id: Str) -> Pattern {
  claim succeeds == (db.patterns.row(id) is some(row) and row.contributor_id == user.id)

  saved = pattern(db, id)
  if saved.contributor_id != user.id {
    fail calls.forbidden("Only the member who wrote this pattern down can change it.")
  }

  saved
}

// Returns the ids of the patterns whose teacher she may correct, which are only ever her own.
pub fn own_ids_crediting(db: State, user: User, teacher: Str) -> List<Text> {
  claim every id: Text {
    result.has(id)
      == (db.patterns.row(id) is some(row)
        and row.contributor_id == user.id
        and row.details.teacher == teacher)
  }

  claim every i in 0..result.size {
    every j in 0..i { result[i] != result[j] }
  }

  ids = db.patterns.all_with_key(it => it.contributor, user.id).keys()
  ids.filter(id => db.patterns.get(id)?.details.teacher == some(teacher))
}

pub fn may_decide(rank: Int) -> Bool { is_staff(rank) }

// Returns the cycle that a pattern is in, for the director to decide on.
pub fn cycle_to_decide(db: State, user: User, tx: Tx, id: Str) -> Cycle {
  claim succeeds == (tx.role >= Role.director.rank() and db.patterns.row(id) is not none)
  claim if succeeds { is_cycle_of(db, id, result) }

  if not may_decide(tx.role) {
    fail calls.forbidden("Only the musical director can link patterns or keep them apart.")
  }

  cycle_of(db, user, id)
}

pub fn cycle_of(db: State, user: User, id: Str) -> Cycle {
  claim succeeds == (db.patterns.row(id) is not none)
  claim if succeeds { is_cycle_of(db, id, result) }

  (book, beats) = (entries(db, user), pattern(db, id).details.beats)
  cycle = cycles.find(book, beats) else panic("it matches itself")
  proof found_is_the_cycle(db, id, book, cycle)
  cycle
}

// The cycle has the saved patterns that match this one, as they are now, and no others.
pub spec fn is_cycle_of(db: State, id: Str, cycle: Cycle) -> Bool {
  saved = db.patterns.row(id) else return false
  beats = saved.details.beats
  cycle.is_as_placed()
    and (every entry: Entry {
      if cycle.holds(entry) {
        is_as_saved(db, entry) and matches(beats, entry.details.beats)
      }
    })
    and every other_id: Text {
      if db.patterns.row(other_id) is some(other) and matches(beats, other.details.beats) {
        any entry: Entry { cycle.holds(entry) and entry.id == other_id }
      }
    }
}

pub fn pattern(db: State, id: Str) -> Pattern {
  db.patterns.get(id) else fail calls.not_found("That pattern isn't in the book any more.")
}

fn shown(db: State, user: User, id: Str, saved: Pattern) -> Entry {
  claim result.id == id and result.is_mine == (saved.contributor_id == user.id)
  claim if db.patterns.row(id) == some(saved) { is_as_saved(db, result) }

  placing = db.placings.get(id)
  Entry {
    id,
    details: saved.details,
    contributor: account.name_of(db, saved.contributor_id),
    added_at: saved.added_at,
    is_mine: saved.contributor_id == user.id,
    family_id: placing?.family.id,
    decision: placing?.decision.map(decision => shown_decision(db, decision)),
  }
}

fn shown_decision(db: State, saved: state.Decision) -> Decision {
  Decision {
    verdict: saved.verdict,
    other_ids: saved.other_ids,
    reason: saved.reason,
    director: account.name_of(db, saved.director_id),
    made_at: saved.made_at,
  }
}
