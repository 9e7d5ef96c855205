// Who may see and do what. Queries and mutations get their rows from these functions, and don't
// test the user themselves.
part proofs/access

import calls
import server/backend { Tx, User }
import ../share/cycles { Cycle }
import ../share/matching { matches }
import ./account
import ./roles { Role }
import ./state { Pattern, State }
import ../share/entry { Decision, Entry }

// Everyone who is signed in may read the whole book. The oldest entry is first.
pub fn entries(db: State, user: User) -> List<Entry> {
  claim is_the_book(db, result)
  claim cycles.have_distinct_ids(result)

  db.patterns.all().map(row => shown(db, user, row.key(), row.value()))
}

pub fn entry(db: State, user: User, id: Str) -> Entry {
  claim succeeds == (db.patterns.row(id) is not none)
  claim if succeeds { result.id == id and is_as_saved(db, result) }

  shown(db, user, id, pattern(db, id))
}

// Each saved pattern is listed, and nothing else is.
pub spec fn is_the_book(db: State, book: [Entry]) -> Bool {
  (every entry in book { is_as_saved(db, entry) }) and every id: Text {
    if db.patterns.row(id) is not none {
      any entry in book { entry.id == id }
    }
  }
}

// The entry has its contributor's own count and credit, and the family that the director chose.
pub spec fn is_as_saved(db: State, entry: Entry) -> Bool {
  db.patterns.row(entry.id) is some(saved)
    and entry.details == saved.details
    and entry.family_id == db.placings.row(entry.id)?.family.id
    and if db.names.row(saved.contributor_id) is some(name) { entry.contributor == name }
}

// Returns a pattern that's about to be changed or removed. No role lets anyone past this.
pub fn own_pattern(db: State, user: User, id: Str) -> Pattern {
  claim succeeds == (db.patterns.row(id) is some(row) and row.contributor_id == user.id)

  saved = pattern(db, id)
  if saved.contributor_id != user.id {
    fail calls.forbidden("Only the member who wrote this pattern down can change it.")
  }

  saved
}

// Returns the ids of the patterns whose teacher she may correct, which are only ever her own.
pub fn own_ids_crediting(db: State, user: User, teacher: Str) -> List<Text> {
  claim every id: Text {
    result.has(id)
      == (db.patterns.row(id) is some(row)
        and row.contributor_id == user.id
        and row.details.teacher == teacher)
  }

  claim every i in 0..result.size {
    every j in 0..i { result[i] != result[j] }
  }

  ids = db.patterns.all_with_key(it => it.contributor, user.id).keys()
  ids.filter(id => db.patterns.get(id)?.details.teacher == some(teacher))
}

// For staff who are about to set or remove someone's name. The library refuses to invite or
// withdraw a member who has joined, but her credit shouldn't rest on that alone.
pub fn check_may_name(db: State, tx: Tx, member_id: Str) {
  if not db.is_only_invited(tx.members, member_id) {
    fail calls.forbidden("Only a member can change her own name.")
  }
}

pub fn may_decide(rank: Int) -> Bool { rank >= Role.director.rank() }

// Returns the cycle that a pattern is in, for the director to decide on.
pub fn cycle_to_decide(db: State, user: User, tx: Tx, id: Str) -> Cycle {
  claim succeeds == (tx.role >= Role.director.rank() and db.patterns.row(id) is not none)
  claim if succeeds { is_cycle_of(db, id, result) }

  if not may_decide(tx.role) {
    fail calls.forbidden("Only the musical director can link patterns or keep them apart.")
  }

  cycle_of(db, user, id)
}

pub fn cycle_of(db: State, user: User, id: Str) -> Cycle {
  claim succeeds == (db.patterns.row(id) is not none)
  claim if succeeds { is_cycle_of(db, id, result) }

  (book, beats) = (entries(db, user), pattern(db, id).details.beats)
  cycle = cycles.find(book, beats) else panic("it matches itself")
  proof found_is_the_cycle(db, id, book, cycle)
  cycle
}

// The cycle has the saved patterns that match this one, as they are now, and no others.
pub spec fn is_cycle_of(db: State, id: Str, cycle: Cycle) -> Bool {
  saved = db.patterns.row(id) else return false
  beats = saved.details.beats
  cycle.is_as_placed()
    and (every entry: Entry {
      if cycle.holds(entry) {
        is_as_saved(db, entry) and matches(beats, entry.details.beats)
      }
    })
    and every other_id: Text {
      if db.patterns.row(other_id) is some(other) and matches(beats, other.details.beats) {
        any entry: Entry { cycle.holds(entry) and entry.id == other_id }
      }
    }
}

pub fn pattern(db: State, id: Str) -> Pattern {
  db.patterns.get(id) else fail calls.not_found("That pattern isn't in the book any more.")
}

fn shown(db: State, user: User, id: Str, saved: Pattern) -> Entry {
  claim result.id == id and result.is_mine == (saved.contributor_id == user.id)
  claim if db.patterns.row(id) == some(saved) { is_as_saved(db, result) }

  placing = db.placings.get(id)
  Entry {
    id,
    details: saved.details,
    contributor: account.name_of(db, saved.contributor_id),
    added_at: saved.added_at,
    is_mine: saved.contributor_id == user.id,
    family_id: placing?.family.id,
    decision: placing?.decision.map(decision => shown_decision(db, decision)),
  }
}

fn shown_decision(db: State, saved: state.Decision) -> Decision {
  Decision {
    verdict: saved.verdict,
    other_ids: saved.other_ids,
    reason: saved.reason,
    director: account.name_of(db, saved.director_id),
    made_at: saved.made_at,
  }
}
