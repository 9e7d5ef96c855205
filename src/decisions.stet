// The matches that the book has found, and what the musical director decides about them. Each
// decision comes with the whole cycle as she saw it, and is refused if any of that has changed.
import calls { Seen }
import server/backend { Tx, User }
import ../share/cycles { Cycle }
import ../share/entry { Entry, Reason, Verdict }
import ../share/matching
import ../share/roles { Role }
import ./access
import ./state { Decision, Family, Placing, State }

pub data Matches { cycles: List<Cycle>, may_decide: Bool }

// Gives each cycle that has been written down more than once.
export query list(user: User, db: State) -> Matches {
  Matches {
    cycles: cycles.all(access.entries(db, user)).filter(cycle => cycle.entries().size > 1),
    may_decide: access.may_decide(user.role),
  }
}

export query cycle_of(user: User, db: State, id: Text) -> Cycle {
  claim if succeeds { access.is_cycle_of(db, id, result) }

  access.cycle_of(db, user, id)
}

export query waiting_count(user: User, db: State) -> Int {
  cycles.all(access.entries(db, user)).sum(cycle => cycle.waiting.size)
}

// Puts a waiting pattern in one of its cycle's families.
export mutation link(
  user: User,
  edit db: State,
  edit tx: Tx,
  id: Text,
  family_id: Text,
  seen: Seen<Cycle>,
  reason: Reason = "",
) {
  claim if succeeds { decides_as_seen(old db, db, id, seen.value) }
  claim if succeeds { has_decision(db, id, :linked, reason) }
  claim if succeeds and (old db).is_valid() { db.is_valid() }

  // It's linked with every pattern that she saw in that family.
  claim if succeeds {
    any family in seen.value.families {
      family.id == family_id and every entry in family.entries { db.are_linked(id, entry.id) }
    }
  }

  cycle = cycle_with_waiting(db, user, tx, id, seen)
  chosen = cycle.families.first_where(family => family.id == family_id)
    else fail calls.invalid("Only patterns that match can be linked.")

  prove every entry in chosen.entries { cycle.holds(entry) }
  prove every entry in chosen.entries { access.is_as_saved(db, entry) }

  family = settle(edit db, edit tx, chosen.entries[0].id)

  // It matches the family because it matches one of the family's patterns.
  spec beats = access.pattern(db, id).details.beats
  proof matching.matching_is_mutual(beats, chosen.entries[0].details.beats)
  proof matching.matching_carries_over(family.cycle, chosen.entries[0].details.beats, beats)
  db.placings.put(id, Placing { family, decision: decision(tx, :linked, chosen.entries, reason) })
}

// Gives a waiting pattern a family of its own, apart from all the others in its cycle.
export mutation keep_apart(
  user: User,
  edit db: State,
  edit tx: Tx,
  id: Text,
  seen: Seen<Cycle>,
  reason: Reason = "",
) {
  claim if succeeds { decides_as_seen(old db, db, id, seen.value) }
  claim if succeeds { has_decision(db, id, :kept_apart, reason) }

  // It's linked with nothing, and each pattern that it's kept apart from is in a family.
  claim if succeeds {
    every other_id: Text { other_id == id or not db.are_linked(id, other_id) }
  }

  claim if succeeds {
    every family in seen.value.families {
      every entry in family.entries { db.placings.row(entry.id) is not none }
    }
  }

  others = cycle_with_waiting(db, user, tx, id, seen).settled()
  _ = settle(edit db, edit tx, others[0].id)
  family = new_family(db, edit tx, id)
  db.placings.put(id, Placing { family, decision: decision(tx, :kept_apart, others, reason) })
}

// Has a pattern wait again. The rest of its family stay linked.
export mutation take_back(user: User, edit db: State, edit tx: Tx, id: Text, seen: Seen<Cycle>) {
  claim if succeeds { access.is_cycle_of(old db, id, seen.value) }
  claim if succeeds { db.placings.row(id) is none }
  claim db.placings.differs_only_at(old db.placings, id)

  seen.check_unchanged(access.cycle_to_decide(db, user, tx, id), message: changed_meanwhile)
  db.placings.remove(id)
}

// The director saw the cycle just as it was saved, with this pattern waiting. No earlier decision
// has changed, and no other pattern that was waiting has been decided.
spec fn decides_as_seen(before: State, after: State, id: Str, seen: Cycle) -> Bool {
  access.is_cycle_of(before, id, seen)
    and (any entry in seen.waiting { entry.id == id })
    and every other_id: Text {
      other_id == id
        or after.placings.row(other_id) == before.placings.row(other_id)
        or (before.placings.row(other_id) is none and other_id == seen.families[0].entries[0].id)
    }
}

spec fn has_decision(db: State, id: Str, verdict: Verdict, reason: Str) -> Bool {
  db.placings.row(id)?.decision is some(made) and made.verdict == verdict and made.reason == reason
}

const changed_meanwhile =
  "These patterns have changed since you saw them. Look again, and then decide."

fn cycle_with_waiting(db: State, user: User, tx: Tx, id: Str, seen: Seen<Cycle>) -> Cycle {
  claim if succeeds { tx.role >= Role.director.rank() and result == seen.value }
  claim if succeeds {
    access.is_cycle_of(db, id, result) and any entry in result.waiting { entry.id == id }
  }

  cycle = access.cycle_to_decide(db, user, tx, id)
  seen.check_unchanged(cycle, message: changed_meanwhile)
  if not cycle.waiting.any(entry => entry.id == id) {
    fail calls.invalid("That pattern isn't waiting for a decision.")
  }

  cycle
}

// Returns the family of the pattern that a decision is measured against. Before a cycle's first
// decision that has none, so this gives it one.
fn settle(edit db: State, edit tx: Tx, id: Str) -> Family {
  claim identical(db, State { ..old db, placings: db.placings })
  claim db.placings.differs_only_at(old db.placings, id)
  claim if (old db).placings.row(id) is not none { identical(db, old db) }
  claim if succeeds { db.placings.row(id)?.family == some(result) }
  claim if succeeds and (old db).is_valid() { db.is_valid() }

  if db.placings.get(id) is some(placing) { return placing.family }
  family = new_family(db, edit tx, id)
  db.placings.put(id, Placing { family })
  family
}

fn new_family(db: State, edit tx: Tx, id: Str) -> Family {
  claim if succeeds {
    db.patterns.row(id) is some(pattern) and result.cycle == pattern.details.beats
  }

  claim if succeeds {
    every other_id: Text { db.placings.row(other_id)?.family.id != some(result.id) }
  }

  family = Family { id: tx.new_id(), cycle: access.pattern(db, id).details.beats }

  // A proof doesn't know that the store never gives out an id twice.
  if db.placings.all().values().any(it => it.family.id == family.id) { panic("that id is new") }
  family
}

fn decision(tx: Tx, verdict: Verdict, others: [Entry], reason: Reason) -> Decision {
  other_ids = others.map(other => other.id)
  Decision { verdict, other_ids, reason, director_id: tx.user_id, made_at: tx.now }
}
