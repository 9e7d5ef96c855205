// Reading the book, and what a member does to her own patterns.
import calls { Edit, Seen }
import server/backend { Tx, User }
import ../share/cycles
import ../share/details { Details, Teacher }
import ../share/entry { Entry }
import ../share/revision { Revision }
import ./access
import ./state { Pattern, State }
import ./visible { is_visible }

export query list(user: User, db: State) -> List<Entry> {
  claim succeeds and access.is_the_book(db, result) and cycles.have_distinct_ids(result)

  access.entries(db, user)
}

export query one(user: User, db: State, id: Text) -> Entry {
  claim if succeeds { result.id == id and access.is_as_saved(db, result) }

  access.entry(db, user, id)
}

// Returns the new pattern's id.
export mutation add(user: User, edit db: State, edit tx: Tx, details: Details) -> Text {
  claim succeeds == (is_visible(details.name) and is_visible(details.teacher))
  claim if succeeds { db.patterns.row(result)?.details == some(details) }

  visible.check_pattern_names(details)
  id = tx.new_id()
  db.patterns.insert(id, Pattern { contributor_id: user.id, added_at: tx.now, details })
  id
}

// The form for changing a pattern starts from this, so that only its contributor is offered one.
export query own(user: User, db: State, id: Text) -> Details {
  access.own_pattern(db, user, id).details
}

// An Edit can't overwrite a change that she has made on another device.
export mutation update(user: User, edit db: State, id: Text, change: Edit<Revision>) -> Revision {
  claim if succeeds { db.patterns.row(id)?.details == some(result.details()) }
  claim if succeeds {
    (old db).patterns.row(id) is some(was) and result == change.over(Revision.of(was.details))
  }

  claim db.patterns.differs_only_at(old db.patterns, id)

  // New numbers, or new words, leave every decision as it was.
  claim if succeeds
      and (old db).is_valid()
      and (old db).patterns.row(id)?.details.beats == some(result.details().beats) {
    identical(db.placings, old db.placings)
  }

  saved = access.own_pattern(db, user, id)
  revised = change.over(Revision.of(saved.details))
  details = revised.details()
  visible.check_pattern_names(details)
  db.patterns.put(id, Pattern { ..saved, details })
  drop_lapsed_placing(edit db, id)
  revised
}

// Saves her form as `update` does, and gives its teacher to her other patterns that have the old
// spelling. Returns how many were corrected, with this one. That's why it doesn't take an Edit,
// since a mutation that does can only return the saved value.
export mutation correct_teacher(
  user: User,
  edit db: State,
  id: Text,
  seen: Seen<Revision>,
  revised: Revision,
) -> Int {
  // This pattern is saved as she sent it, and the old spelling is the one that it had.
  claim if succeeds {
    (old db).patterns.row(id) is some(was)
      and was.details == seen.value.details()
      and db.patterns.row(id) == some(Pattern { ..was, details: revised.details() })
  }

  // Each of her others with that spelling gets the new name, and the rest keep their teacher.
  claim if succeeds {
    every other_id: Text {
      if other_id != id and (old db).patterns.row(other_id) is some(was) {
        db.patterns.row(other_id)?.details.teacher == some(
          if was.contributor_id == user.id and was.details.teacher == seen.value.teacher {
            revised.teacher
          } else {
            was.details.teacher
          }
        )
      }
    }
  }

  // Whichever of the others it picks, each keeps its decision and all but its teacher.
  claim every other_id: Text {
    other_id == id
      or differ_only_in_teacher((old db).patterns.row(other_id), db.patterns.row(other_id))
  }

  claim db.placings.differs_only_at(old db.placings, id)
  claim if succeeds
      and (old db).is_valid()
      and revised.details().beats == seen.value.details().beats {
    identical(db.placings, old db.placings)
  }

  // The result is how many more patterns credit the new name than did before.
  claim if succeeds {
    result == db.patterns.sum_change(old db.patterns, row => credits(row, revised.teacher))
  }

  // This refuses the call unless what she saw is what's saved.
  _ = update(user, edit db, id, Edit.of(seen.value, revised))
  old_spelling = seen.value.teacher
  if revised.teacher == old_spelling { return 0 }

  other_ids = access.own_ids_crediting(db, user, old_spelling)
  spec before = db.patterns
  for done, other_id in other_ids {
    invariant every any_id: Text {
      db.patterns.row(any_id)
        == if other_ids[..done].has(any_id) {
          before.row(any_id).map(row => taught_by(row, revised.teacher))
        } else {
          before.row(any_id)
        }
    }

    invariant db.patterns.sum_change(before, row => credits(row, revised.teacher)) == done

    var other = access.own_pattern(db, user, other_id)
    visible.check_may_correct(other.details)
    other.details.teacher = revised.teacher
    db.patterns.put(other_id, other)
  }

  other_ids.size + 1
}

spec fn credits(pattern: Pattern, teacher: Str) -> Int {
  if pattern.details.teacher == teacher { 1 } else { 0 }
}

spec fn taught_by(pattern: Pattern, teacher: Teacher) -> Pattern {
  Pattern { ..pattern, details: Details { ..pattern.details, teacher } }
}

spec fn differ_only_in_teacher(before: Pattern?, after: Pattern?) -> Bool {
  was = before else return after is none
  now = after else return false
  now == taught_by(was, now.details.teacher)
}

export mutation remove(user: User, edit db: State, id: Text, seen: Seen<Details>) {
  claim if succeeds { db.patterns.row(id) is none }
  claim db.patterns.differs_only_at(old db.patterns, id)

  if not db.patterns.has(id) { return }
  seen.check_unchanged(access.own_pattern(db, user, id).details)
  db.patterns.remove(id)
  drop_lapsed_placing(edit db, id)
}

// The director decided about a cycle, so a pattern keeps its place for as long as it is that cycle,
// wherever it starts.
fn drop_lapsed_placing(edit db: State, id: Str) {
  placing = db.placings.get(id) else return
  if not placing.fits(db.patterns.get(id)) { db.placings.remove(id) }
}
