// Sorts the book's entries into cycles, and each cycle into the families that the director has
// made. Entries in one family are linked as variants, and those in different families are kept
// apart. So no two decisions can contradict each other.
part proofs/cycles

import ./cycle { Beat, Beats }
import ./entry { Decision, Entry }
import ./matching { matches, standard_rotation }

pub data Family { key id: Text, entries: List<Entry> }

// All the entries that match one another. `waiting` has those that the director hasn't decided on.
// `beats` are the oldest entry's. `id` is the standard rotation, which doesn't depend on any
// entry.
pub data Cycle { key id: List<Beat>, beats: Beats, families: List<Family>, waiting: List<Entry> }

pub type Relation = linked | kept_apart | undecided

// `book` has to be in order, with the oldest entry first, as does what's returned.
pub fn all(book: [Entry]) -> List<Cycle> {
  // No cycle is missed, and none is listed twice.
  claim every entry in book {
    any cycle in result { matches(cycle.beats, entry.details.beats) }
  }

  claim every later in 0..result.size {
    every earlier in 0..later { not matches(result[earlier].beats, result[later].beats) }
  }

  // Each has every entry that matches it, and no other.
  claim every cycle in result { cycle.sorts(entries_like(book, cycle.beats)) }

  groups = by_standard_rotation(book)
  proof groups_are_the_cycles(book, groups)
  groups.values().map(entries => sort_out(entries[0], entries))
}

// Returns none if nobody has written these beats down, from any start.
pub fn find(book: [Entry], beats: Beats) -> Cycle? {
  claim (result is none) == every entry in book { not matches(beats, entry.details.beats) }
  claim if result is some(cycle) { cycle.sorts(entries_like(book, beats)) }

  entries = matching_entries(book, beats)
  sort_out(try entries.first(), entries)
}

pub fn matching_entries(book: [Entry], beats: [Beat]) -> List<Entry> {
  claim result == entries_like(book, beats)
  claim every entry in result { matches(beats, entry.details.beats) }
  claim every entry in book {
    if matches(beats, entry.details.beats) { result.has(entry) }
  }

  book.filter(entry => matches(beats, entry.details.beats))
}

// This goes through the book just once, since a member can make it as long as she likes.
fn by_standard_rotation(book: [Entry]) -> Map<List<Beat>, List<Entry>> {
  claim are_groups_of(result, book)

  var groups = Map<List<Beat>, List<Entry>>()
  for done, entry in book {
    invariant are_groups_of(groups, book[..done])

    proof group_grows(book, done)
    groups.get_or_insert(standard_rotation(entry.details.beats), []).push(entry)
  }

  groups
}

fn sort_out(oldest: Entry, entries: [Entry]) -> Cycle {
  proved require entries.first() == some(oldest)
  claim result.sorts(entries)

  var families = List<Family>(), waiting = List<Entry>()
  for done, entry in entries {
    invariant waiting == placed_in(entries[..done], none)
    invariant are_families_of(families, entries[..done])

    id = entry.family_id else {
      waiting.push(entry)
      continue
    }

    match families.find_where(family => family.id == id) {
      some(index) => families[index].entries.push(entry)
      none => families.push(Family { id, entries: [entry] })
    }
  }

  prove families.is_empty() == every entry in entries { entry.family_id is none } by {
    if families.first() is some(family) { prove entries.has(family.entries[0]) }
  }

  // Until the first decision, the oldest entry is the one that the others are compared with.
  if families.is_empty() {
    families.push(Family { id: oldest.id, entries: [waiting.remove(0)] })
  }

  beats = oldest.details.beats
  Cycle { id: standard_rotation(beats), beats, families, waiting }
}

// The entries that are in a family, and so aren't waiting.
pub fn Cycle.settled(self) -> List<Entry> {
  claim every entry in result {
    any family in @families { family.entries.has(entry) }
  }

  claim every family in @families {
    every entry in family.entries { result.has(entry) }
  }

  @families.flat_map(family => family.entries)
}

pub fn Cycle.entries(self) -> List<Entry> { @settled() + @waiting }

pub fn Cycle.family_of(self, id: Str) -> Family? {
  @families.first_where(family => family.entries.any(entry => entry.id == id))
}

pub fn Cycle.relation(self, one_id: Str, other_id: Str) -> Relation {
  one = @family_of(one_id) else return :undecided
  other = @family_of(other_id) else return :undecided
  if one.id == other.id { :linked } else { :kept_apart }
}

// The director's reason is about certain other patterns. Once they've all gone or been moved, it
// would only mislead, so this gives none.
pub fn Cycle.decision_on(self, entry: Entry) -> Decision? {
  is_borne_out = @families.any(family => family.entries.any(other => @still_stands(entry, other)))
  if is_borne_out { entry.decision } else { none }
}

// Returns the decision that explains how these two stand, whichever of them it was made on.
pub fn Cycle.decision_between(self, one: Entry, other: Entry) -> Decision? {
  // It's a decision on one of the two, and neither has been decided on since.
  claim if result is some(shown) {
    (result == one.decision or result == other.decision) and every entry in [one, other] {
      if entry.decision is some(made) { made.made_at <= shown.made_at }
    }
  }

  if @still_stands(one, other) { return one.decision }
  if @still_stands(other, one) { other.decision } else { none }
}

// Whether the decision on `entry` was about `other`, which hasn't moved since. If it has left its
// family and come back, it has a later decision of its own.
fn Cycle.still_stands(self, entry: Entry, other: Entry) -> Bool {
  decision = entry.decision else return false
  if other.decision is some(others) and others.made_at > decision.made_at { return false }
  decided: Relation = if decision.verdict == :linked { :linked } else { :kept_apart }
  decision.other_ids.has(other.id) and @relation(entry.id, other.id) == decided
}

// ## What the claims mean

// This cycle holds just these entries, which have the oldest first, and shows the director's
// decisions about them.
pub spec fn Cycle.sorts(self, entries: [Entry]) -> Bool {
  oldest = entries.first() else return false
  @id == standard_rotation(oldest.details.beats)
    and @beats == oldest.details.beats
    and if every entry in entries { entry.family_id is none } {
      @families.size == 1
        and @families[0].id == oldest.id
        and @families[0].entries == entries[..1]
        and @waiting == entries[1..]
    } else {
      are_families_of(@families, entries) and @waiting == placed_in(entries, none)
    }
}

// Each family that the director has put one of these entries in is listed once, with all of its own
// entries and no others.
pub spec fn are_families_of(families: [Family], entries: [Entry]) -> Bool {
  (every family in families {
    family.entries.size > 0 and family.entries == placed_in(entries, some(family.id))
  })
    and (every later in 0..families.size {
      every earlier in 0..later { families[earlier].id != families[later].id }
    })
    and every entry in entries {
      if entry.family_id is some(id) {
        any family in families { family.id == id }
      }
    }
}

pub spec fn placed_in(entries: [Entry], family_id: Text?) -> [Entry] {
  entries.filter(entry => entry.family_id == family_id)
}

pub spec fn entries_like(book: [Entry], beats: [Beat]) -> [Entry] {
  book.filter(entry => matches(beats, entry.details.beats))
}

pub spec fn Cycle.holds(self, entry: Entry) -> Bool {
  @waiting.has(entry) or any family in @families { family.entries.has(entry) }
}

// Each entry is where its `family_id` says, apart from one that's alone before the first decision.
pub spec fn Cycle.is_as_placed(self) -> Bool {
  (every entry in @waiting { entry.family_id is none })
    and @families.size > 0
    and every family in @families {
      family.entries.size > 0 and every entry in family.entries {
        entry.family_id == some(family.id)
          or (entry.family_id is none and @families.size == 1 and family.entries.size == 1)
      }
    }
}

pub spec fn have_distinct_ids(entries: [Entry]) -> Bool {
  every i, one in entries {
    every j, other in entries { i == j or one.id != other.id }
  }
}

// ## What follows from them

// So what's proved below holds of each cycle of a book that lists no pattern twice.
pub proof fn a_search_repeats_no_id(book: [Entry], beats: [Beat]) {
  require have_distinct_ids(book)
  claim have_distinct_ids(entries_like(book, beats))
}

// A cycle has the same id in any two books, whichever of its entries they have, and no other cycle
// has that id. It's the key of the cycle's card on Matches, so a card outlasts any of its patterns.
pub proof fn a_cycle_keeps_its_id(before: Cycle, was: [Entry], after: Cycle, is_now: [Entry]) {
  require before.sorts(was), after.sorts(is_now)
  claim (before.id == after.id) == matches(before.beats, after.beats)

  matching.matches_have_one_standard_rotation(before.beats, after.beats)
}

// Sorting a cycle loses no entry, and adds none.
pub proof fn a_cycle_lists_its_entries(cycle: Cycle, entries: [Entry], entry: Entry) {
  require cycle.sorts(entries)
  claim cycle.holds(entry) == entries.has(entry)
  claim cycle.entries().has(entry) == entries.has(entry)
}

pub proof fn families_are_as_placed(cycle: Cycle, entries: [Entry]) {
  require cycle.sorts(entries)
  claim cycle.is_as_placed()
}

// No two patterns are both linked and kept apart, which would take one of them in two families. Nor
// is one both decided and waiting.
pub proof fn an_entry_is_in_one_place(cycle: Cycle, entries: [Entry], entry: Entry) {
  require cycle.sorts(entries), have_distinct_ids(entries)
  claim every i, one in cycle.families {
    if one.entries.has(entry) {
      not cycle.waiting.has(entry)
        and every j, other in cycle.families { i == j or not other.entries.has(entry) }
    }
  }
}

// Two patterns are shown as linked or kept apart just when the director has decided so, whichever
// of them is looked at first. The book never decides by itself.
pub proof fn relations_are_the_directors(cycle: Cycle, entries: [Entry], one: Entry, other: Entry) {
  require cycle.sorts(entries), have_distinct_ids(entries)
  require entries.has(one), entries.has(other), one != other
  claim cycle.relation(one.id, other.id) == match (one.family_id, other.family_id) {
    (some(ones), some(others)) => if ones == others { :linked } else { :kept_apart }
    else => :undecided
  }
}
