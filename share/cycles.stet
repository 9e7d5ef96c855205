// Sorts the book's entries into cycles, and each cycle into the families that the director has
// made. Entries in one family are linked as variants, and those in different families are kept
// apart. So no two decisions can contradict each other.
import ./cycle { Beat, Beats }
import ./entry { Decision, Entry }
import ./matching { matches }

pub data Family { key id: Text, entries: List<Entry> }

// All the entries that match one another. `waiting` has those that the director hasn't decided on.
// `id` and `beats` are the oldest entry's.
pub data Cycle { key id: Text, beats: Beats, families: List<Family>, waiting: List<Entry> }

pub type Relation = linked | kept_apart | undecided

// `book` has to be in order, with the oldest entry first, as does what's returned.
pub fn all(book: [Entry]) -> List<Cycle> {
  oldest_of_each(book).map(oldest => sort_out(oldest, matching_entries(book, oldest.details.beats)))
}

// Returns none if nobody has written these beats down, from any start.
pub fn find(book: [Entry], beats: Beats) -> Cycle? {
  entries = matching_entries(book, beats)
  sort_out(try entries.first(), entries)
}

pub fn matching_entries(book: [Entry], beats: [Beat]) -> List<Entry> {
  claim every entry in result { matches(beats, entry.details.beats) }
  claim every entry in book {
    if matches(beats, entry.details.beats) { result.has(entry) }
  }

  book.filter(entry => matches(beats, entry.details.beats))
}

fn oldest_of_each(book: [Entry]) -> List<Entry> {
  // No cycle is missed, and none is listed twice.
  claim every entry in book {
    any oldest in result { is_same_cycle(oldest, entry) }
  }

  claim every later in 0..result.size {
    every earlier in 0..later { not is_same_cycle(result[earlier], result[later]) }
  }

  var found = List<Entry>()
  for entry in book {
    if not found.any(older => is_same_cycle(older, entry)) { found.push(entry) }
  }

  found
}

fn is_same_cycle(a: Entry, b: Entry) -> Bool { matches(a.details.beats, b.details.beats) }

fn sort_out(oldest: Entry, entries: [Entry]) -> Cycle {
  var families = List<Family>(), waiting = List<Entry>()
  for entry in entries {
    id = entry.family_id else {
      waiting.push(entry)
      continue
    }

    match families.find_where(family => family.id == id) {
      some(index) => families[index].entries.push(entry)
      none => families.push(Family { id, entries: [entry] })
    }
  }

  // Until the first decision, the oldest entry is the one that the others are compared with.
  if families.is_empty() {
    families.push(Family { id: oldest.id, entries: [waiting.remove(0)] })
  }

  Cycle { id: oldest.id, beats: oldest.details.beats, families, waiting }
}

// The entries that are in a family, and so aren't waiting.
pub fn Cycle.settled(self) -> List<Entry> { @families.flat_map(family => family.entries) }

pub fn Cycle.entries(self) -> List<Entry> { @settled() + @waiting }

pub fn Cycle.family_of(self, id: Str) -> Family? {
  @families.first_where(family => family.entries.any(entry => entry.id == id))
}

pub fn Cycle.relation(self, one_id: Str, other_id: Str) -> Relation {
  one = @family_of(one_id) else return :undecided
  other = @family_of(other_id) else return :undecided
  if one.id == other.id { :linked } else { :kept_apart }
}

// The director's reason is about certain other patterns. Once they've all gone or been moved, it
// would only mislead, so this gives none.
pub fn Cycle.decision_on(self, entry: Entry) -> Decision? {
  decision = try entry.decision
  if decision.other_ids.any(id => @still_stands(entry, id)) { decision } else { none }
}

// Returns the decision that explains how these two stand, whichever of them it was made on.
pub fn Cycle.decision_between(self, one: Entry, other: Entry) -> Decision? {
  if @still_stands(one, other.id) { return one.decision }
  if @still_stands(other, one.id) { other.decision } else { none }
}

fn Cycle.still_stands(self, entry: Entry, other_id: Str) -> Bool {
  decision = entry.decision else return false
  decided: Relation = if decision.verdict == :linked { :linked } else { :kept_apart }
  decision.other_ids.any(id => id == other_id) and @relation(entry.id, other_id) == decided
}
