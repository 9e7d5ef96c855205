// Lemmas for the claims in access.stet.
part of access

proof fn found_is_the_cycle(db: State, id: Str, book: [Entry], cycle: Cycle) {
  require is_the_book(db, book)
  require db.patterns.row(id) is some(saved)
    and cycle.sorts(cycles.entries_like(book, saved.details.beats))
  claim is_cycle_of(db, id, cycle)

  if db.patterns.row(id) is some(saved) {
    beats = saved.details.beats
    alike = cycles.entries_like(book, beats)

    // The cycle holds just the entries that match, each where it was placed.
    cycles.families_are_as_placed(cycle, alike)
    prove every entry: Entry { cycle.holds(entry) == alike.has(entry) } by {
      cycles.a_cycle_lists_its_entries(cycle, alike, entry)
    }

    prove every other_id: Text {
      if db.patterns.row(other_id) is some(other) and matches(beats, other.details.beats) {
        any entry: Entry { cycle.holds(entry) and entry.id == other_id }
      }
    } by {
      if book.first_where(entry => entry.id == other_id) is some(entry) { prove cycle.holds(entry) }
    }
  }
}
