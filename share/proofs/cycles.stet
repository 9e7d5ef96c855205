// Lemmas for the claims in cycles.stet.
part of cycles

proof fn placed_in_grows(entries: [Entry], done: Int) {
  require 0 <= done < entries.size
  claim every id: Text? {
    placed_in(entries[..done + 1], id)
      == if entries[done].family_id == id {
        placed_in(entries[..done], id) + [entries[done]]
      } else {
        placed_in(entries[..done], id)
      }
  }
}

proof fn is_first_of_its_cycle(book: [Entry], at: Int, found: [Entry]) {
  require 0 <= at < book.size
  require every seen in book[..at] {
    any oldest in found { is_same_cycle(oldest, seen) }
  }

  require every oldest in found { not is_same_cycle(oldest, book[at]) }
  claim entries_like(book, book[at].details.beats).first() == some(book[at])

  beats = book[at].details.beats
  prove every seen in book[..at] { not matches(beats, seen.details.beats) } by {
    if found.first_where(oldest => is_same_cycle(oldest, seen)) is some(oldest) {
      matching.matching_is_mutual(beats, seen.details.beats)
      matching.matching_carries_over(oldest.details.beats, seen.details.beats, beats)
    }
  }
}
