// Lemmas for the claims in cycles.stet.
part of cycles

spec fn counted_as(entries: [Entry], count: [Beat]) -> [Entry] {
  entries.filter(entry => standard_count(entry.details.beats) == count)
}

// Each entry is under its standard count, in the book's order, and no group is empty.
spec fn are_groups_of(groups: Map<List<Beat>, List<Entry>>, entries: [Entry]) -> Bool {
  (every count, group in groups { group.size > 0 and group == counted_as(entries, count) })
    and every entry in entries { groups.has(standard_count(entry.details.beats)) }
}

proof fn counted_as_grows(entries: [Entry], done: Int) {
  require 0 <= done < entries.size
  claim every count: List<Beat> {
    counted_as(entries[..done + 1], count)
      == if standard_count(entries[done].details.beats) == count {
        counted_as(entries[..done], count) + [entries[done]]
      } else {
        counted_as(entries[..done], count)
      }
  }
}

proof fn a_group_is_a_cycle(book: [Entry], count: [Beat], group: [Entry]) {
  require group.size > 0 and group == counted_as(book, count)
  claim standard_count(group[0].details.beats) == count
  claim group == entries_like(book, group[0].details.beats)

  beats = group[0].details.beats
  prove every entry in book {
    matches(beats, entry.details.beats) == (standard_count(entry.details.beats) == count)
  } by {
    matching.matches_have_one_standard_count(beats, entry.details.beats)
  }
}

proof fn groups_are_the_cycles(book: [Entry], groups: Map<List<Beat>, List<Entry>>) {
  require are_groups_of(groups, book)
  claim every group in groups.values() {
    group.size > 0 and group == entries_like(book, group[0].details.beats)
  }

  claim every entry in book {
    any group in groups.values() { matches(group[0].details.beats, entry.details.beats) }
  }

  claim every later in 0..groups.size {
    every earlier in 0..later {
      not matches(
        groups.values()[earlier][0].details.beats,
        groups.values()[later][0].details.beats,
      )
    }
  }

  (counts, lists) = (groups.keys(), groups.values())
  prove every i in 0..groups.size {
    lists[i].size > 0
      and standard_count(lists[i][0].details.beats) == counts[i]
      and lists[i] == entries_like(book, lists[i][0].details.beats)
  } by {
    a_group_is_a_cycle(book, counts[i], lists[i])
  }

  prove every entry in book {
    any group in lists { matches(group[0].details.beats, entry.details.beats) }
  } by {
    if counts.find(standard_count(entry.details.beats)) is some(i) {
      matching.matches_have_one_standard_count(lists[i][0].details.beats, entry.details.beats)
    }
  }
}
