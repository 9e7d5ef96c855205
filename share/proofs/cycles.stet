// Lemmas for the claims in cycles.stet.
part of cycles

spec fn group_of(entries: [Entry], rotation: [Beat]) -> [Entry] {
  entries.filter(entry => standard_rotation(entry.details.beats) == rotation)
}

// Each entry is under its standard rotation, in the book's order, and no group is empty.
spec fn are_groups_of(groups: Map<List<Beat>, List<Entry>>, entries: [Entry]) -> Bool {
  (every rotation, group in groups { group.size > 0 and group == group_of(entries, rotation) })
    and every entry in entries { groups.has(standard_rotation(entry.details.beats)) }
}

proof fn group_grows(entries: [Entry], done: Int) {
  require 0 <= done < entries.size
  claim every rotation: List<Beat> {
    group_of(entries[..done + 1], rotation)
      == if standard_rotation(entries[done].details.beats) == rotation {
        group_of(entries[..done], rotation) + [entries[done]]
      } else {
        group_of(entries[..done], rotation)
      }
  }
}

proof fn a_group_is_a_cycle(book: [Entry], rotation: [Beat], group: [Entry]) {
  require group.size > 0 and group == group_of(book, rotation)
  claim standard_rotation(group[0].details.beats) == rotation
  claim group == entries_like(book, group[0].details.beats)

  beats = group[0].details.beats
  prove every entry in book {
    matches(beats, entry.details.beats) == (standard_rotation(entry.details.beats) == rotation)
  } by {
    matching.matches_have_one_standard_rotation(beats, entry.details.beats)
  }
}

proof fn groups_are_the_cycles(book: [Entry], groups: Map<List<Beat>, List<Entry>>) {
  require are_groups_of(groups, book)
  claim every group in groups.values() {
    group.size > 0 and group == entries_like(book, group[0].details.beats)
  }

  claim every entry in book {
    any group in groups.values() { matches(group[0].details.beats, entry.details.beats) }
  }

  claim every later in 0..groups.size {
    every earlier in 0..later {
      not matches(
        groups.values()[earlier][0].details.beats,
        groups.values()[later][0].details.beats,
      )
    }
  }

  (rotations, lists) = (groups.keys(), groups.values())
  prove every i in 0..groups.size {
    lists[i].size > 0
      and standard_rotation(lists[i][0].details.beats) == rotations[i]
      and lists[i] == entries_like(book, lists[i][0].details.beats)
  } by {
    a_group_is_a_cycle(book, rotations[i], lists[i])
  }

  prove every entry in book {
    any group in lists { matches(group[0].details.beats, entry.details.beats) }
  } by {
    if rotations.find(standard_rotation(entry.details.beats)) is some(i) {
      matching.matches_have_one_standard_rotation(lists[i][0].details.beats, entry.details.beats)
    }
  }
}
