// Arranges the book for reading, with linked variants on one card.
import text_search
import ../../share/cycles { Cycle }
import ../../share/details { Palo }
import ../../share/entry { Entry }
import ../../share/matching { matches }

// `entries` has one entry, or a family of variants with the oldest first.
pub data Card { key id: Text, entries: List<Entry>, is_waiting: Bool }

pub data Filter { search: Text, palo: Palo?, is_only_mine: Bool }

// The cards are in order of name.
pub fn cards(entries: [Entry]) -> List<Card> {
  // No pattern is left out, and only those that the director has linked share a card.
  claim every entry in entries {
    any card in result { card.entries.has(entry) }
  }

  claim every card in result { card.is_one_family() }

  found = cycles.all(entries)
  prove every cycle in found { cycle.is_as_placed() }

  prove every entry in entries {
    any cycle in found { cycle.holds(entry) }
  } by {
    if found.first_where(it => matches(it.beats, entry.details.beats)) is some(cycle) {
      cycles.a_cycle_lists_its_entries(cycle, cycles.entries_like(entries, cycle.beats), entry)
    }
  }

  var listed = found.flat_map(cards_of)
  prove every entry in entries {
    any card in listed { card.entries.has(entry) }
  }

  listed.sort_by(card => text_search.fold(card.entries[0].details.name))
  listed
}

fn cards_of(cycle: Cycle) -> List<Card> {
  claim every entry: Entry {
    if cycle.holds(entry) {
      any card in result { card.entries.has(entry) }
    }
  }

  claim if cycle.is_as_placed() {
    every card in result { card.is_one_family() }
  }

  cycle.families.map(it => Card { id: it.entries[0].id, entries: it.entries, is_waiting: false })
    + cycle.waiting.map(entry => Card { id: entry.id, entries: [entry], is_waiting: true })
}

spec fn Card.is_one_family(self) -> Bool {
  @entries.size == 1 or every entry in @entries {
    entry.family_id is not none and entry.family_id == @entries[0].family_id
  }
}

// Names each palo that the card's contributors have put it under.
pub fn Card.palos(self) -> Text {
  palos = Palo.all.filter(palo => @entries.any(entry => entry.details.palo == palo))
  palos.map(palo => Text(palo.label)).join(", ")
}

// Each word of a search can be in any part of an entry. Case and accents don't matter.
pub fn Filter.finds(self, entry: Entry) -> Bool {
  details = entry.details
  words =
    "{details.name} {details.palo.label} {details.teacher} {entry.contributor} {details.notes}"
  (entry.is_mine or not @is_only_mine)
    and (@palo is none or @palo == details.palo)
    and @search.words().list().all(word => text_search.contains(words, word))
}
