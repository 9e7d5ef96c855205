// Arranges the book for reading, with linked variants on one card.
import text_search
import ../../share/cycles
import ../../share/details { Palo }
import ../../share/entry { Entry }

// `entries` has one entry, or a family of variants with the oldest first.
pub data Card { key id: Text, entries: List<Entry>, is_waiting: Bool }

pub data Filter { search: Text, palo: Palo?, is_only_mine: Bool }

// The cards are in order of name.
pub fn cards(entries: [Entry]) -> List<Card> {
  var found = List<Card>()
  for cycle in cycles.all(entries) {
    for family in cycle.families {
      found.push(Card { id: family.entries[0].id, entries: family.entries, is_waiting: false })
    }

    for entry in cycle.waiting {
      found.push(Card { id: entry.id, entries: [entry], is_waiting: true })
    }
  }

  found.sort_by(card => text_search.fold(card.entries[0].details.name))
  found
}

// Names each palo that the card's contributors have put it under.
pub fn Card.palos(self) -> Text {
  palos = Palo.all.filter(palo => @entries.any(entry => entry.details.palo == palo))
  palos.map(palo => Text(palo.label)).join(", ")
}

// Each word of a search can be in any part of an entry. Case and accents don't matter.
pub fn Filter.finds(self, entry: Entry) -> Bool {
  details = entry.details
  words =
    "{details.name} {details.palo.label} {details.teacher} {entry.contributor} {details.notes}"
  (entry.is_mine or not @is_only_mine)
    and (@palo is none or @palo == details.palo)
    and @search.words().list().all(word => text_search.contains(words, word))
}
