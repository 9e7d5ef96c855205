// A book in which Lola has misspelt her teacher's name.
import server/scenarios { TestClient, wait }
import ../../share/details { Details }
import ../patterns
import ./accounts { joined }
import ./book { details_of }
import ./matches { link_with }

pub const as_written: List<Text> = [
  "La Tatti", "La Tatti", "La Tatti", "la tatti", "La Tatti de Madrid", "Manuela",
]

pub const all_corrected: List<Text> = [
  "La Tati", "La Tati", "La Tati", "la tatti", "La Tatti de Madrid", "Manuela",
]

// Lola has A to E and Rocío has F, taught as in `as_written`. The director has linked B with F.
pub data MisspeltBook { lola: TestClient, rocio: TestClient, a: Text, b: Text, c: Text, d: Text }

pub fn misspelt_book() -> MisspeltBook {
  (lola, rocio, pilar) = (joined("lola"), joined("rocio"), joined("pilar", :director))
  var ids = List<Text>()
  for i, marks in ["Xo..", "XXo.o", "Xoo", "Xo", "XXo", "o.oXX"] {
    name = ["A", "B", "C", "D", "E", "F"][i]
    details = Details {
      ..details_of(name, marks, as_written[i]),
      notes: "On {name}",
      tempo: 90 + i,
    }

    ids.push((if name == "F" { rocio } else { lola }).send(Server.patterns.add(details)))
  }

  link_with(pilar, ids[5], ids[1], "One llamada")
  wait(48h)  // so that a new date would show
  MisspeltBook { lola, rocio, a: ids[0], b: ids[1], c: ids[2], d: ids[3] }
}
