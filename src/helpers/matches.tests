// Deciding on matches, by calling the server as the page would, and a book that has some.
import calls { Seen }
import server/scenarios { TestClient }
import ../../share/cycles { Cycle }
import ../../share/entry { Entry }
import ../decisions
import ./accounts { joined }
import ./book { write_down }

pub fn cycle_with(member: TestClient, id: Str) -> Cycle {
  member.send(Server.decisions.cycle_of(id))
}

pub fn link_with(director: TestClient, id: Str, other_id: Str, reason: Str = "") {
  cycle = cycle_with(director, id)
  family = cycle.family_of(other_id) else panic("it's waiting too")
  director.send(Server.decisions.link(id, family.id, Seen.of(cycle), reason))
}

pub fn set_apart(director: TestClient, id: Str, reason: Str = "") {
  director.send(Server.decisions.keep_apart(id, Seen.of(cycle_with(director, id)), reason))
}

pub fn reopen(director: TestClient, id: Str) {
  director.send(Server.decisions.take_back(id, Seen.of(cycle_with(director, id))))
}

fn names(entries: [Entry]) -> Text { entries.map(entry => entry.details.name).join("") }

// "AB|C?D" has A and B linked, C kept apart from them, and D waiting.
pub fn outline(member: TestClient) -> List<Text> {
  member.send(Server.decisions.list()).cycles.map(cycle => {
    "{cycle.families.map(family => names(family.entries)).join("|")}?{names(cycle.waiting)}"
  })
}

// Lola's A, and Rocío's B and C, are one cycle from three starts. Pilar is the director.
pub data Troupe {
  lola: TestClient,
  rocio: TestClient,
  pilar: TestClient,
  a: Text,
  b: Text,
  c: Text,
}

pub fn troupe() -> Troupe {
  (lola, rocio, pilar) = (joined("lola"), joined("rocio"), joined("pilar", :director))
  a = write_down(lola, "A", "Xoo.")
  b = write_down(rocio, "B", "oo.X")
  c = write_down(rocio, "C", ".Xoo")
  Troupe { lola, rocio, pilar, a, b, c }
}
