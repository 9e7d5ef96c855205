// Adding, changing and removing patterns, by calling the server as the page would.
import calls { Edit, ExportCall, Seen }
import server/scenarios { TestClient }
import ../../share/cycle
import ../../share/details { Details, Palo }
import ../../share/revision { Revision }
import ../patterns

pub fn details_of(name: Str, marks: Str, teacher: Str = "Manuela", ands: Str? = none) -> Details {
  Details { name, palo: :solea, teacher, beats: cycle.of(marks, ands: ands) }
}

// Adds a pattern, and returns its id.
pub fn write_down(
  member: TestClient,
  name: Str,
  marks: Str,
  ands: Str? = none,
  first_number: Int = 1,
  teacher: Str = "Manuela",
  palo: Palo = :solea,
  notes: Str = "",
) -> Text {
  details = Details { ..details_of(name, marks, teacher, ands: ands), first_number, palo, notes }
  member.send(Server.patterns.add(details))
}

pub fn edit_of(was: Details, now: Details) -> Edit<Revision> {
  Edit.of(Revision.of(was), Revision.of(now))
}

// Changes just what's given, except that new `marks` come with `ands`, or else with silent ones.
pub fn revise(
  member: TestClient,
  id: Str,
  marks: Str? = none,
  ands: Str? = none,
  first_number: Int? = none,
  teacher: Str? = none,
) {
  saved = member.send(Server.patterns.one(id)).details
  revised = Details {
    ..saved,
    beats: marks.map(it => cycle.of(it, ands: ands)) else saved.beats,
    first_number: first_number else saved.first_number,
    teacher: teacher else saved.teacher,
  }

  _ = member.send(Server.patterns.update(id, edit_of(saved, revised)))
}

// The call that a ticked form sends, if it began from `was` and only its teacher has changed.
pub fn correction(id: Str, was: Details, teacher: Str) -> ExportCall<Int> {
  Server.patterns.correct_teacher(
    id,
    Seen.of(Revision.of(was)),
    Revision.of(Details { ..was, teacher }),
  )
}

// Corrects the teacher on this pattern and her others, and returns how many that was.
pub fn correct(member: TestClient, id: Str, teacher: Str) -> Int {
  member.send(correction(id, member.send(Server.patterns.one(id)).details, teacher))
}

pub fn take_out(member: TestClient, id: Str) {
  member.send(Server.patterns.remove(id, Seen.of(member.send(Server.patterns.one(id)).details)))
}

// The oldest pattern's is first.
pub fn teachers(member: TestClient) -> List<Text> {
  member.send(Server.patterns.list()).map(entry => Text(entry.details.teacher))
}
