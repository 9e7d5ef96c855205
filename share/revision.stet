// A saved pattern, as the form for changing it holds it and sends it.
import ./counting { is_beat_number }
import ./cycle { Beats }
import ./details { Details, Notes, Palo, PatternName, Teacher, Tempo }

// The message is the one on Details, as patterns.tests checks, since a `where` can't share one.
pub data CountedBeats { beats: Beats, first_number: Int }
  where is_beat_number(first_number, beats.size),
    "Number the first beat from 1 to the pattern's length."

// A form merges two devices' changes field by field, even inside a record, but takes a list whole
// from one or the other. So the beats and their first number are the only item of a list.
//
// Members' unsaved drafts are stored by these fields' names, so renaming one would lose them.
pub data Revision {
  name: PatternName,
  palo: Palo,
  teacher: Teacher,
  claps: List<CountedBeats>,
  tempo: Tempo,
  notes: Notes,
} where claps.size == 1

pub fn Revision.of(details: Details) -> Revision {
  claim result.details() == details

  Details { name, palo, teacher, beats, tempo, notes, first_number } = details
  Revision { name, palo, teacher, claps: [CountedBeats { beats, first_number }], tempo, notes }
}

pub fn Revision.details(self) -> Details {
  Revision { name, palo, teacher, claps, tempo, notes } = self
  CountedBeats { beats, first_number } = claps[0]
  Details { name, palo, teacher, beats, tempo, notes, first_number }
}
