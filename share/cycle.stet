// A clapping pattern's beats, which go round and round. The server and the page both use this.

pub table Clap | label: Str | mark: Char {
  silent       | "silent"   | '.'
  soft         | "soft"     | 'o'
  accented     | "accented" | 'X'
}

// Every beat has an "and", halfway to the next. The one after 3 is written "3&".
pub table Half | suffix: Str {
  on_beat      | ""
  on_and       | "&"
}

// A beat together with its and, so that neither can be moved, removed or compared without the
// other. A record of two claps would say the same, but the first three cases are what the book and
// members' unsaved drafts already hold, and one word for a beat keeps a large book's replies small.
pub table Beat          | on_beat: Clap | on_and: Clap {
  silent                | :silent       | :silent
  soft                  | :soft         | :silent
  accented              | :accented     | :silent
  silent_and_soft       | :silent       | :soft
  soft_and_soft         | :soft         | :soft
  accented_and_soft     | :accented     | :soft
  silent_and_accented   | :silent       | :accented
  soft_and_accented     | :soft         | :accented
  accented_and_accented | :accented     | :accented
}

pub fn beat_of(on_beat: Clap, on_and: Clap) -> Beat {
  claim result.on_beat == on_beat and result.on_and == on_and

  Beat.all.first_where(beat => beat.on_beat == on_beat and beat.on_and == on_and) else never
}

pub fn Beat.at(self, half: Half) -> Clap {
  claim (half == :on_beat and result == @on_beat) or (half == :on_and and result == @on_and)

  if half == :on_beat { @on_beat } else { @on_and }
}

// So to compare two beats is to compare both of their claps, and nothing else.
pub proof fn a_beat_is_its_two_claps(one: Beat, other: Beat) {
  claim (one == other) == (one.on_beat == other.on_beat and one.on_and == other.on_and)
  claim (one == :silent) == (one.on_beat == :silent and one.on_and == :silent)
}

pub const min_beats = 2
pub const max_beats = 32

// One turn of a cycle, from the beat on which its contributor starts counting.
pub type Beats = List<Beat>
  where min_beats <= it.size <= max_beats and it.any(beat => beat != :silent),
    "A pattern has 2 to 32 beats, and at least one of them is clapped, on the beat or on its and."

// Whether any and is clapped.
pub fn has_ands(beats: [Beat]) -> Bool { beats.any(beat => beat.on_and != :silent) }

// The halves of each beat that are drawn, in order.
pub fn halves(with_ands: Bool) -> List<Half> {
  if with_ands { [:on_beat, :on_and] } else { [:on_beat] }
}

// Reads beats that are written in the source, such as "X.o" for an accent, a silence and a soft
// clap. Their ands are written in the same way, and are silent if they're left out.
pub fn of(marks: Str, ands: Str? = none) -> Beats {
  on_beats = claps_of(marks)
  on_ands = ands.map(claps_of) else List.filled(on_beats.size, Clap.silent)
  if on_ands.size != on_beats.size { panic("each beat has one and") }
  beats = List.filled_by(on_beats.size, i => beat_of(on_beats[i], on_ands[i]))
  Beats.of(beats) else panic("that isn't a pattern")
}

fn claps_of(marks: Str) -> List<Clap> {
  var claps = List<Clap>()
  for mark in marks.chars {
    claps.push(Clap.all.first_where(clap => clap.mark == mark) else panic("that isn't a clap"))
  }

  claps
}
