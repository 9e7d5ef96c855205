// A clapping pattern's beats, which go round and round. The server and the page both use this.

pub table Beat | label: Str | mark: Char {
  silent       | "silent"   | '.'
  soft         | "soft"     | 'o'
  accented     | "accented" | 'X'
}

pub const min_beats = 2
pub const max_beats = 32

// One turn of a cycle, from the beat on which its contributor starts counting.
pub type Beats = List<Beat>
  where min_beats <= it.size <= max_beats and it.any(beat => beat != :silent),
    "A pattern has 2 to 32 beats, and at least one of them is clapped."

// Reads beats that are written in the source, such as "X.o" for an accent, a silence and a soft
// clap.
pub fn of(marks: Str) -> Beats {
  var beats = List<Beat>()
  for mark in marks.chars {
    beats.push(Beat.all.first_where(beat => beat.mark == mark) else panic("that isn't a beat"))
  }

  Beats.of(beats) else panic("that isn't a pattern")
}
