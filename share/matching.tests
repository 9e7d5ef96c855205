fn shift(mine: Str, theirs: Str) -> Int? { shift_between(cycle.of(mine), cycle.of(theirs)) }

test "a seguiriya is a soleá that starts on its 8" {
  expect shift("ooXooXoXoXoX", "XoXoXooXooXo") == 7
  expect shift("XoXoXooXooXo", "ooXooXoXoXoX") == 5
}

test "near misses don't match" {
  expect shift("Xo.o", "Xo.X") is none   // One soft clap is an accent.
  expect shift("Xo.o", "Xo..") is none   // One soft clap is a silence.
  expect shift("Xo.", ".oX") is none     // It's backward.
  expect shift("Xoo", "XooXoo") is none  // It sounds the same, but is twice as long.
  expect shift("XooXoo", "Xoo") is none
}

test "a cycle that repeats within itself gives its smallest shift" {
  expect shift("XooXoo", "XooXoo") == 0
  expect shift("XooXoo", "oXooXo") == 2
}

test "of six patterns with much the same claps, only two agree on every beat and every and" {
  book = [
    cycle.of("X.o.", ands: ".o.."),
    cycle.of("o.X.", ands: "...o"),
    cycle.of("o.X.", ands: ".o.."),
    cycle.of("X.o."),
    cycle.of("....", ands: "X.o."),
    cycle.of("X..oo..."),
  ]

  for i, mine in book {
    for j, theirs in book {
      expect shift_between(mine, theirs) == if i == j { 0 } else if i + j == 1 { 2 } else { none }
    }
  }
}

// Each beat takes three bytes, and the bar keeps a beat from being found at an and.
fn marks(beats: [Beat]) -> Text {
  beats.map(beat => "|{beat.on_beat.mark}{beat.on_and.mark}").join("")
}

// This is a different way to the same answer: a shifted cycle is found in two turns of the first.
test "the shift is where a pattern is found in the other, written twice" (
  mine: List<Beat>,
  start: u8,
  slip: (u8, Beat)?,
) {
  if mine.is_empty() { return }
  var theirs = started_at(mine, start % mine.size)
  if slip is some((position, beat)) { theirs[position % mine.size] = beat }
  found_at = marks(mine).repeat(2).bytes.find_bytes(marks(theirs))
  expect shift_between(mine, theirs) == found_at.map(at => at / 3)
}
