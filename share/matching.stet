// Recognizing the same cycle when it's counted from a different beat.
import ./cycle { Beat, Beats, Clap, Half }

// The brief's rule. The two have the same length, and if `theirs` starts `shift` beats into `mine`,
// every beat agrees. A Beat holds its and, so those agree too.
pub spec fn agree_at(mine: [Beat], theirs: [Beat], shift: Int) -> Bool {
  mine.size == theirs.size
    and 0 <= shift < mine.size
    and every i in 0..mine.size { theirs[i] == mine[around(i + shift, mine.size)] }
}

// A position that's past the end of a cycle is in its second turn.
spec fn around(position: Int, size: Int) -> Int {
  if position < size { position } else { position - size }
}

// Returns how many beats into `mine` the other pattern starts, or none if they don't match. A cycle
// that repeats within itself agrees at several shifts, and this gives the smallest.
pub fn shift_between(mine: [Beat], theirs: [Beat]) -> Int? {
  claim if result is some(found) {
    agree_at(mine, theirs, found) and every shift in 0..found { not agree_at(mine, theirs, shift) }
  } else {
    every shift: Int { not agree_at(mine, theirs, shift) }
  }

  if mine.size != theirs.size { return none }
  for shift in 0..mine.size {
    if is_started_at(mine, theirs, shift) { return shift }
  }

  none
}

pub fn matches(mine: [Beat], theirs: [Beat]) -> Bool {
  claim result == any shift: Int { agree_at(mine, theirs, shift) }
  claim if mine == theirs and not mine.is_empty() { result }

  shift_between(mine, theirs) is not none
}

// This compares two pairs of slices, so that searching the book builds no lists.
fn is_started_at(mine: [Beat], theirs: [Beat], shift: Int) -> Bool {
  proved require mine.size == theirs.size and 0 <= shift < mine.size
  claim result == agree_at(mine, theirs, shift)

  rest = mine.size - shift
  mine[shift..] == theirs[..rest] and mine[..shift] == theirs[rest..]
}

// Returns a rotation of the beats, which is the same cycle started `shift` beats further on.
pub fn started_at(beats: [Beat], shift: Int) -> List<Beat> {
  require 0 <= shift < beats.size
  claim agree_at(beats, result, shift)

  beats[shift..] + beats[..shift]
}

// Of all the rotations of a cycle, returns the one that's first in alphabetical order. Two patterns
// match exactly when this is the same for both, so a book can be sorted into cycles in one pass.
pub fn standard_rotation(beats: Beats) -> List<Beat> {
  claim matches(beats, result)
  claim every shift in 0..beats.size { not (spelled(started_at(beats, shift)) < spelled(result)) }

  var best = 0, least = spelled(beats)
  for shift in 1..beats.size {
    invariant 0 <= best < beats.size and least == spelled(started_at(beats, best))
    invariant every earlier in 0..shift { not (spelled(started_at(beats, earlier)) < least) }

    spelling = spelled(started_at(beats, shift))
    if spelling < least { (best, least) = (shift, spelling) }
  }

  started_at(beats, best)
}

// Beats have no order of their own, and bytes do.
fn spelled(beats: [Beat]) -> List<u8> { beats.map(beat => u8(Int(beat))) }

// ## What follows from the rule

// It makes no difference which of the two is looked at first.
pub proof fn matching_is_mutual(a: [Beat], b: [Beat]) {
  claim if matches(a, b) { matches(b, a) }

  if shift_between(a, b) is some(shift) {
    prove agree_at(b, a, if shift == 0 { 0 } else { a.size - shift })
  }
}

// So the book falls into cycles, and comparing a pattern with one entry of each is enough.
pub proof fn matching_carries_over(a: [Beat], b: [Beat], c: [Beat]) {
  claim if matches(a, b) and matches(b, c) { matches(a, c) }

  if shift_between(a, b) is some(first) and shift_between(b, c) is some(second) {
    prove agree_at(a, c, around(first + second, a.size))
  }
}

// A match never passes off one kind of beat as another, or loses a clap.
pub proof fn a_match_has_the_same_claps(a: [Beat], b: [Beat], kind: Beat) {
  claim if matches(a, b) {
    a.count(beat => beat == kind) == b.count(beat => beat == kind)
  }

  if shift_between(a, b) is some(shift) { prove b == a[shift..] + a[..shift] }
}

// Nor does it take a clap on an and for one on a beat. That goes for `started_at` too, since what
// it gives is a match.
pub proof fn a_match_keeps_beats_and_ands_apart(a: [Beat], b: [Beat], half: Half, kind: Clap) {
  claim if matches(a, b) {
    a.count(beat => beat.at(half) == kind) == b.count(beat => beat.at(half) == kind)
  }

  if shift_between(a, b) is some(shift) { prove b == a[shift..] + a[..shift] }
}

pub proof fn matches_have_one_standard_rotation(a: Beats, b: Beats) {
  claim matches(a, b) == (standard_rotation(a) == standard_rotation(b))

  (of_a, of_b) = (standard_rotation(a), standard_rotation(b))
  if of_a == of_b {
    matching_is_mutual(b, of_b)
    matching_carries_over(a, of_a, b)
  }

  // Each is a rotation of the other pattern too, so neither can come before the other.
  if matches(a, b) {
    matching_is_mutual(a, b)
    matching_carries_over(a, b, of_b)
    matching_carries_over(b, a, of_a)
    if shift_between(a, of_b) is some(shift) { prove of_b == started_at(a, shift) }
    if shift_between(b, of_a) is some(shift) { prove of_a == started_at(b, shift) }
    prove spelled(of_a) == spelled(of_b)
    prove every i in 0..of_a.size { spelled(of_a)[i] == spelled(of_b)[i] and of_a[i] == of_b[i] }
  }
}
