import ./matching

fn laid(first: Str, second: Str, delay: Int = 0) -> Overlay {
  lay(cycle.of(first), cycle.of(second), Spot { position: delay })
}

// These are numbered from 1.
fn beats_with(overlay: Overlay, wanted: Meeting) -> List<Int> {
  overlay.spots_with(wanted).filter(spot => spot.half == :on_beat).map(spot => spot.position + 1)
}

fn names(spots: [Spot]) -> Text {
  spots.map(it => "{it.position + 1}{it.half.suffix}").join(" ")
}

test "each pair of beats meets in its own way" {
  overlay = laid("XXXooo...", "Xo.Xo.Xo.")
  expect beats_with(overlay, :shared_accent) == [1]
  expect beats_with(overlay, :both_clap) == [2, 4, 5]
  expect beats_with(overlay, :one_claps) == [3, 6, 7, 8]
  expect beats_with(overlay, :gap) == [9]
}

test "an accent may be shared on an and, and a clap there doesn't fill its beat" {
  overlay =
    lay(cycle.of("X.o.", ands: ".X.."), cycle.of("X...", ands: ".Xo."), Spot { position: 0 })
  expect names(overlay.shared_accents()) == "1 2&"
  expect names(overlay.unfilled(:on_beat)) == "2 4" and names(overlay.unfilled(:on_and)) == "1& 4&"
}

test "a delay moves the second pattern later, and its end comes round to the front" {
  expect laid("X...", "Xo.o", delay: 1).second == cycle.of("oXo.")
}

test "patterns of different lengths repeat until they come round together" {
  overlay = laid("X.o.", "X..o.o")
  expect overlay.first == cycle.of("X.o.X.o.X.o.") and overlay.second == cycle.of("X..o.oX..o.o")
  expect beats_with(overlay, :shared_accent) == [1] and beats_with(overlay, :gap) == [2, 8]
  expect laid("X".repeat(31), "o".repeat(32)).size() == 992
}

test "a match that's delayed by its shift lies exactly on the other" (beats: Beats, start: u8) {
  recounted = Beats.of(matching.started_at(beats, start % beats.size)) else never
  shift = matching.shift_between(beats, recounted) else never
  overlay = lay(beats, recounted, Spot { position: shift })
  expect overlay.second == overlay.first
}

// One mark for each beat and one for each and.
fn written_out(beats: [Beat]) -> Text {
  beats.map(beat => "{beat.on_beat.mark}{beat.on_and.mark}").join("")
}

// This is a different way to the same answer: the second is written out, and cut where it's needed.
test "each pattern's claps are laid in order, from wherever the second comes in" (
  first: Beats,
  second: Beats,
  start: u8,
  is_half_later: Bool,
) {
  position = start % second.size
  overlay =
    lay(first, second, Spot { position, half: if is_half_later { :on_and } else { :on_beat } })
  expect written_out(overlay.first) == written_out(first).repeat(overlay.size() / first.size)

  cut = 2 * (second.size - position) - if is_half_later { 1 } else { 0 }
  expect written_out(overlay.second)
    == written_out(second).repeat(33)[cut..cut + 2 * overlay.size()]
}

fn greatest_divisor(a: Int, b: Int) -> Int {
  if b == 0 { a } else { greatest_divisor(b, a % b) }
}

// Each has one accent, so they can share only one before they come round together.
test "no figure is doubled, for any two lengths" {
  for first in 2..=32 {
    for second in 2..=32 {
      overlay = laid("X{".".repeat(first - 1)}", "X{".".repeat(second - 1)}")
      expect overlay.size() == first * second / greatest_divisor(first, second)
      expect beats_with(overlay, :shared_accent) == [1]
    }
  }
}
