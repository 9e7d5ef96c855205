// Laying two patterns together, to see how they interlock.
import ./cycle { Beat, Beats, Clap, Half }

// What the two patterns make of one beat, or of one and.
pub table Meeting | label: Str {
  shared_accent   | "shared accent"
  both_clap       | "both clap"
  one_claps       | "one claps"
  gap             | "nobody claps"
}

pub table meeting(first: Clap, second: Clap) -> Meeting {
  :accented | :accented => :shared_accent
  :silent   | :silent   => :gap
  :silent   | _         => :one_claps
  _         | :silent   => :one_claps
  _         | _         => :both_clap
}

// Both patterns, repeated until they come round together.
pub data Overlay { first: List<Beat>, second: List<Beat> } where first.size == second.size

// A beat or its and. `position` counts from 0, at the first pattern's first beat.
pub data Spot { position: Int, half: Half }

// The second pattern's first beat falls `delay` beats after the first pattern's.
pub fn lay(first: Beats, second: Beats, delay: Int) -> Overlay {
  require 0 <= delay < second.size
  claim never panics

  // It ends the first time that both come round together, so no figure is doubled.
  claim result.first.size > 0
  claim result.first.size % first.size == 0 and result.first.size % second.size == 0
  claim every sooner in 1..result.first.size {
    sooner % first.size != 0 or sooner % second.size != 0
  }

  claim if first.size == second.size { result.first == first }
  claim every i in 0..result.first.size {
    result.first[i] == first[i % first.size]
      and result.second[i] == second[(i - delay).floor_mod(second.size)]
  }

  size = common_length(first.size, second.size)
  prove if first.size == second.size { first.size % second.size == 0 and size <= first.size }
  Overlay {
    first: List.filled_by(size, i => first[i % first.size]),
    second: List.filled_by(size, i => second[(i - delay).floor_mod(second.size)]),
  }
}

// The fewest beats that hold a whole number of turns of each pattern.
fn common_length(first: Int, second: Int) -> Int {
  require 0 < first <= cycle.max_beats and 0 < second <= cycle.max_beats
  claim result > 0 and result % first == 0 and result % second == 0
  claim every size in 1..result { size % first != 0 or size % second != 0 }

  for size in 1..first * second {
    if size % first == 0 and size % second == 0 { return size }
  }

  first * second
}

pub fn Overlay.size(self) -> Size { @first.size }

// Whether any clap, as it's laid, falls on an and.
pub fn Overlay.has_ands(self) -> Bool { cycle.has_ands(@first) or cycle.has_ands(@second) }

pub fn Overlay.meeting_at(self, position: Int, half: Half) -> Meeting {
  meeting(@first[position].at(half), @second[position].at(half))
}

pub fn Overlay.shared_accents(self) -> List<Spot> { @spots_with(:shared_accent) }

// The beats that nobody fills, whatever is on their ands, or else the ands that nobody fills.
pub fn Overlay.unfilled(self, half: Half) -> List<Spot> {
  @spots_with(:gap).filter(spot => spot.half == half)
}

// Returns the beats and ands on which the two meet in this way, in order.
fn Overlay.spots_with(self, wanted: Meeting) -> List<Spot> {
  claim every spot: Spot {
    result.has(spot)
      == (0 <= spot.position < @first.size and @meeting_at(spot.position, spot.half) == wanted)
  }

  claim every i in 1..result.size { result[i - 1].half_beats_in() < result[i].half_beats_in() }

  var spots = List<Spot>()
  for position in 0..@size() {
    if @meeting_at(position, :on_beat) == wanted { spots.push(Spot { position, half: :on_beat }) }
    if @meeting_at(position, :on_and) == wanted { spots.push(Spot { position, half: :on_and }) }
  }

  spots
}

spec fn Spot.half_beats_in(self) -> Int {
  2 * @position + if @half == :on_and { 1 } else { 0 }
}

// The table agrees with the brief's words, whichever pattern is on top.
pub proof fn meetings_are_as_the_brief_says(first: Clap, second: Clap) {
  claim (meeting(first, second) == :shared_accent) == (first == :accented and second == :accented)
  claim (meeting(first, second) == :gap) == (first == :silent and second == :silent)
  claim meeting(first, second) == meeting(second, first)
}
