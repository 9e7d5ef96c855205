// Laying two patterns together, to see how they interlock.
import ./cycle { Beat, Beats, Clap, Half, beat_of }

// What the two patterns make of one beat, or of one and.
pub table Meeting | label: Str {
  shared_accent   | "shared accent"
  both_clap       | "both clap"
  one_claps       | "one claps"
  gap             | "nobody claps"
}

pub table meeting(first: Clap, second: Clap) -> Meeting {
  :accented | :accented => :shared_accent
  :silent   | :silent   => :gap
  :silent   | _         => :one_claps
  _         | :silent   => :one_claps
  _         | _         => :both_clap
}

// Both patterns, repeated until they come round together.
pub data Overlay { first: List<Beat>, second: List<Beat> } where first.size == second.size

// A beat or its and. `position` counts from 0, at the first beat.
pub data Spot { position: Int, half: Half = :on_beat }

// The second pattern's first beat falls on `entrance`.
pub fn lay(first: Beats, second: Beats, entrance: Spot) -> Overlay {
  require 0 <= entrance.position < second.size
  claim never panics

  // It ends the first time that both come round together, so no figure is doubled.
  claim result.first.size > 0
  claim result.first.size % first.size == 0 and result.first.size % second.size == 0
  claim every sooner in 1..result.first.size {
    sooner % first.size != 0 or sooner % second.size != 0
  }

  claim if first.size == second.size { result.first == first }
  claim every i in 0..result.first.size { result.first[i] == first[i % first.size] }

  // Coming in on an and puts each of the second's beats on an and, and its and on the next beat.
  claim every i in 0..result.first.size {
    own = (i - entrance.position).floor_mod(second.size)
    if entrance.half == :on_beat {
      result.second[i] == second[own]
    } else {
      result.second[i].on_and == second[own].on_beat
        and result.second[i].on_beat == second[before(own, second.size)].on_and
    }
  }

  turn: List<Beat> = if entrance.half == :on_and { half_a_beat_later(second) } else { second }
  size = common_length(first.size, second.size)
  prove if first.size == second.size { first.size % second.size == 0 and size <= first.size }
  Overlay {
    first: List.filled_by(size, i => first[i % first.size]),
    second: List.filled_by(size, i => turn[(i - entrance.position).floor_mod(second.size)]),
  }
}

fn half_a_beat_later(beats: [Beat]) -> List<Beat> {
  List.filled_by(beats.size, i => beat_of(beats[before(i, beats.size)].on_and, beats[i].on_beat))
}

fn before(position: Int, size: Int) -> Int {
  if position == 0 { size - 1 } else { position - 1 }
}

// Which of the second pattern's own beats or ands is laid on this spot.
pub fn Spot.in_second(self, size: Int, entrance: Spot) -> Spot {
  own = (@position - entrance.position).floor_mod(size)
  match (entrance.half, @half) {
    (:on_beat, _) => Spot { position: own, half: @half }
    (:on_and, :on_and) => Spot { position: own, half: :on_beat }
    (:on_and, :on_beat) => Spot { position: before(own, size), half: :on_and }
  }
}

// The fewest beats that hold a whole number of turns of each pattern.
fn common_length(first: Int, second: Int) -> Int {
  require 0 < first <= cycle.max_beats and 0 < second <= cycle.max_beats
  claim result > 0 and result % first == 0 and result % second == 0
  claim every size in 1..result { size % first != 0 or size % second != 0 }

  for size in 1..first * second {
    if size % first == 0 and size % second == 0 { return size }
  }

  first * second
}

pub fn Overlay.size(self) -> Size { @first.size }

// Whether any clap, as it's laid, falls on an and.
pub fn Overlay.has_ands(self) -> Bool { cycle.has_ands(@first) or cycle.has_ands(@second) }

pub fn Overlay.meeting_at(self, position: Int, half: Half) -> Meeting {
  meeting(@first[position].at(half), @second[position].at(half))
}

pub fn Overlay.shared_accents(self) -> List<Spot> { @spots_with(:shared_accent) }

// The beats that nobody fills, whatever is on their ands, or else the ands that nobody fills.
pub fn Overlay.unfilled(self, half: Half) -> List<Spot> {
  @spots_with(:gap).filter(spot => spot.half == half)
}

// Returns the beats and ands on which the two meet in this way, in order.
fn Overlay.spots_with(self, wanted: Meeting) -> List<Spot> {
  claim every spot: Spot {
    result.has(spot)
      == (0 <= spot.position < @first.size and @meeting_at(spot.position, spot.half) == wanted)
  }

  claim every i in 1..result.size { result[i - 1].half_beats_in() < result[i].half_beats_in() }

  var spots = List<Spot>()
  for position in 0..@size() {
    if @meeting_at(position, :on_beat) == wanted { spots.push(Spot { position, half: :on_beat }) }
    if @meeting_at(position, :on_and) == wanted { spots.push(Spot { position, half: :on_and }) }
  }

  spots
}

spec fn Spot.half_beats_in(self) -> Int {
  2 * @position + if @half == :on_and { 1 } else { 0 }
}

// The table agrees with the brief's words, whichever pattern is on top.
pub proof fn meetings_are_as_the_brief_says(first: Clap, second: Clap) {
  claim (meeting(first, second) == :shared_accent) == (first == :accented and second == :accented)
  claim (meeting(first, second) == :gap) == (first == :silent and second == :silent)
  claim meeting(first, second) == meeting(second, first)
}
