// Laying two patterns together, to see how they interlock.
import ./cycle { Beat, Beats, Clap, Half, beat_of }

// What the two patterns make of one beat, or of one and.
pub table Meeting | label: Str {
  shared_accent   | "shared accent"
  both_clap       | "both clap"
  one_claps       | "one claps"
  gap             | "nobody claps"
}

pub table meeting(first: Clap, second: Clap) -> Meeting {
  :accented | :accented => :shared_accent
  :silent   | :silent   => :gap
  :silent   | _         => :one_claps
  _         | :silent   => :one_claps
  _         | _         => :both_clap
}

// Both patterns, repeated until they come round together.
pub data Overlay { first: List<Beat>, second: List<Beat> } where first.size == second.size

// A beat or its and. `position` counts from 0, at the first beat.
pub data Spot { position: Int, half: Half = :on_beat }

// The second pattern's first beat falls on `entrance`.
pub fn lay(first: Beats, second: Beats, entrance: Spot) -> Overlay {
  require 0 <= entrance.position < second.size
  claim never panics

  // It ends the first time that both come round together, so no figure is doubled.
  claim result.first.size > 0
  claim result.first.size % first.size == 0 and result.first.size % second.size == 0
  claim every sooner in 1..result.first.size {
    sooner % first.size != 0 or sooner % second.size != 0
  }

  claim if first.size == second.size { result.first == first }
  claim every i in 0..result.first.size { result.first[i] == first[i % first.size] }

  // Coming in on an and puts each of the second's beats on an and, and its and on the next beat.
  claim every i in 0..result.first.size {
    own = (i - entrance.position).floor_mod(second.size)
    if entrance.half == :on_beat {
      result.second[i] == second[own]
    } else {
      result.second[i].on_and == second[own].on_beat
        and result.second[i].on_beat == second[before(own, second.size)].on_and
    }
  }

  turn: List<Beat> = if entrance.half == :on_and { half_a_beat_later(second) } else { second }
  size = common_length(first.size, second.size)
  prove if first.size == second.size { first.size % second.size == 0 and size <= first.size }
  Overlay {
    first: List.filled_by(size, i => first[i % first.size]),
    second: List.filled_by(size, i => turn[(i - entrance.position).floor_mod(second.size)]),
  }
}

fn half_a_beat_later(beats: [Beat]) -> List<Beat> {
  List.filled_by(beats.size, i => beat_of(beats[before(i, beats.size)].on_and, beats[i].on_beat))
}

fn before(position: Int, size: Int) -> Int {
  claim if 0 <= position < size { result == (position - 1).floor_mod(size) }

  if position == 0 { size - 1 } else { position - 1 }
}

// Which of the second pattern's own beats or ands is laid on this spot.
pub fn Spot.in_second(self, size: Int, entrance: Spot) -> Spot {
  own = (@position - entrance.position).floor_mod(size)
  match (entrance.half, @half) {
    (:on_beat, _) => Spot { position: own, half: @half }
    (:on_and, :on_and) => Spot { position: own, half: :on_beat }
    (:on_and, :on_beat) => Spot { position: before(own, size), half: :on_and }
  }
}

// The fewest beats that hold a whole number of turns of each pattern.
fn common_length(first: Int, second: Int) -> Int {
  require 0 < first <= cycle.max_beats and 0 < second <= cycle.max_beats
  claim result > 0 and result % first == 0 and result % second == 0
  claim every size in 1..result { size % first != 0 or size % second != 0 }

  for size in 1..first * second {
    if size % first == 0 and size % second == 0 { return size }
  }

  first * second
}

pub fn Overlay.size(self) -> Size { @first.size }

// Whether any clap, as it's laid, falls on an and.
pub fn Overlay.has_ands(self) -> Bool {
  claim result
    == any i in 0..@first.size { @first[i].on_and != :silent or @second[i].on_and != :silent }

  cycle.has_ands(@first) or cycle.has_ands(@second)
}

pub fn Overlay.meeting_at(self, position: Int, half: Half) -> Meeting {
  meeting(@first[position].at(half), @second[position].at(half))
}

pub fn Overlay.shared_accents(self) -> List<Spot> {
  claim every spot: Spot { result.has(spot) == @both_have(:accented, spot) }
  claim are_in_order(result)

  @spots_with(:shared_accent)
}

// The beats that nobody fills, whatever is on their ands, or else the ands that nobody fills.
pub fn Overlay.unfilled(self, half: Half) -> List<Spot> {
  claim every spot: Spot {
    result.has(spot) == (spot.half == half and @both_have(:silent, spot))
  }

  claim are_in_order(result)

  @spots_with(:gap).filter(spot => spot.half == half)
}

// Returns the beats and ands on which the two meet in this way, in order.
fn Overlay.spots_with(self, wanted: Meeting) -> List<Spot> {
  claim every spot: Spot {
    result.has(spot)
      == (0 <= spot.position < @first.size and @meeting_at(spot.position, spot.half) == wanted)
  }

  claim are_in_order(result)

  var spots = List<Spot>()
  for position in 0..@size() {
    if @meeting_at(position, :on_beat) == wanted { spots.push(Spot { position, half: :on_beat }) }
    if @meeting_at(position, :on_and) == wanted { spots.push(Spot { position, half: :on_and }) }
  }

  spots
}

pub spec fn Overlay.both_have(self, clap: Clap, spot: Spot) -> Bool {
  0 <= spot.position < @first.size
    and @first[spot.position].at(spot.half) == clap
    and @second[spot.position].at(spot.half) == clap
}

// So none is counted twice.
pub spec fn are_in_order(spots: [Spot]) -> Bool {
  every later in 0..spots.size {
    every earlier in 0..later {
      spots[earlier].half_beats_in() < spots[later].half_beats_in()
    }
  }
}

spec fn Spot.half_beats_in(self) -> Int {
  2 * @position + if @half == :on_and { 1 } else { 0 }
}

// The table agrees with the brief's words, whichever pattern is on top.
pub proof fn meetings_are_as_the_brief_says(first: Clap, second: Clap) {
  claim (meeting(first, second) == :shared_accent) == (first == :accented and second == :accented)
  claim (meeting(first, second) == :gap) == (first == :silent and second == :silent)
  claim meeting(first, second) == meeting(second, first)
}

// The score prints the second pattern's own number beside the clap that has that number.
pub proof fn the_second_keeps_its_numbers(first: Beats, second: Beats, entrance: Spot, spot: Spot) {
  require 0 <= entrance.position < second.size
  require 0 <= spot.position < lay(first, second, entrance).size()

  spec own = spot.in_second(second.size, entrance)
  claim lay(first, second, entrance).second[spot.position].at(spot.half)
    == second[own.position].at(own.half)
}

// Half a beat later, all of the claps change between beats and ands, and none is lost or added.
pub proof fn half_a_beat_moves_every_clap(beats: Beats, kind: Clap) {
  spec later = half_a_beat_later(beats)
  claim later.count(beat => beat.on_and == kind) == beats.count(beat => beat.on_beat == kind)
  claim later.count(beat => beat.on_beat == kind) == beats.count(beat => beat.on_and == kind)

  // The last and comes round to the front.
  last = beats.size - 1
  ands = beats.map(beat => beat.on_and)
  prove later.map(beat => beat.on_beat) == ands[last..] + ands[..last]
  prove later.map(beat => beat.on_beat).count(clap => clap == kind)
    == ands.count(clap => clap == kind)
}
