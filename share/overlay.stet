// Laying two patterns together, to see how they interlock.
import ./cycle { Beat, Beats, Clap }

// What the two patterns make of one beat.
pub table Meeting | label: Str {
  shared_accent   | "shared accent"
  both_clap       | "both clap"
  one_claps       | "one claps"
  gap             | "nobody claps"
}

pub table meeting(first: Clap, second: Clap) -> Meeting {
  :accented | :accented => :shared_accent
  :silent   | :silent   => :gap
  :silent   | _         => :one_claps
  _         | :silent   => :one_claps
  _         | _         => :both_clap
}

// Both patterns, repeated until they come round together.
pub data Overlay { first: List<Beat>, second: List<Beat> } where first.size == second.size

// The second pattern's first beat falls `delay` beats after the first pattern's.
pub fn lay(first: Beats, second: Beats, delay: Int) -> Overlay {
  require 0 <= delay < second.size
  claim never panics

  // It ends the first time that both come round together, so no figure is doubled.
  claim result.first.size > 0
  claim result.first.size % first.size == 0 and result.first.size % second.size == 0
  claim every sooner in 1..result.first.size {
    sooner % first.size != 0 or sooner % second.size != 0
  }

  claim if first.size == second.size { result.first == first }
  claim every i in 0..result.first.size {
    result.first[i] == first[i % first.size]
      and result.second[i] == second[(i - delay).floor_mod(second.size)]
  }

  size = common_length(first.size, second.size)
  prove if first.size == second.size { first.size % second.size == 0 and size <= first.size }
  Overlay {
    first: List.filled_by(size, i => first[i % first.size]),
    second: List.filled_by(size, i => second[(i - delay).floor_mod(second.size)]),
  }
}

// The fewest beats that hold a whole number of turns of each pattern.
fn common_length(first: Int, second: Int) -> Int {
  require 0 < first <= cycle.max_beats and 0 < second <= cycle.max_beats
  claim result > 0 and result % first == 0 and result % second == 0
  claim every size in 1..result { size % first != 0 or size % second != 0 }

  for size in 1..first * second {
    if size % first == 0 and size % second == 0 { return size }
  }

  first * second
}

pub fn Overlay.size(self) -> Size { @first.size }

pub fn Overlay.meeting_at(self, position: Int) -> Meeting {
  meeting(@first[position].on_beat, @second[position].on_beat)
}

// Returns the beats on which the two meet in this way, numbered from 1 and in order.
pub fn Overlay.beats_with(self, wanted: Meeting) -> List<Int> {
  claim every number: Int {
    result.has(number) == (1 <= number <= @first.size and @meeting_at(number - 1) == wanted)
  }

  claim every i in 1..result.size { result[i - 1] < result[i] }

  var numbers = List<Int>()
  for i in 0..@size() {
    if @meeting_at(i) == wanted { numbers.push(i + 1) }
  }

  numbers
}

// The table agrees with the brief's words, whichever pattern is on top.
pub proof fn meetings_are_as_the_brief_says(first: Clap, second: Clap) {
  claim (meeting(first, second) == :shared_accent) == (first == :accented and second == :accented)
  claim (meeting(first, second) == :gap) == (first == :silent and second == :silent)
  claim meeting(first, second) == meeting(second, first)
}
