// The numbers that someone gives to a cycle's beats. They play no part in matching.
import ./cycle { Beat, Half }
import ./matching

// The numbers run on from the first and wrap, as in 12, 1, 2 … 11.
pub data Count { size: Int, first_number: Int = 1 } where is_beat_number(first_number, size)

pub fn is_beat_number(number: Int, size: Int) -> Bool { 1 <= number <= size }

// `position` counts from 0, at the first beat.
pub fn Count.number_at(self, position: Int) -> Int {
  require 0 <= position < @size
  claim result == (@first_number - 1 + position) % @size + 1

  left = @size - @first_number
  if position <= left { @first_number + position } else { position - left }
}

// Gives "3" for a beat, and "3&" for its and.
pub fn Count.name_at(self, position: Int, half: Half) -> Text {
  "{@number_at(position)}{half.suffix}"
}

pub fn Count.position_of(self, number: Int) -> Int {
  require 1 <= number <= @size
  claim 0 <= result < @size and @number_at(result) == number

  if number >= @first_number { number - @first_number } else { @size - @first_number + number }
}

// The same count, begun `shift` beats further on.
pub fn Count.started_at(self, shift: Int) -> Count {
  require 0 <= shift < @size
  claim result.size == @size

  Count { size: @size, first_number: @number_at(shift) }
}

// Numbers another stretch of beats that begins on this one's first, so that its 1 is this count's
// first 1. A 12 that's counted from 12 reads 24, 1, 2 … 23 over 24 beats.
pub fn Count.over(self, size: Int) -> Count {
  require size > 0
  claim result.size == size and result.number_at(@position_of(1) % size) == 1

  Count { size, first_number: (-@position_of(1)).floor_mod(size) + 1 }
}

// How many beats after the first pattern's first beat the second comes in, until someone moves it.
pub fn opening_delay(first: Count, second: Count) -> Int {
  claim 0 <= result < second.size

  // It comes in on its own first number, and one of its 1s falls on the first pattern's first 1.
  claim first.over(second.size).number_at(result) == second.first_number
  claim second.number_at((first.position_of(1) - result).floor_mod(second.size)) == 1

  first.over(second.size).position_of(second.first_number)
}

// No two beats have the same number.
pub proof fn numbers_are_distinct(count: Count, position: Int) {
  require 0 <= position < count.size
  claim 1 <= count.number_at(position) <= count.size
  claim count.position_of(count.number_at(position)) == position
}

// Whichever number she looks at, it has the same claps after she has moved the start.
pub proof fn moving_the_start_keeps_the_numbers(
  beats: [Beat],
  count: Count,
  shift: Int,
  number: Int,
) {
  require beats.size == count.size <= cycle.max_beats,
    0 <= shift < count.size,
    1 <= number <= count.size
  claim matching.started_at(beats, shift)[count.started_at(shift).position_of(number)]
    == beats[count.position_of(number)]
}

// A place is in step with the first pattern's own numbers, and with those on which the second may
// come in, since the span holds whole turns of both.
pub proof fn places_are_in_step(count: Count, size: Int, span: Int, position: Int) {
  require 0 < size <= span, span % size == 0, 0 <= position < span
  claim (count.over(span).number_at(position) - 1) % size + 1
    == count.over(size).number_at(position % size)
  claim count.over(count.size) == count
}
