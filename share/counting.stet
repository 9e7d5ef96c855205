// The numbers that someone gives to a cycle's beats. They play no part in matching.
import ./cycle { Half }

// The numbers run on from the first and wrap, as in 12, 1, 2 … 11.
pub data Count { size: Int, first_number: Int = 1 } where 1 <= first_number <= size

// `position` counts from 0, at the first beat.
pub fn Count.number_at(self, position: Int) -> Int {
  require 0 <= position < @size

  left = @size - @first_number
  if position <= left { @first_number + position } else { position - left }
}

// Gives "3" for a beat, and "3&" for its and.
pub fn Count.name_at(self, position: Int, half: Half) -> Text {
  "{@number_at(position)}{half.suffix}"
}

pub fn Count.position_of(self, number: Int) -> Int {
  require 1 <= number <= @size

  if number >= @first_number { number - @first_number } else { @size - @first_number + number }
}

// Numbers another stretch of beats that begins on this one's first, so that its 1 is this count's
// first 1. A 12 that's counted from 12 reads 24, 1, 2 … 23 over 24 beats.
pub fn Count.over(self, size: Int) -> Count {
  require size > 0

  Count { size, first_number: (-@position_of(1)).floor_mod(size) + 1 }
}

// How many beats after the first pattern's first beat the second comes in, until someone moves it.
pub fn opening_delay(first: Count, second: Count) -> Int {
  first.over(second.size).position_of(second.first_number)
}
