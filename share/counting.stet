// The numbers that someone gives to a cycle's beats. They play no part in matching.
import ./cycle { Half }

// The numbers run on from the first and wrap, as in 12, 1, 2 … 11.
pub data Count { size: Int, first_number: Int = 1 } where 1 <= first_number <= size

// `position` counts from 0, at the first beat.
pub fn Count.number_at(self, position: Int) -> Int {
  require 0 <= position < @size

  left = @size - @first_number
  if position <= left { @first_number + position } else { position - left }
}

// Gives "3" for a beat, and "3&" for its and.
pub fn Count.name_at(self, position: Int, half: Half) -> Text {
  "{@number_at(position)}{half.suffix}"
}
