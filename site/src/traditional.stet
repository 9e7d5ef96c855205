// Well-known patterns, which save a member from marking every beat of hers.
import ../../share/details { Palo }

pub table Compas | palo: Palo  | marks: Str     | tempo: Int {
  solea          | :solea      | "ooXooXoXoXoX" | 110
  bulerias       | :bulerias   | "ooXoooXXoXoX" | 220
  seguiriyas     | :seguiriyas | "X.X.X..X..X." | 150
  guajiras       | :guajiras   | "XooXooXoXoXo" | 170
  tangos         | :tangos     | ".oXo"         | 150
  fandangos      | :fandangos  | "XooXooXooXX." | 150
  sevillanas     | :sevillanas | "XooXoo"       | 170
  rumba          | :rumba      | "XooXooXo"     | 210
}
