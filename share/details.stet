// What a contributor writes down about a pattern. A form shows the message after each `where`.
import ./counting { Count, is_beat_number }
import ./cycle { Beats }

pub type PatternName = Text
  where not it.is_blank() and it.char_count() <= 80, "Name the pattern, in up to 80 characters."

pub type Teacher = Text
  where not it.is_blank() and it.char_count() <= 80, "Say who taught you, in up to 80 characters."

pub type Notes = Text where it.char_count() <= 1_000, "Keep the notes to 1,000 characters."

// In beats a minute.
pub type Tempo = Int where 40 <= it <= 400, "Choose a tempo from 40 to 400 beats a minute."

pub const usual_tempo = 150

// The flamenco form that a pattern goes with.
pub table Palo | label: Str {
  alegrias     | "Alegrías"
  bulerias     | "Bulerías"
  fandangos    | "Fandangos"
  guajiras     | "Guajiras"
  peteneras    | "Peteneras"
  rumba        | "Rumba"
  seguiriyas   | "Seguiriyas"
  sevillanas   | "Sevillanas"
  solea        | "Soleá"
  tangos       | "Tangos"
  tanguillos   | "Tanguillos"
  tientos      | "Tientos"
  other        | "Another palo"
}

pub data Details {
  name: PatternName,
  palo: Palo,
  teacher: Teacher,
  beats: Beats,
  tempo: Tempo = usual_tempo,
  notes: Notes = "",
  first_number: Int = 1,  // What she calls her first beat.
}
  where is_beat_number(first_number, beats.size),
    "Number the first beat from 1 to the pattern's length."

pub fn Details.count(self) -> Count { Count { size: @beats.size, first_number: @first_number } }
