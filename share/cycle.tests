expect of("X.o") == [:accented, :silent, :soft]

test "a pattern has 2 to 32 beats, and isn't all silence" {
  expect Beats.of(List.filled(each(2, 32), Beat.soft)) is not none
  expect Beats.of(List.filled(each(0, 1, 33), Beat.soft)) is none
  expect Beats.of(List.filled(12, Beat.silent)) is none
}

test "a beat keeps its own clap and its and's" {
  (on_beat, on_and) = (each(Clap.all), each(Clap.all))
  beat = beat_of(on_beat, on_and)
  expect (beat.at(:on_beat), beat.at(:on_and)) == (on_beat, on_and)
}

test "a pattern's only claps may be on ands" {
  beats = of("...", ands: ".oX")
  expect beats == [:silent, :silent_and_soft, :silent_and_accented]
  expect has_ands(beats) and not has_ands(of("X.o"))
}
