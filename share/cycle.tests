expect of("X.o") == [:accented, :silent, :soft]

test "a pattern has 2 to 32 beats, and isn't all silence" {
  expect Beats.of(List.filled(each(2, 32), Beat.soft)) is not none
  expect Beats.of(List.filled(each(0, 1, 33), Beat.soft)) is none
  expect Beats.of(List.filled(12, Beat.silent)) is none
}
