fn numbers(count: Count) -> List<Int> { List.filled_by(count.size, i => count.number_at(i)) }

test "the numbers run on from the first, and wrap" {
  expect numbers(Count { size: 4 }) == [1, 2, 3, 4]
  expect numbers(Count { size: 4, first_number: 3 }) == [3, 4, 1, 2]
  expect numbers(Count { size: 4, first_number: 4 }) == [4, 1, 2, 3]
  expect Count { size: 12, first_number: 12 }.name_at(0, :on_and) == "12&"
}

test "places are numbered from the first 1 in the count" {
  expect numbers(Count { size: 3 }.over(6)) == [1, 2, 3, 4, 5, 6]
  expect numbers(Count { size: 3, first_number: 2 }.over(6)) == [5, 6, 1, 2, 3, 4]
  expect numbers(Count { size: 4, first_number: 2 }.over(2)) == [2, 1]
}

test "two counts of one length open with every number together" {
  (first, second) =
    (Count { size: 5, first_number: each(1..=5) }, Count { size: 5, first_number: each(1..=5) })
  delay = opening_delay(first, second)
  for i in 0..5 {
    expect first.number_at((i + delay) % 5) == second.number_at(i)
  }
}
