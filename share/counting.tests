fn numbers(count: Count) -> List<Int> { List.filled_by(count.size, i => count.number_at(i)) }

test "the numbers run on from the first, and wrap" {
  expect numbers(Count { size: 4 }) == [1, 2, 3, 4]
  expect numbers(Count { size: 4, first_number: 3 }) == [3, 4, 1, 2]
  expect numbers(Count { size: 4, first_number: 4 }) == [4, 1, 2, 3]
  expect Count { size: 12, first_number: 12 }.name_at(0, :on_and) == "12&"
}
