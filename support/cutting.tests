test "items are cut end to end, with empty sequences anywhere" {
  expect cut_to_lengths([1, 2, 3], [0, 2, 0, 1, 0]) == [[], [1, 2], [], [3], []]
}
