type Base = u8 where it < 4

fn pattern() -> List<u8> {
  List.filled_by(
    pattern_size,
    i => u8(((pattern_low_bits >> i) & 1) + 2 * ((pattern_high_bits >> i) & 1)),
  )
}

test "the pattern is found with as many edits as were made to it" {
  exact: List<u8> = [3, 3] + pattern() + [0]
  shortened = pattern()[..10].list() + pattern()[12..].list()
  expect side_by_side([exact, [], shortened, pattern()[..5]]) == [0, 32, 2, 27]
}

test "searching side by side gives the same answers as one by one" (lists: List<List<Base>>) {
  strands = lists.map(list => list.map(base => u8(base)))
  slices = strands.map(strand => strand[..])
  expect side_by_side(slices) == one_by_one(slices)
}
