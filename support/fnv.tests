// The hashes are FNV's published test vectors.
test "each way finds the same hashes" {
  keys: List<[u8]> = ["a", "", "foobar"]
  expected: List<u32> = [0xe40c_292c, 0x811c_9dc5, 0xbf9c_f968]
  plan = Plan<lanes>.new(keys)
  expect one_by_one(keys) == expected and by_pass(plan, keys) == expected
  expect by_hand(plan, keys) == expected
  expect until_step(plan, keys, plan.steps) == expected.map(hash => some(hash))
  expect until_found(plan, keys, expected[0]) == [expected[0], expected[1], none]
}
