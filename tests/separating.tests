// Giving each sequence its results back.
import loom { Plan, has_lane }
import ./helpers { add_entries, expect_round_trip, numbered, the_four, uneven_lengths }

test "results come back in the original order, with the empty ones" {
  words: List<[u8]> = ["", "ab", "", "cdefgh", "ijk", ""]
  plan = Plan<2>.new(words)
  results = plan.separate(plan.weave(words, 'z').map(batch => [batch[0] - 32, batch[1] - 32]))
  expect results.slices().map(word => word.utf8_lossy()) == ["", "AB", "", "CDEFGH", "IJK", ""]
  expect results.count() == 6 and results.at(4).utf8_lossy() == "IJK"
  expect results.items.utf8_lossy() == "ABCDEFGHIJK" and results.offsets == [0, 0, 2, 2, 8, 11, 11]
}

test "results can have another type than the items" {
  words: List<[u8]> = ["a1", "22b"]
  plan = Plan<2>.new(words)
  results =
    plan.separate(plan.weave(words).map(batch => [batch[0].is_digit(), batch[1].is_digit()]))
  expect results.slices() == [[false, true], [true, true, false]]
}

test "separated results can go straight back into their plan" {
  four = the_four()
  plan = Plan<2>.new(four)
  doubled = plan.separate(plan.weave(four, padding: 9).map(batch => [2 * batch[0], 2 * batch[1]]))
  expect plan.weave(doubled.slices(), padding: 9) == [[20, 2], [40, 4], [60, 10], [80, 9]]
  expect plan.pass(doubled.slices(), 0, padding: 9, add_entries<2>) == [6, 0, 200, 10]
}

test "separating undoes weaving, for integers" (seed: u64, count: u8) {
  lists = numbered(uneven_lengths(seed, count))
  expect_round_trip<1, Int>(lists, -1)
  expect_round_trip<4, Int>(lists, -1)
  expect_round_trip<11, Int>(lists, -1)
  expect_round_trip<17, Int>(lists, -1)
}

test "separating undoes weaving, for bytes" (lists: List<List<u8>>, padding: u8) {
  expect_round_trip<2, u8>(lists, padding)
  expect_round_trip<16, u8>(lists, padding)
  expect_round_trip<64, u8>(lists, padding)
}

test "sequences that end at, before and after the edge of a block come back whole" {
  lists =
    numbered([each(511, 512, 513, 1023, 1024, 1025, 1600, 2049), 512, each(1, 511, 512), 0, 17, 1])
  expect_round_trip<1, Int>(lists, -1)
  expect_round_trip<2, Int>(lists, -1)
  expect_round_trip<17, Int>(lists, -1)
}

test "a total that restarts at each start is the sum of its own sequence" (lists: List<List<i32>>) {
  sequences = lists.map(list => list[..])
  plan = Plan<4>.new(sequences)
  var totals = [0; 4], running = List<[Int; 4]>()
  for step, batch in plan.weave(sequences, padding: 99) {
    for lane in 0..4 {
      totals[lane] = batch[lane] + if has_lane(plan.starts(step), lane) { 0 } else { totals[lane] }
    }

    running.push(totals)
  }

  expect plan.last_results(running, if_empty: 0) == lists.map(list => list.sum(item => Int(item)))
}

test "each sequence gets its last result, or the one for an empty sequence" (seed: u64, count: u8) {
  lists = numbered(uneven_lengths(seed, count))
  sequences = lists.map(list => list[..])
  plan = Plan<11>.new(sequences)
  lasts = plan.last_results(plan.weave(sequences, padding: -1), if_empty: -2)
  expect lasts == lists.map(list => list.last() else -2)
}
