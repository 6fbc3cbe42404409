// Weaving sequences into batches, all at once or by a walk.
import loom { Plan, Step, has_lane }
import ./helpers { add_entries, expect_round_trip, numbered, the_four, uneven_lengths }
import ./plain { plain_lanes }

test "a lane starts a new sequence as the last one ends" {
  words: List<[u8]> = ["ab", "", "cdefgh", "ijk"]
  batches = Plan<2>.new(words).weave(words, padding: '.')
  expect batches.map(batch => batch.utf8_lossy()) == ["ci", "dj", "ek", "fa", "gb", "h."]
}

test "padding is 0 by default, and integers keep their extremes" {
  sequences: List<[Int]> = [[Int.min_value()], [Int.max_value(), -1]]
  batches = Plan<3>.new(sequences).weave(sequences)
  expect batches == [[Int.max_value(), Int.min_value(), 0], [-1, 0, 0]]
}

fn steps_of<n, T: Plain>(plan: Plan<n>, batches: [[T; n]]) -> List<Step<n, T>> {
  List.filled_by(plan.steps, number => Step {
    number,
    batch: batches[number],
    starts: plan.starts(number),
    valid: plan.valid(number),
    ends: plan.ends(number),
  })
}

fn expect_plain_batches<n, T: Addable>(lists: [List<T>], padding: T) {
  sequences = lists.map(list => list[..])
  plan = Plan<n>.new(sequences)
  batches = plan.weave(sequences, padding)
  expect plan.walk(sequences, padding).list() == steps_of(plan, batches)
  lanes = plain_lanes(sequences, n)
  expect lanes.map(lane => lane.size).max() == batches.size and batches.size == plan.steps
  for step, batch in batches {
    (starts, valid, ends) = (plan.starts(step), plan.valid(step), plan.ends(step))
    expect (ends & ~valid) == 0
    for lane in 0..n {
      expect (batch[lane], has_lane(starts, lane), has_lane(ends, lane))
        == (lanes[lane].get(step) else (padding, false, false))
      expect has_lane(valid, lane) == (step < lanes[lane].size)
    }
  }
}

test "integers are woven as the plain version does it" (seed: u64, count: u8) {
  lists = numbered(uneven_lengths(seed, count))
  expect_plain_batches<1, Int>(lists, -1)
  expect_plain_batches<4, Int>(lists, -1)
  expect_plain_batches<11, Int>(lists, -1)
}

test "bytes are woven as the plain version does it" (lists: List<List<u8>>, padding: u8) {
  expect_plain_batches<2, u8>(lists, padding)
  expect_plain_batches<16, u8>(lists, padding)
  expect_plain_batches<64, u8>(lists, padding)
}

test "sequences that end at, before and after the edge of a block are woven whole" {
  lists =
    numbered([each(511, 512, 513, 1023, 1024, 1025, 1600, 2049), 512, each(1, 511, 512), 0, 17, 1])
  expect_plain_batches<1, Int>(lists, -1)
  expect_plain_batches<2, Int>(lists, -1)
  expect_plain_batches<17, Int>(lists, -1)
}

test "every size of piece is woven and comes back whole" {
  // Many short sequences make the pieces shorter.
  lists = numbered(List.filled_by(700, i => i * 37 % 700) + List.filled(each(0, 200), 1))
  expect_plain_batches<5, Int>(lists, -1)
  expect_round_trip<5, Int>(lists, -1)
}

test "a walk gives each step's number, batch and masks, even after another has stopped early" {
  four = the_four()
  plan = Plan<2>.new(four)
  for step in plan.walk(four, padding: 9) {
    if step.number == 1 { break }
  }

  expect plan.walk(four, padding: 9).list() == [
    Step { number: 0, batch: [10, 1], starts: 3, valid: 3, ends: 0 },
    Step { number: 1, batch: [20, 2], starts: 0, valid: 3, ends: 2 },
    Step { number: 2, batch: [30, 5], starts: 2, valid: 3, ends: 2 },
    Step { number: 3, batch: [40, 9], starts: 0, valid: 1, ends: 1 },
  ]
}

test "values and their weights can be walked side by side" {
  values = the_four()
  weights: List<[Int]> = [[3, 4], [], [1, 0, 2, 1], [6]]
  plan = Plan<2>.new(values)
  var beside = plan.walk(weights), seen = List<[Int; 2]>(), total = 0
  for step in plan.walk(values) {
    other = beside.next() else panic("both walks have the plan's steps")
    seen.push(other.batch)
    for lane in 0..2 { total += step.batch[lane] * other.batch[lane] }
  }

  expect seen == [[1, 3], [0, 4], [2, 6], [1, 0]] and total == 151
  for _ in 0..2 { expect beside.next() is none }
}

test "two lanes that stick out far are totaled and walked to their ends" {
  ones = List.filled(300_001, 1)
  sequences: List<[Int]> = [ones[1..], [7], ones]
  plan = Plan<8>.new(sequences)
  expect "{plan.fullness()}" == "600002 of 2400008 slots filled (25.0%)"
  expect plan.pass(sequences, 0, padding: 9, add_entries<8>) == [300_000, 7, 300_001]
  expect plan.walk(sequences, padding: 9).filter(step => step.ends != 0) == [
    Step { number: 0, batch: [1, 1, 7, 9, 9, 9, 9, 9], starts: 7, valid: 7, ends: 4 },
    Step { number: 299_999, batch: [1, 1, 9, 9, 9, 9, 9, 9], starts: 0, valid: 3, ends: 2 },
    Step { number: 300_000, batch: [1, 9, 9, 9, 9, 9, 9, 9], starts: 0, valid: 1, ends: 1 },
  ]
}
