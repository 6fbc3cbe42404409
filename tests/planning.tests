// A plan's placements, masks and fullness, and which sequences fit it.
import loom { Fullness, Plan, has_lane, max_lanes }
import ./helpers { blank_plan, the_four, uneven_lengths }

test "masks mark where sequences start, and which entries are items" {
  plan = Plan<2>.new<u8>(["ab", "", "cdefgh", "ijk"])
  expect plan.steps == 6 and plan.loads == [6, 5]
  expect List.filled_by(6, step => plan.starts(step)) == [0b11, 0, 0, 0b10, 0, 0]
  expect List.filled_by(6, step => plan.valid(step)) == [0b11, 0b11, 0b11, 0b11, 0b11, 0b01]
}

test "masks mark where sequences end, and one of a single item ends as it starts" {
  four = Plan<2>.new(the_four())
  expect List.filled_by(four.steps, step => four.ends(step)) == [0, 2, 2, 1]

  five = blank_plan<2>([2, 2, 2, 1, 1])
  expect List.filled_by(five.steps, step => five.starts(step)) == [3, 0, 3, 2]
  expect List.filled_by(five.steps, step => five.ends(step)) == [0, 3, 2, 3]
}

test "a lane that has no sequence is never marked" {
  plan = blank_plan<64>([2, 1])
  expect plan.ends(0) == 0b10 and plan.ends(1) == 0b01
  expect plan.starts(0) == 0b11 and plan.valid(0) == 0b11 and plan.valid(1) == 0b01
}

test "the last of 64 lanes has the top bit" {
  plan = blank_plan<64>(List.filled(64, 1))
  expect plan.starts(0) == u64.max_value() and plan.valid(0) == u64.max_value()
  expect plan.ends(0) == u64.max_value()
}

// Reads each lane by its masks alone, as a caller's calculation does.
fn expect_masks_to_spell_lengths<n>(lengths: [Int]) {
  plan = blank_plan<n>(lengths)
  var found = List<Int>(), current = [0; max_lanes]
  for step in 0..plan.steps {
    (starts, valid) = (plan.starts(step), plan.valid(step))
    expect valid != 0 and (starts & ~valid) == 0
    for lane in 0..max_lanes {
      if has_lane(starts, lane) {
        current[lane] = found.size
        found.push(0)
      }

      if has_lane(valid, lane) { found[current[lane]] += 1 }
    }
  }

  expect found == lengths.filter(length => length > 0).sorted().reversed()
  expect plan.fullness() == Fullness { items: lengths.sum(), slots: plan.steps * n }

  // No lane is left idle for longer than the longest sequence takes.
  expect plan.loads.all(load => plan.steps - load <= (lengths.max() else 0))
}

test "the masks spell out every length, longest first" (seed: u64, count: u8) {
  lengths = uneven_lengths(seed, count)
  expect_masks_to_spell_lengths<1>(lengths)
  expect_masks_to_spell_lengths<5>(lengths)
  expect_masks_to_spell_lengths<32>(lengths)
  expect_masks_to_spell_lengths<64>(lengths)
}

test "each placement ends where its lane's next one starts, or at its load" (seed: u64, count: u8) {
  plan = blank_plan<5>(uneven_lengths(seed, count))
  var ends = [0; 5]
  for placement in plan.placements() {
    expect placement.start == ends[placement.lane]
    ends[placement.lane] = placement.end()
  }

  for lane, load in plan.loads { expect ends[lane] == load }
}

test "fullness counts items and slots" {
  fullness = blank_plan<2>([2, 0, 6, 3]).fullness()
  expect fullness == Fullness { items: 11, slots: 12 }
  expect fullness.fraction() == 11.0 / 12.0
  expect "{fullness}" == "11 of 12 slots filled (91.6%)"
}

test "lanes with any padding don't show as full" {
  expect "{Fullness { items: 99_999, slots: 100_000 }}" == "99999 of 100000 slots filled (99.9%)"
}

test "a plan fits only sequences of its own lengths" {
  plan = Plan<2>.new<u8>(["ab", "c"])
  expect plan.weave<Int>([[1, 2], [3]]) == [[1, 3], [2, 0]]
  expect not plan.fits<u8>(["a", "bc"]) and not plan.fits<u8>(["abc", "d"])
  expect not plan.fits<u8>(["ab"]) and not plan.fits<u8>(["ab", "c", ""])
}

test "a length is checked exactly on both sides of the longest short one" {
  lengths = [0, 1, 254, 255, 256, 257, 511]
  (planned, given) = (lengths[each(0..7)], lengths[each(0..7)])
  items = List.filled(given, u8(0))
  expect blank_plan<2>([1, planned]).fits<u8>(["a", items]) == (planned == given)
}
