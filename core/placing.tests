import random
import sim
import tasks

// The rule as SPEC.md words it, with README.md's ties.
fn plain_place(lengths: [Size], lane_count: Int) -> List<Placement> {
  var loads = List.filled(lane_count, 0), placements = List<Placement>()
  for sequence in lengths.sorted_indexes((a, b) => a > b) {
    length = lengths[sequence]
    if length == 0 { continue }
    var lane = 0
    for other, load in loads {
      if load < loads[lane] { lane = other }
    }

    placements.push(Placement { sequence, length, lane, start: loads[lane] })
    loads[lane] += length
  }

  placements
}

fn placed<n>(lengths: [Size]) -> List<Placement> {
  blank = List.filled(lengths.max() else 0, u8(0))
  sequences = lengths.map(length => blank[..length])
  schedule = place<n, u8>(sequences, section_size: 1 << 20)
  placements = schedule.placements().list()
  expect place<n, u8>(sequences, section_size: 37).placements().list() == placements

  var starts = List<(Lane, Size)>()
  for step in 0..schedule.lanes.steps {
    mask = schedule.lanes.starts(step)
    for lane in 0..mask.bit_width() {
      if ((mask >> lane) & 1) == 1 { starts.push((lane, step)) }
    }
  }

  expect starts == placements.map(placement => (placement.lane, placement.start))
  placements
}

fn expect_plain_placements(lengths: [Size]) {
  expect placed<1>(lengths) == plain_place(lengths, 1)
  expect placed<3>(lengths) == plain_place(lengths, 3)
  expect placed<16>(lengths) == plain_place(lengths, 16)
  expect placed<64>(lengths) == plain_place(lengths, 64)
}

test "short sequences go end to end beside a long one" {
  expect placed<2>([2, 0, 5, 3]) == [
    Placement { sequence: 2, length: 5, lane: 0, start: 0 },
    Placement { sequence: 3, length: 3, lane: 1, start: 0 },
    Placement { sequence: 0, length: 2, lane: 1, start: 3 },
  ]
}

test "ties go to the earlier sequence and the lower lane" {
  order = placed<2>([1, 1, 2, 1, 1]).map(placement => (placement.sequence, Int(placement.lane)))
  expect order == [(2, 0), (0, 1), (1, 1), (3, 0), (4, 1)]
}

test "empty sequences take no place" {
  expect placed<4>([]).is_empty()
  expect placed<4>([0]).is_empty()
  expect placed<4>([0, 0, 0]).is_empty()
}

test "any lengths are placed by the plain rule" (lengths: List<u16>) {
  expect_plain_placements(lengths.map(length => Size(length)))
}

test "many close lengths are placed by the plain rule" (seed: u64, count: u8, longest: u8) {
  var rng = random.new(seed)
  expect_plain_placements(List.filled_by(2 * Int(count), _ => Size(rng.below(Int(longest) + 1))))
}

test "lengths on both sides of the last bucket are placed by the plain rule" {
  var rng = random.new(1)
  expect_plain_placements(
    List.filled_by(2 * sorting.max_buckets + 100, _ => Size(4090 + rng.below(12)))
  )
}

// Sequences can share their memory, so they can have far more items than a machine holds.
test "more than 2^47 items are refused" {
  sim.allow_panics(1)
  most = Run { section: 0, length: 1 << 27, first: 0, count: 1 << 20 }
  expect count_items([most]) == 1 << 47

  more = Run { ..most, length: each(1, 1 << 48), count: each(1, 1 << 20) }
  expect tasks.isolated(() => count_items([most, more])) fails tasks.StopReport { .. }
}
