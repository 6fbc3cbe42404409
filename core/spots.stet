// Lists the starts that the masks mark, so that later loops needn't search for bits.

part proofs/spots

import masks { bitmask_x64, clear_first_set_bit }
import parallel
import ./loading { Lane, max_lanes }
import ./proofs/bits { ones_below }

// Steps are counted off in blocks of this many.
pub const block_steps = 64

// Where a sequence starts within its block, as `step * max_lanes + lane`.
pub type Spot = u16

pub inline fn lane_of(spot: Spot) -> Lane { spot % max_lanes }
pub inline fn step_of(spot: Spot) -> Size { spot / max_lanes }

pub spec fn spot_of(step: Int, lane: Int) -> Int { step % block_steps * max_lanes + lane }

// Where a spot is among rows that are `stride` apart.
pub spec fn cell_of(spot: Spot, stride: Int) -> Int { lane_of(spot) * stride + step_of(spot) }

// The number of bits in the masks before this step.
pub spec fn starts_before(starts: [u64], step: Int) -> Int {
  require step <= starts.size
  decreases step
  claim 0 <= result <= max_lanes * max(step, 0)

  if step <= 0 {
    0
  } else {
    starts_before(starts, step - 1) + starts[step - 1].count_ones()
  }
}

// The number of bits before this one, in order of step and then of lane.
pub spec fn turn_of(starts: [u64], step: Int, lane: Int) -> Int {
  require 0 <= step < starts.size

  starts_before(starts, step) + ones_below(starts[step], lane)
}

// Each start before the step `end` has its spot.
pub spec fn are_spots(spots: [Spot], starts: [u64], end: Int) -> Bool {
  opaque

  end <= starts.size and every step in 0..end {
    every lane in 0..max_lanes {
      if has_bit(starts[step], lane) {
        spots.get(turn_of(starts, step, lane)) is some(spot) and spot == spot_of(step, lane)
      }
    }
  }
}

// No mask has a bit for a lane that doesn't exist.
pub spec fn are_within(starts: [u64], lane_count: Int) -> Bool {
  every mask in starts {
    every lane in lane_count..max_lanes { not has_bit(mask, lane) }
  }
}

// A core takes this many masks at a time.
const part_steps = 256 * block_steps

// Returns a spot for each bit of the masks, in order of step and then of lane.
pub fn of_starts<n>(starts: [u64]) -> List<Spot> {
  require 0 <= n <= max_lanes
  claim never panics
  claim result.size == starts_before(starts, starts.size)
  claim if are_within(starts, n) { are_spots(result, starts, starts.size) }

  var bounds: List<Int> = [0], count = 0
  for part in 0..starts.size.ceil_div(part_steps) {
    invariant bounds.size == part + 1 and count == bounds[part]
    invariant every k, bound in bounds {
      bound == starts_before(starts, min(k * part_steps, starts.size))
    }

    invariant every k, bound in bounds {
      0 <= bound <= count and every j in 0..k { bounds[j] <= bound }
    }

    spec end = min((part + 1) * part_steps, starts.size)
    proof starts_of_part(starts, part * part_steps, end, end)
    count += count_bits(starts.chunk_up_to(part, part_steps))
    bounds.push(count)
  }

  prove every k in 1..bounds.size {
    own = starts[(k - 1) * part_steps..min(k * part_steps, starts.size)]
    bounds[k] == bounds[k - 1] + starts_before(own, own.size) and bounds[k] <= count
  } by {
    end = min(k * part_steps, starts.size)
    starts_of_part(starts, (k - 1) * part_steps, end, end)
    starts_add_up(starts, end, starts.size)
  }

  var spots = List.filled(count, Spot(0))
  parallel.parts(edit spots, bounds, (part, edit own) => {
    invariant every done in 0..part {
      if are_within(starts, n) {
        is_part(spots, starts, done * part_steps, min((done + 1) * part_steps, starts.size))
      }
    }

    write_spots<n>(starts.chunk_up_to(part, part_steps), edit own)
  })

  proof if are_within(starts, n) { parts_join(spots, starts, bounds.size - 1) }
  spots
}

simd fn count_bits(starts: [u64]) -> Int {
  claim never panics
  claim result == starts_before(starts, starts.size)

  var count = 0
  for mask in starts { count += mask.count_ones() }

  count
}

// For each byte, the positions of its bits.
const bits_of: List<[Spot; 8]> = List.filled_by(256, byte => {
  var positions = [Spot(0); 8], count = 0
  for bit in 0..8 {
    if ((byte >> bit) & 1) == 0 { continue }
    positions[count] = Spot(bit)
    count += 1
  }

  positions
})

simd fn write_spots<n>(starts: [u64], edit spots: [Spot]) {
  require n <= max_lanes
  proved require spots.size == starts_before(starts, starts.size)
  claim never panics
  claim if are_within(starts, n) { are_spots(spots, starts, starts.size) }

  spec is_within = are_within(starts, n)
  var next: Size = 0
  for first in 0..starts.size by block_steps {
    invariant next == starts_before(starts, first)
      and (not is_within or are_spots(spots, starts, first))

    block = starts[first..].first_items(block_steps)
    var steps = steps_with_starts(block)
    spec var done = first
    while steps != 0 {
      invariant first <= done <= first + block.size
      invariant next == starts_before(starts, done)
        and (not is_within or are_spots(spots, starts, done))
      invariant every at in first..first + block_steps {
        has_bit(steps, at - first) == (done <= at < starts.size and starts[at] != 0)
      }

      step = steps.trailing_zeros()
      prove done <= first + step < starts.size
      proof empty_steps_are_skipped(spots, starts, done, first + step)
      proof starts_add_up(starts, first + step + 1, starts.size)
      spec before = spots
      prove block[step] == starts[first + step] and spot_of(first + step, 0) == step * max_lanes
      steps = clear_first_set_bit(steps)
      write_step<n>(block[step], Spot(step * max_lanes), edit spots[next..])
      proof if is_within { one_more_step(before, spots, starts, first + step, n) }
      next += block[step].count_ones()
      spec done = first + step + 1
    }

    proof empty_steps_are_skipped(spots, starts, done, first + block.size)
  }
}

inline fn steps_with_starts(block: [u64]) -> u64 {
  require block.size <= block_steps
  claim every step in 0..block_steps {
    has_bit(result, step) == (step < block.size and block[step] != 0)
  }

  if block.size == block_steps { return bitmask_x64(step => block[step] != 0) }
  var steps: u64 = 0
  for step, mask in block { steps |= u64(mask != 0) << step }

  steps
}

// Where there's room, this writes eight spots for each byte of the mask, to avoid a branch. Those
// that are too many get overwritten.
inline fn write_step<n>(mask: u64, first: Spot, edit spots: [Spot]) {
  require n <= max_lanes
  proved require first % max_lanes == 0
  proved require mask.count_ones() <= spots.size
  claim never panics
  claim are_step_spots(spots, mask, first, n)

  if spots.size >= n + 8 {
    for byte in 0..(n + 7) / 8 {
      invariant are_step_spots(spots, mask, first, 8 * byte)

      proof bits.low_ones_are_counted(mask, 8 * byte)
      prove every lane in 0..8 * byte {
        if has_bit(mask, lane) { ones_below(mask, lane) < ones_below(mask, 8 * byte) }
      }

      edit eight = spots[(mask & ~(u64.max_value() <<% (8 * byte))).count_ones()..][..8]
      var found = bits_of[u8.wrap(mask >> (8 * byte))]
      for k in 0..8 { found[k] = found[k] | first | Spot(8 * byte) }
      prove every lane in 8 * byte..8 * byte + 8 {
        if has_bit(mask, lane) {
          found.get(ones_below(mask, lane) - ones_below(mask, 8 * byte)) is some(spot)
            and spot == first + lane
        }
      } by {
        table_has_lane(mask, byte, lane)
        fields_add_up(first, lane)
      }

      eight.copy_from(found)
    }
  } else {
    var rest = mask
    spec var lanes = 0
    for k in 0..mask.count_ones() {
      invariant 0 <= lanes <= max_lanes
        and k == ones_below(mask, lanes)
        and rest.count_ones() == mask.count_ones() - k
      invariant every lane in 0..max_lanes {
        has_bit(rest, lane) == (lane >= lanes and has_bit(mask, lane))
      }

      invariant every lane in 0..lanes {
        if has_bit(mask, lane) { ones_below(mask, lane) < k }
      }

      invariant are_step_spots(spots, mask, first, lanes)

      proof bits.lowest_bit(rest)
      proof bits.zeros_add_no_ones(mask, lanes, rest.trailing_zeros())
      proof fields_add_up(first, rest.trailing_zeros())
      spec lanes = rest.trailing_zeros() + 1
      spots[k] = first | Spot(rest.trailing_zeros())
      rest = clear_first_set_bit(rest)
    }
  }
}
