// Lists the starts that the masks mark, so that later loops needn't search for bits.

import parallel
import ./loading { Lane, max_lanes }

// Steps are counted off in blocks of this many.
pub const block_steps = 64

// Where a sequence starts within its block, as `step * max_lanes + lane`.
pub type Spot = u16

pub inline fn lane_of(spot: Spot) -> Lane { spot % max_lanes }
pub inline fn step_of(spot: Spot) -> Size { spot / max_lanes }

// A core takes this many masks at a time.
const part_steps = 256 * block_steps

// Returns a spot for each bit of the masks, in order of step and then of lane.
pub fn of_starts<n>(masks: [u64]) -> List<Spot> {
  var bounds: List<Int> = [0], count = 0
  for part in masks.chunks(part_steps) {
    count += count_bits(part)
    bounds.push(count)
  }

  var spots = List.filled(count, Spot(0))
  parallel.parts(
    edit spots,
    bounds,
    (part, edit own) => write_spots<n>(masks.chunk_up_to(part, part_steps), edit own),
  )
  spots
}

simd fn count_bits(masks: [u64]) -> Int {
  var count = 0
  for mask in masks { count += mask.count_ones() }
  count
}

simd fn write_spots<n>(masks: [u64], edit spots: [Spot]) {
  var next = 0
  for step, mask in masks {
    var rest = mask
    while rest != 0 {
      spots[next] = Spot(step % block_steps * max_lanes + rest.trailing_zeros())
      rest &= rest - 1
      next += 1
    }
  }
}
