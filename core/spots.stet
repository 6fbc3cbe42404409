// Lists the starts that the masks mark, so that later loops needn't search for bits.

import masks { bitmask_x64, clear_first_set_bit }
import parallel
import ./loading { Lane, max_lanes }

// Steps are counted off in blocks of this many.
pub const block_steps = 64

// Where a sequence starts within its block, as `step * max_lanes + lane`.
pub type Spot = u16

pub inline fn lane_of(spot: Spot) -> Lane { spot % max_lanes }
pub inline fn step_of(spot: Spot) -> Size { spot / max_lanes }

// A core takes this many masks at a time.
const part_steps = 256 * block_steps

// Returns a spot for each bit of the masks, in order of step and then of lane.
pub fn of_starts<n>(starts: [u64]) -> List<Spot> {
  var bounds: List<Int> = [0], count = 0
  for part in starts.chunks(part_steps) {
    count += count_bits(part)
    bounds.push(count)
  }

  var spots = List.filled(count, Spot(0))
  parallel.parts(
    edit spots,
    bounds,
    (part, edit own) => write_spots<n>(starts.chunk_up_to(part, part_steps), edit own),
  )
  spots
}

simd fn count_bits(starts: [u64]) -> Int {
  var count = 0
  for mask in starts { count += mask.count_ones() }
  count
}

// For each byte, the positions of its bits.
const bits_of: List<[Spot; 8]> = List.filled_by(256, byte => {
  var bits = [Spot(0); 8], count = 0
  for bit in 0..8 {
    if ((byte >> bit) & 1) == 0 { continue }
    bits[count] = Spot(bit)
    count += 1
  }

  bits
})

simd fn write_spots<n>(starts: [u64], edit spots: [Spot]) {
  require n <= max_lanes

  var next: Size = 0
  for block in starts.chunks(block_steps) {
    var steps = steps_with_starts(block)
    while steps != 0 {
      step = steps.trailing_zeros()
      steps = clear_first_set_bit(steps)
      write_step<n>(block[step], Spot(step * max_lanes), edit spots[next..])
      next += block[step].count_ones()
    }
  }
}

inline fn steps_with_starts(block: [u64]) -> u64 {
  if block.size == block_steps { return bitmask_x64(step => block[step] != 0) }
  var steps: u64 = 0
  for step, mask in block { steps |= u64(mask != 0) << step }
  steps
}

// Where there's room, this writes eight spots for each byte of the mask, to avoid a branch. Those
// that are too many get overwritten.
inline fn write_step<n>(mask: u64, first: Spot, edit spots: [Spot]) {
  require n <= max_lanes

  if spots.size >= n + 8 {
    for byte in 0..(n + 7) / 8 {
      edit eight = spots[(mask & ~(u64.max_value() <<% (8 * byte))).count_ones()..][..8]
      var bits = bits_of[u8.wrap(mask >> (8 * byte))]
      for k in 0..8 { bits[k] = bits[k] | first | Spot(8 * byte) }
      eight.copy_from(bits)
    }
  } else {
    var rest = mask
    for edit spot in spots[..mask.count_ones()] {
      spot = first | Spot(rest.trailing_zeros())
      rest = clear_first_set_bit(rest)
    }
  }
}
