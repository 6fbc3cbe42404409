// A calculation that's worth doing side by side: Myers's bit-parallel search, which finds how few
// edits it takes to make a pattern appear in a strand of DNA.
import loom { Plan, has_lane }

// A base is a number from 0 to 3, and the pattern has 32 of them. Each of these words has one bit
// of every base.
const pattern_size = 32
const pattern_low_bits: u32 = 0x9e37_79b9
const pattern_high_bits: u32 = 0x7f4a_7c15

const lanes = 32
const all_ones = u32.max_value()

// Takes a column of the table of edit distances, as the rows where it rises and falls and its last
// value, and returns the next column.
inline fn advance(rises: u32, falls: u32, edits: u32, base: u8) -> (u32, u32, u32) {
  low_differs = pattern_low_bits ^ (0 -% (u32(base) & 1))
  high_differs = pattern_high_bits ^ (0 -% (u32(base) >> 1))
  matches = ~(low_differs | high_differs)
  diagonal = (((matches & rises) +% rises) ^ rises) | matches | falls
  gains = falls | ~(diagonal | rises)
  losses = rises & diagonal
  (
    (losses <<% 1) | ~(diagonal | (gains <<% 1)),
    (gains <<% 1) & diagonal,
    edits +% (gains >> 31) -% (losses >> 31),
  )
}

// Returns the fewest edits for each strand, taking one at a time.
pub fn one_by_one(strands: [[u8]]) -> List<u8> {
  strands.map(strand => {
    var rises = all_ones, falls: u32 = 0, edits: u32 = pattern_size, fewest: u32 = pattern_size
    for base in strand {
      (rises, falls, edits) = advance(rises, falls, edits, base)
      fewest = min(fewest, edits)
    }

    u8(fewest)
  })
}

// Returns the same as `one_by_one`.
pub fn side_by_side(strands: [[u8]]) -> List<u8> {
  plan = Plan<lanes>.new(strands)
  plan.last_results(fewest_so_far(plan, plan.weave(strands)), if_empty: pattern_size)
}

simd fn fewest_so_far(plan: Plan<lanes>, batches: [[u8; lanes]]) -> List<[u8; lanes]> {
  var rises = [u32(0); lanes]
  var falls = [u32(0); lanes]
  var edits = [u32(0); lanes]
  var fewest = [u32(0); lanes]
  var results = List.filled(batches.size, [u8(0); lanes])
  for step, batch in batches {
    starts = plan.starts(step)
    for k in 0..lanes {
      is_start = has_lane(starts, k)
      (rises[k], falls[k], edits[k]) = advance(
        if is_start { all_ones } else { rises[k] },
        if is_start { 0 } else { falls[k] },
        if is_start { pattern_size } else { edits[k] },
        batch[k],
      )
      fewest[k] = min(if is_start { pattern_size } else { fewest[k] }, edits[k])
    }

    // The edits never exceed the pattern's size, so nothing is lost.
    for k in 0..lanes { results[step][k] = u8.wrap(fewest[k]) }
  }

  results
}
