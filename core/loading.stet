// Keeps track of the lanes' loads, and of the masks that follow from them.

// A mask has one bit for each lane, and is a u64.
pub const max_lanes = 64

pub type Lane = Int where 0 <= it < max_lanes

// Hands out lanes in order of their load, and then of their number.
//
// It's a bucket queue, in which `masks[step]` has the lanes whose load is that step. So lanes with
// the same load move together, and the bits that they leave behind are the masks of starts.
pub type LaneQueue<n> {
  masks: List<u64>,
  // No lane's load is less than this step.
  pub readonly step: Size,
  // The lanes in this step's mask that haven't been handed out yet.
  waiting: u64,
}

// Makes empty lanes for sequences that have this many items in all, and this longest length.
pub fn LaneQueue.new<n>(items: Size, longest: Size) -> LaneQueue<n> {
  require 1 <= n <= max_lanes, longest <= items

  // The least load is never above the mean of the loads.
  var masks = List.filled((items - longest) / n + longest + 1, u64(0))
  masks[0] = all_lanes<n>()
  LaneQueue { masks, step: 0, waiting: all_lanes<n>() }
}

// Adds a length to the least loaded lane, `most` times, but stops once no load is below `limit`.
// Returns how many times it did.
pub simd fn LaneQueue.add_to_least_loaded<n>(
  edit self,
  length: Size,
  most: Size,
  limit: Size,
) -> Size {
  edit masks = @masks[..]
  var step = @step, waiting = @waiting, left = most
  while step < limit {
    if waiting.count_ones() >= left {
      lanes = first_lanes(waiting, left)
      masks[step + length] |= lanes
      (waiting, left) = (waiting ^ lanes, 0)
      break
    }

    // Skipping an empty mask would cost a branch that's hard to predict.
    masks[step + length] |= waiting
    left -= waiting.count_ones()
    step += 1
    waiting = masks[step]
  }

  (@step, @waiting) = (step, waiting)
  most - left
}

pub fn LaneQueue.finish<n>(take self) -> Lanes<n> {
  require 1 <= n <= max_lanes

  var masks = take @masks, loads = [Size(0); n], step = @step, ending = @waiting
  masks[step] ^= ending
  var unfinished = all_lanes<n>()
  loop {
    unfinished ^= ending
    while ending != 0 {
      loads[ending.trailing_zeros()] = step
      ending &= ending - 1
    }

    if unfinished == 0 { break }
    step += 1
    ending = replace(edit masks[step], unfinished)
  }

  masks.truncate(step + 1)
  Lanes { loads, steps: step, last_start: @step, masks }
}

// The lanes, once every sequence has been placed.
pub type Lanes<n> {
  // The number of items in each lane.
  pub readonly loads: [Size; n],
  // The greatest load.
  pub readonly steps: Size,
  // No sequence starts after this step, and there's no padding before it.
  pub readonly last_start: Size,
  // The masks of starts up to `last_start`, and then the valid masks from `last_start` on.
  masks: List<u64>,
}
  tested claim @masks.size == @steps + 1 and every load in @loads { @last_start <= load <= @steps }
  tested claim every step in @last_start..@steps {
    every lane in 0..max_lanes {
      has_bit(@masks[step + 1], lane) == (lane < n and step < @loads[lane])
    }
  }

pub fn Lanes.start_masks<n>(self) -> [u64] { @masks[..@last_start + 1] }

pub inline fn Lanes.starts<n>(self, step: Size) -> u64 {
  if step <= @last_start { @masks[step] } else { 0 }
}

pub inline fn Lanes.valid<n>(self, step: Size) -> u64 {
  require 1 <= n <= max_lanes

  if step < @last_start { all_lanes<n>() } else { @masks[step + 1] }
}

fn all_lanes<n>() -> u64 {
  require 1 <= n <= max_lanes

  u64.max_value() >> (max_lanes - n)
}

// Keeps at most `count` of a mask's lanes, starting with the lowest.
inline fn first_lanes(mask: u64, count: Size) -> u64 {
  var rest = mask
  for _ in 0..count { rest &= rest - 1 }
  mask ^ rest
}
