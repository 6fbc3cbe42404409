// Keeps track of the lanes' loads, and of the masks that follow from them.

part proofs/loading

import ./proofs/bits { ones_below }
import ./rules { Span, are_least_loaded, has_start, items_of, load_of }

// A mask has one bit for each lane, and is a u64.
pub const max_lanes = 64

pub type Lane = Int where 0 <= it < max_lanes

// A list holds 2^48 entries, and some lists need a few more than there are items.
pub const max_items = 1 << 47

// Hands out lanes in order of their load, and then of their number.
//
// It's a bucket queue, in which `masks[step]` has the lanes whose load is that step. So lanes with
// the same load move together, and the bits that they leave behind are the masks of starts.
pub type LaneQueue<n> {
  masks: List<u64>,
  // No lane's load is less than this step.
  pub readonly step: Size,
  // The lanes in this step's mask that haven't been handed out yet.
  waiting: u64,
  // What has been handed out, in order.
  pub readonly spans: ProofOnly<List<Span>> = proof_only([]),
} where step < masks.size
  claim is_queue(@masks, @step, @waiting, @spans, n)

spec fn is_queue(masks: [u64], step: Int, waiting: u64, spans: [Span], lane_count: Int) -> Bool {
  opaque

  1 <= lane_count <= max_lanes
    and are_least_loaded(spans, lane_count)
    and are_loaded_to(waiting, step, spans, lane_count)
    and (every span in spans { span.start <= step })
    and (every lane in 0..lane_count { step <= load_of(spans, lane) < masks.size })
    and every at in 0..masks.size {
      every lane in 0..max_lanes {
        has_bit(masks[at], lane)
          == (has_start(spans, at, lane) or (lane < lane_count and load_of(spans, lane) == at))
      }
    }
}

// The mask has just the lanes that have this load.
spec fn are_loaded_to(mask: u64, load: Int, spans: [Span], lane_count: Int) -> Bool {
  every lane in 0..max_lanes {
    has_bit(mask, lane) == (lane < lane_count and load_of(spans, lane) == load)
  }
}

// It can take sequences of up to this length, until they have this many items in all.
pub spec fn LaneQueue.has_room<n>(self, items: Int, longest: Int) -> Bool {
  items + (n - 1) * longest < n * @masks.size
}

// Makes empty lanes for sequences that have this many items in all, and this longest length.
pub fn LaneQueue.new<n>(items: Size, longest: Size) -> LaneQueue<n> {
  require 1 <= n <= max_lanes, longest <= items, items <= max_items
  claim never panics
  claim result.spans.is_empty() and result.has_room(items, longest)

  // The least load is never above the mean of the loads.
  var masks = List.filled((items - longest) / n + longest + 1, u64(0))
  masks[0] = all_lanes<n>()
  LaneQueue { masks, step: 0, waiting: all_lanes<n>() }
}

// Adds a length to the least loaded lane, `most` times, but stops once no load is below `limit`.
// Returns how many times it did.
internal simd fn LaneQueue.add_to_least_loaded<n>(
  edit self,
  length: Size,
  most: Size,
  limit: Size,
) -> Size {
  require length > 0
  proved require most > 0 and @has_room(items_of(@spans) + most * length, length)
  claim never panics
  claim result <= most and old @step <= @step and (result == most or @step >= limit)
  claim @masks.size == old @masks.size and result <= max_lanes * max(limit - old @step, 0)
  claim items_of(@spans) == items_of(old @spans) + result * length
  claim @spans.size == old @spans.size + result
  claim every k in 0..old @spans.size { @spans[k] == (old @spans)[k] }
  claim every k in old @spans.size..@spans.size {
    @spans[k].length == length and old @step <= @spans[k].start <= min(@step, limit - 1)
  }

  spec earlier = @spans
  spec first_step = @step
  spec var spans = earlier
  edit masks = @masks[..]
  var step = @step, waiting = @waiting, left = most
  while step < limit {
    invariant first_step <= step and left <= most
    invariant left > 0 and most - left <= max_lanes * (step - first_step)
    invariant items_of(spans) + left * length == items_of(earlier) + most * length
    invariant is_queue(masks, step, waiting, spans, n) and spans.size == earlier.size + most - left

    proof least_load_is_below_mean(masks, step, waiting, spans, n)
    prove step + length < masks.size
    if waiting.count_ones() >= left {
      lanes = first_lanes(waiting, left)
      proof handing_out(masks, step, waiting, spans, n, lanes, length)
      spec spans = with_spans(spans, lanes, max_lanes, step, length)
      masks[step + length] |= lanes
      (waiting, left) = (waiting ^ lanes, 0)
      break
    }

    proof handing_out(masks, step, waiting, spans, n, waiting, length)
    spec spans = with_spans(spans, waiting, max_lanes, step, length)

    // Skipping an empty mask would cost a branch that's hard to predict.
    masks[step + length] |= waiting
    proof moving_on(masks, step, spans, n)
    left -= waiting.count_ones()
    step += 1
    waiting = masks[step]
  }

  (@step, @waiting, @spans) = (step, waiting, proof_only(spans))
  most - left
}

pub fn LaneQueue.finish<n>(take self) -> Lanes<n> {
  require 1 <= n <= max_lanes
  claim never panics
  claim result.spans == old @spans

  spec (queued, spans, last_start, waiting) = (@masks, @spans, @step, @waiting)
  var masks = take @masks, loads = [Size(0); n], step = @step, ending = @waiting
  masks[step] ^= ending
  var unfinished = all_lanes<n>()
  loop {
    invariant masks.size == queued.size and last_start <= step < masks.size
    invariant every at in 0..masks.size {
      if at < last_start or at > step { masks[at] == queued[at] }
    }

    invariant masks[last_start] == queued[last_start] ^ waiting
    invariant are_loaded_to(ending, step, spans, n) and unfinished != 0
    invariant are_loaded_past(unfinished, step - 1, spans, n)
    invariant every at in last_start..step { are_loaded_past(masks[at + 1], at, spans, n) }
    invariant every lane in 0..n {
      if load_of(spans, lane) < step { loads[lane] == load_of(spans, lane) }
    }

    proof bits.bits_of_difference(unfinished, ending)
    proof bits.lowest_bit(unfinished)
    unfinished ^= ending
    set_loads(edit loads, ending, step)
    if unfinished == 0 { break }
    step += 1
    ending = replace(edit masks[step], unfinished)
  }

  proof rules.spans_are_stacked(spans, n)
  masks.truncate(step + 1)
  Lanes { loads, steps: step, last_start: @step, masks, spans: @spans }
}

inline fn set_loads(edit loads: [Size], lanes: u64, load: Size) {
  proved require every lane in loads.size..max_lanes { not has_bit(lanes, lane) }
  claim never panics
  claim every lane in 0..loads.size {
    loads[lane] == if has_bit(lanes, lane) { load } else { (old loads)[lane] }
  }

  var rest = lanes
  while rest != 0 {
    invariant every lane in 0..max_lanes {
      if has_bit(rest, lane) { has_bit(lanes, lane) }
    }

    invariant every lane in 0..loads.size {
      loads[lane]
        == if has_bit(lanes, lane) and not has_bit(rest, lane) { load } else { (old loads)[lane] }
    }

    loads[rest.trailing_zeros()] = load
    rest &= rest - 1
  }
}

// The lanes, once every sequence has been placed.
pub type Lanes<n> {
  // The number of items in each lane.
  pub readonly loads: [Size; n],
  // The greatest load.
  pub readonly steps: Size,
  // No sequence starts after this step, and there's no padding before it.
  pub readonly last_start: Size,
  // The masks of starts up to `last_start`, and then the valid masks from `last_start` on.
  masks: List<u64>,
  pub readonly spans: ProofOnly<List<Span>>,
} where last_start <= steps and masks.size == steps + 1
  claim 1 <= n <= max_lanes and are_least_loaded(@spans, n)
  claim every lane in 0..n { @loads[lane] == load_of(@spans, lane) }
  claim @loads.has(@steps)
  claim every load in @loads { @last_start <= load <= @steps }
  claim every span in @spans { span.start <= @last_start }
  claim every step in 0..@last_start + 1 {
    every lane in 0..max_lanes { has_bit(@masks[step], lane) == has_start(@spans, step, lane) }
  }
  claim every step in @last_start..@steps {
    every lane in 0..max_lanes {
      has_bit(@masks[step + 1], lane) == (lane < n and step < @loads[lane])
    }
  }

pub fn Lanes.start_masks<n>(self) -> [u64] { @masks[..@last_start + 1] }

pub inline fn Lanes.starts<n>(self, step: Size) -> u64 {
  if step <= @last_start { @masks[step] } else { 0 }
}

pub inline fn Lanes.valid<n>(self, step: Size) -> u64 {
  require 1 <= n <= max_lanes, step < @steps
  claim never panics

  if step < @last_start { all_lanes<n>() } else { @masks[step + 1] }
}

pub inline fn Lanes.ends<n>(self, step: Size) -> u64 {
  require 1 <= n <= max_lanes, step < @steps
  claim never panics

  continuing = if step + 1 < @steps { @valid(step + 1) & ~@starts(step + 1) } else { 0 }
  @valid(step) & ~continuing
}

fn all_lanes<n>() -> u64 {
  require 1 <= n <= max_lanes
  claim every lane in 0..max_lanes { has_bit(result, lane) == (lane < n) }

  u64.max_value() >> (max_lanes - n)
}

// Keeps `count` of a mask's lanes, starting with the lowest.
inline fn first_lanes(mask: u64, count: Size) -> u64 {
  require count <= mask.count_ones()
  claim never panics
  claim are_lowest(result, mask) and result.count_ones() == count

  var rest = mask
  for done in 0..count {
    invariant rest.count_ones() == mask.count_ones() - done
    invariant are_lowest(mask ^ rest, mask)

    proof bits.lowest_bit(rest)
    rest &= rest - 1
  }

  proof bits.ones_of_parts(mask, rest, max_lanes)
  proof {
    bits.all_ones_are_counted(mask)
    bits.all_ones_are_counted(rest)
    bits.all_ones_are_counted(mask ^ rest)
  }

  mask ^ rest
}
