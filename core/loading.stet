// Keeps track of the lanes' loads, and of the masks that follow from them.
//
// A `LaneQueue` hands out lanes, and `finish` turns it into `Lanes`, which looks up each step's
// masks. The queue's list of buckets is often most of a plan's memory, so `Lanes` takes it over:
//
//                 up to the last start | the rest of the buckets | added by `add_pages`
//     LaneQueue   masks of starts      | lanes by their load     |
//     Lanes       masks of starts      | valid masks             | pages of valid masks

part proofs/loading

import ./proofs/bits { ones_below }
import ./rules { Span, are_least_loaded, has_start, items_of, load_of }

// A mask has one bit for each lane, and is a u64.
pub const max_lanes = 64

pub type Lane = Int where 0 <= it < max_lanes

// A list holds 2^48 entries, and some lists need a few more than there are items.
pub const max_items = 1 << 47

// The queue has buckets for at most this many steps past the mean load. So they take a megabyte,
// plus 8 / n bytes for each item, however far a few lanes stick out.
const spare_buckets = 1 << 17

// Valid masks are looked up by pages of this many steps, so that pages can share them.
const page_steps = 512

// What to add to a step to get the index of its valid mask.
type Shift = Int where -(1 << 57) <= it <= 1 << 57

// The step of the last start needs both kinds of mask, and its bucket holds its starts. So a valid
// mask that's written over a bucket goes in the one after its own step's.
const bucket_shift = 1

// Hands out lanes in order of their load, and then of their number.
//
// `buckets[step]` is a mask of the lanes whose load is that step, so lanes with the same load move
// together. A lane's bit stays behind when it's handed out, and then marks that sequence's start.
pub type LaneQueue<n> {
  buckets: List<u64>,
  // The loads that are too great to have a bucket, and 0 for the other lanes. They're above the
  // mean, so their lanes are never handed out again.
  far_loads: [Size; n],
  // No lane's load is less than this step.
  pub readonly step: Size,
  // The lanes in this step's bucket that haven't been handed out yet.
  waiting: u64,
  // What has been handed out, in order.
  pub readonly spans: ProofOnly<List<Span>> = proof_only([]),
} where step < buckets.size
  claim is_queue(@buckets, @step, @waiting, @spans, n)
  claim are_far_loads(@far_loads, @buckets.size, @spans)

spec fn are_far_loads(loads: [Size], first_far: Int, spans: [Span]) -> Bool {
  every lane, load in loads {
    load == if load_of(spans, lane) < first_far { 0 } else { load_of(spans, lane) }
  }
}

spec fn is_queue(buckets: [u64], step: Int, waiting: u64, spans: [Span], lane_count: Int) -> Bool {
  opaque

  1 <= lane_count <= max_lanes
    and are_least_loaded(spans, lane_count)
    and are_loaded_to(waiting, step, spans, lane_count)
    and (every span in spans { span.start <= step })
    and (every lane in 0..lane_count { step <= load_of(spans, lane) })
    and every at in 0..buckets.size {
      every lane in 0..max_lanes {
        has_bit(buckets[at], lane)
          == (has_start(spans, at, lane) or (lane < lane_count and load_of(spans, lane) == at))
      }
    }
}

// The mask has just the lanes that have this load.
spec fn are_loaded_to(mask: u64, load: Int, spans: [Span], lane_count: Int) -> Bool {
  every lane in 0..max_lanes {
    has_bit(mask, lane) == (lane < lane_count and load_of(spans, lane) == load)
  }
}

// It can take sequences until they have this many items in all.
pub spec fn LaneQueue.has_room<n>(self, items: Int) -> Bool { items < n * @buckets.size }

// Makes empty lanes for sequences that have this many items in all, and this longest length.
pub fn LaneQueue.new<n>(items: Size, longest: Size) -> LaneQueue<n> {
  require 1 <= n <= max_lanes, longest <= items, items <= max_items
  claim never panics
  claim result.spans.is_empty() and result.has_room(items)

  // The least load is never above the mean of the loads. `finish` needs room for one more.
  last_load = min((items - longest) / n + longest, items / n + spare_buckets)
  var buckets = List.filled(last_load + 2, u64(0))
  buckets[0] = all_lanes<n>()
  LaneQueue { buckets, far_loads: [0; n], step: 0, waiting: all_lanes<n>() }
}

// Adds a length to the least loaded lane, `most` times, but stops once no load is below `limit`.
// Returns how many times it did.
internal simd fn LaneQueue.add_to_least_loaded<n>(
  edit self,
  length: Size,
  most: Size,
  limit: Size,
) -> Size {
  require length > 0
  proved require most > 0 and length <= max_items and @has_room(items_of(@spans) + most * length)
  claim never panics
  claim result <= most and old @step <= @step and (result == most or @step >= limit)
  claim @buckets.size == old @buckets.size and result <= max_lanes * max(limit - old @step, 0)
  claim items_of(@spans) == items_of(old @spans) + result * length
  claim @spans.size == old @spans.size + result
  claim every k in 0..old @spans.size { @spans[k] == (old @spans)[k] }
  claim every k in old @spans.size..@spans.size {
    @spans[k].length == length and old @step <= @spans[k].start <= min(@step, limit - 1)
  }

  spec earlier = @spans
  spec first_step = @step
  spec var spans = earlier
  edit buckets = @buckets[..]
  edit far_loads = @far_loads[..]
  var step = @step, waiting = @waiting, left = most
  while step < limit {
    invariant first_step <= step and left <= most
    invariant items_of(spans) + left * length == items_of(earlier) + most * length
    invariant is_queue(buckets, step, waiting, spans, n)
      and spans.size == earlier.size + most - left
    invariant step < buckets.size and are_far_loads(far_loads, buckets.size, spans)

    if waiting.count_ones() >= left {
      lanes = first_lanes(waiting, left)
      proof handing_out(buckets, step, waiting, spans, n, lanes, length)
      spec spans = with_spans(spans, lanes, max_lanes, step, length)
      enqueue(lanes, step + length, edit buckets, edit far_loads)
      (waiting, left) = (waiting ^ lanes, 0)
      break
    }

    proof handing_out(buckets, step, waiting, spans, n, waiting, length)
    spec spans = with_spans(spans, waiting, max_lanes, step, length)

    // Skipping an empty bucket would cost a branch that's hard to predict.
    enqueue(waiting, step + length, edit buckets, edit far_loads)
    proof least_load_is_below_mean(buckets, step, spans, n)
    prove waiting.count_ones() * length <= left * length  // So those lanes had room.
    proof moving_on(buckets, step, spans, n)
    left -= waiting.count_ones()
    step += 1
    waiting = buckets[step]
  }

  (@step, @waiting, @spans) = (step, waiting, proof_only(spans))
  most - left
}

inline fn enqueue(lanes: u64, load: Size, edit buckets: [u64], edit far_loads: [Size]) {
  proved require every lane in far_loads.size..max_lanes { not has_bit(lanes, lane) }
  claim never panics
  claim buckets == with_lanes(old buckets, lanes, load)
  claim every lane, far in far_loads {
    far == if load >= buckets.size and has_bit(lanes, lane) { load } else { (old far_loads)[lane] }
  }

  if load < buckets.size { buckets[load] |= lanes } else { set_loads(edit far_loads, lanes, load) }
}

// Makes the buckets into the masks of `Lanes`, as the top of this file shows.
pub fn LaneQueue.finish<n>(take self) -> Lanes<n> {
  require 1 <= n <= max_lanes
  claim never panics
  claim result.spans == old @spans

  spec spans = @spans
  var masks = take @buckets, loads = @far_loads
  last_start = @step

  // The lanes that are still waiting start nothing. Without them, the buckets up to here are the
  // masks of starts.
  masks[last_start] ^= @waiting
  buckets_to_valid_masks(edit masks, edit loads, last_start, @waiting, @spans)

  proof rules.spans_are_stacked(spans, n)
  steps = loads.max() else panic("there is at least one lane")
  shifts = add_pages(edit masks, loads, last_start, steps)
  Lanes { loads, steps, last_start, masks, shifts, spans: @spans }
}

// Reads the lanes' loads from the buckets after `last_start`, and writes valid masks over those.
// `waiting` has the lanes whose load is `last_start`, and `loads` begins with just the far ones.
inline fn buckets_to_valid_masks<n>(
  edit masks: List<u64>,
  edit loads: [Size; n],
  last_start: Size,
  waiting: u64,
  spans: ProofOnly<List<Span>>,
) {
  require 1 <= n <= max_lanes, last_start < masks.size
  proved require are_buckets_from(masks, last_start, waiting, spans, n)
    and are_far_loads(loads, masks.size, spans)
  claim never panics
  claim last_start < masks.size and every at in 0..last_start + 1 { masks[at] == (old masks)[at] }
  claim every lane in 0..n { loads[lane] == load_of(spans, lane) }
  claim are_valid(masks, bucket_shift, last_start, masks.size - bucket_shift, loads)

  // These lanes have their loads already, so the loop stops once only they are left.
  far_lanes = lanes_past(loads, masks.size - 1)
  spec buckets = masks
  var step = last_start, ending = waiting, unfinished = all_lanes<n>()
  loop {
    invariant masks.size == buckets.size and last_start <= step < masks.size

    // The masks of starts, and the buckets that are yet to be read, are untouched.
    invariant every at in 0..masks.size {
      if at <= last_start or at > step { masks[at] == buckets[at] }
    }

    invariant are_loaded_to(ending, step, spans, n)
    invariant are_loaded_past(unfinished, step - 1, spans, n)
    invariant every at in last_start..step {
      are_loaded_past(masks[at + bucket_shift], at, spans, n)
    }

    invariant every lane in 0..n {
      if not (step <= load_of(spans, lane) < masks.size) { loads[lane] == load_of(spans, lane) }
    }

    unfinished ^= ending
    set_loads(edit loads, ending, step)
    if unfinished == far_lanes { break }

    // `unfinished` is this step's valid mask, and it takes the place of the next step's bucket.
    step += 1
    ending = replace(edit masks[step], unfinished)
  }

  masks.truncate(step + bucket_shift)
  masks.push(far_lanes)
}

// Adds the valid masks that the buckets had no room for, and returns each page's shift. Few pages
// need masks of their own, since few have a lane that runs out.
fn add_pages<n>(
  edit masks: List<u64>,
  loads: [Size; n],
  last_start: Size,
  steps: Size,
) -> List<Shift> {
  require n <= max_lanes
  proved require are_valid(masks, bucket_shift, last_start, masks.size - bucket_shift, loads)
  claim never panics
  claim (old masks).is_prefix_of(masks) and result.size == steps / page_steps + 1
  claim are_pages(masks, result, last_start, steps, loads)

  first_without_mask = masks.size - bucket_shift
  var shifts = List<Shift>()
  for page in 0..steps / page_steps + 1 {
    invariant (old masks).is_prefix_of(masks) and shifts.size == page
    invariant are_pages(masks, shifts, last_start, steps, loads)

    (first, last) = (max(page * page_steps, last_start), min((page + 1) * page_steps, steps))
    before = first - page_steps
    if last < first_without_mask {
      // Its masks were written over the buckets, or it's before the last start and needs none.
      shifts.push(bucket_shift)
    } else if before >= last_start and lanes_past(loads, before) == lanes_past(loads, last) {
      // No lane runs out in this page or the one before, so they share their masks.
      shifts.push(shifts[page - 1] - page_steps)
    } else {
      // It gets its own, at the end of the list.
      shifts.push(masks.size - first)
      for step in first..last + 1 { masks.push(lanes_past(loads, step)) }
    }
  }

  shifts
}

// Works a valid mask out from the loads, which is much slower than looking one up.
fn lanes_past<n>(loads: [Size; n], step: Int) -> u64 {
  require n <= max_lanes
  claim never panics
  claim every lane in 0..max_lanes { has_bit(result, lane) == (lane < n and step < loads[lane]) }

  var lanes: u64 = 0
  for lane in 0..n { lanes |= u64(step < loads[lane]) << lane }

  lanes
}

inline fn set_loads(edit loads: [Size], lanes: u64, load: Size) {
  proved require every lane in loads.size..max_lanes { not has_bit(lanes, lane) }
  claim never panics
  claim every lane in 0..loads.size {
    loads[lane] == if has_bit(lanes, lane) { load } else { (old loads)[lane] }
  }

  var rest = lanes
  while rest != 0 {
    invariant every lane in 0..max_lanes {
      if has_bit(rest, lane) { has_bit(lanes, lane) }
    }

    invariant every lane in 0..loads.size {
      loads[lane]
        == if has_bit(lanes, lane) and not has_bit(rest, lane) { load } else { (old loads)[lane] }
    }

    loads[rest.trailing_zeros()] = load
    rest &= rest - 1
  }
}

// For each of the steps `first..end`, `masks[step + shift]` is its valid mask.
spec fn are_valid(masks: [u64], shift: Int, first: Int, end: Int, loads: [Size]) -> Bool {
  every step in first..end {
    0 <= step + shift < masks.size and every lane in 0..max_lanes {
      has_bit(masks[step + shift], lane) == (lane < loads.size and step < loads[lane])
    }
  }
}

// The same, with a shift for each page.
spec fn are_pages(masks: [u64], shifts: [Shift], first: Int, last: Int, loads: [Size]) -> Bool {
  opaque

  every page, shift in shifts {
    are_valid(
      masks,
      shift,
      max(page * page_steps, first),
      min((page + 1) * page_steps, last) + 1,
      loads,
    )
  }
}

// The lanes, once every sequence has been placed.
pub type Lanes<n> {
  // The number of items in each lane.
  pub readonly loads: [Size; n],
  // The greatest load.
  pub readonly steps: Size,
  // No sequence starts after this step, and there's no padding before it.
  pub readonly last_start: Size,
  // The masks of starts up to `last_start`, and then the valid masks from `last_start` on.
  masks: List<u64>,
  // A shift for each page. It holds for the first step of the next page too, which saves `ends` a
  // second lookup.
  shifts: List<Shift>,
  pub readonly spans: ProofOnly<List<Span>>,
} where last_start <= steps and last_start < masks.size and shifts.size == steps / page_steps + 1
  claim 1 <= n <= max_lanes and are_least_loaded(@spans, n)
  claim every lane in 0..n { @loads[lane] == load_of(@spans, lane) }
  claim @loads.has(@steps)
  claim every load in @loads { @last_start <= load <= @steps }
  claim every span in @spans { span.start <= @last_start }
  claim every step in 0..@last_start + 1 {
    every lane in 0..max_lanes { has_bit(@masks[step], lane) == has_start(@spans, step, lane) }
  }
  claim are_pages(@masks, @shifts, @last_start, @steps, @loads)

pub fn Lanes.start_masks<n>(self) -> [u64] { @masks[..@last_start + 1] }

pub inline fn Lanes.starts<n>(self, step: Size) -> u64 {
  if step <= @last_start { @masks[step] } else { 0 }
}

// It also takes the step after the last, where no lane is valid.
pub inline fn Lanes.valid<n>(self, step: Size) -> u64 {
  require 1 <= n <= max_lanes, step <= @steps
  claim never panics
  claim every lane in 0..max_lanes { has_bit(result, lane) == (lane < n and step < @loads[lane]) }

  if step < @last_start { all_lanes<n>() } else { @masks[step + @shifts[step / page_steps]] }
}

// A lane has no gaps, so an item is an end unless the next step holds more of its sequence.
pub inline fn Lanes.ends<n>(self, step: Size) -> u64 {
  require 1 <= n <= max_lanes, step < @steps
  claim never panics

  // Before the last start, every lane has an item. Its sequence goes on if the next entry is an
  // item that isn't a start.
  if step < @last_start {
    going_on = @valid(step + 1) & ~@starts(step + 1)
    return all_lanes<n>() & ~going_on
  }

  // From then on, no start can follow, so only padding ends a sequence. These are the valid masks
  // of this step and the next.
  at = step + @shifts[step / page_steps]
  @masks[at] & ~@masks[at + 1]
}

fn all_lanes<n>() -> u64 {
  require 1 <= n <= max_lanes
  claim every lane in 0..max_lanes { has_bit(result, lane) == (lane < n) }

  u64.max_value() >> (max_lanes - n)
}

// Keeps `count` of a mask's lanes, starting with the lowest.
inline fn first_lanes(mask: u64, count: Size) -> u64 {
  require count <= mask.count_ones()
  claim never panics
  claim are_lowest(result, mask) and result.count_ones() == count

  var rest = mask
  for done in 0..count {
    invariant rest.count_ones() == mask.count_ones() - done
    invariant are_lowest(mask ^ rest, mask)

    proof bits.lowest_bit(rest)
    rest &= rest - 1
  }

  proof bits.ones_of_parts(mask, rest, max_lanes)
  proof {
    bits.all_ones_are_counted(mask)
    bits.all_ones_are_counted(rest)
    bits.all_ones_are_counted(mask ^ rest)
  }

  mask ^ rest
}
