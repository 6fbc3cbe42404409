// Decides where each sequence goes: the longest first, each at the end of the least loaded lane.

import masks
import ./loading { Lane, LaneQueue, Lanes, max_lanes }

// Where a sequence is: its item i is in batch `start + i`, at position `lane`. `sequence` is its
// index in the caller's list.
pub data Placement { sequence: Size, length: Size, lane: Lane, start: Size }

// The step after the sequence's last item.
pub fn Placement.end(self) -> Int { @start + @length }

// A sequence's lane and the low bits of its start, as `start % block_steps * max_lanes + lane`. Its
// group has the rest.
pub type Spot = u16

pub inline fn lane_of(spot: Spot) -> Lane { spot % max_lanes }
pub inline fn step_of(spot: Spot) -> Size { spot / max_lanes }

// The sequences in a group start in one block of this many steps.
pub const block_steps = 64

// Longer sequences are copied in pieces, so that the rows that they pass through stay in the cache.
const max_piece = 320

// The same piece of each of several sequences, which have the same length and start close together.
pub data Group {
  // The sequences are `first..first + count` in the order that they were placed.
  first: Size,
  count: Size,
  length: Size,
  // The piece is a sequence's items `offset..offset + size`.
  offset: Size,
  size: Size,
  // A piece begins at the step `origin + step_of(spot)`.
  origin: Size,
  // All of the pieces are within these steps.
  first_step: Size,
  end_step: Size,
}

pub type Schedule<n> {
  // The sequences that aren't empty, in the order that they were placed. The least load never
  // falls, so that's also the order in which they start.
  order: List<Size>,
  spots: List<Spot>,
  // These are in order of their first step.
  pub readonly groups: List<Group>,
  // The most steps that any group covers.
  pub readonly reach: Size,
  pub readonly lanes: Lanes<n>,
}

pub inline fn Schedule.sequences_in<n>(self, group: Group) -> [Size] {
  @order[group.first..group.first + group.count]
}

pub inline fn Schedule.spots_in<n>(self, group: Group) -> [Spot] {
  @spots[group.first..group.first + group.count]
}

// Entries that have the same length. They follow the last run's, and stop before `end`.
data Run { length: Size, end: Size }

// Places each sequence that isn't empty in one of n lanes.
pub fn place<n>(lengths: [Size]) -> Schedule<n> {
  require 1 <= n <= max_lanes

  (order, runs) = longest_first(lengths)
  (groups, lanes) = place_runs<n>(runs, lengths.sum(length => Int(length)))
  var reach: Size = 0
  for group in groups { reach = max(reach, group.end_step - group.first_step) }
  var spots = List.filled(order.size, Spot(0))
  list_spots<n>(lanes.start_masks(), edit spots)
  Schedule { order, spots, groups, reach, lanes }
}

simd fn place_runs<n>(runs: [Run], items: Size) -> (List<Group>, Lanes<n>) {
  require 1 <= n <= max_lanes

  var queue = LaneQueue<n>.new(items, runs.first()?.length else 0)
  var groups = List<Group>(), continued: Size = 0, first: Size = 0
  for Run { length, end } in runs {
    size = min(length, max_piece)
    while first < end {
      first_step = queue.step
      limit = first_step - first_step % block_steps + block_steps
      count = queue.add_to_least_loaded(length, end - first, limit)
      if count == 0 { continue }

      add_later_pieces(edit groups, edit continued, first_step)
      origin = first_step - first_step % block_steps
      end_step = min(queue.step, limit - 1) + size
      groups.push(Group { first, count, length, offset: 0, size, origin, first_step, end_step })
      first += count
    }
  }

  add_later_pieces(edit groups, edit continued, Int.max_value())
  (groups, queue.finish())
}

// Adds the next piece of each group from `continued` on, so long as it begins before this step.
fn add_later_pieces(edit groups: List<Group>, edit continued: Size, step: Int) {
  while groups.get(continued) is some(group) {
    offset = group.offset + group.size
    if offset < group.length {
      first_step = group.first_step + group.size
      if first_step >= step { return }
      size = min(group.length - offset, max_piece)
      (origin, end_step) = (group.origin + group.size, group.end_step + size)
      groups.push(Group { ..group, offset, size, origin, first_step, end_step })
    }

    continued += 1
  }
}

// Writes a spot for each bit of the masks.
simd fn list_spots<n>(start_masks: [u64], edit spots: [Spot]) {
  var next = 0
  for step, mask in start_masks {
    var rest = mask
    while rest != 0 {
      spots[next] = Spot(step % block_steps * max_lanes + masks.first_set_bit(rest))
      rest = masks.clear_first_set_bit(rest)
      next += 1
    }
  }
}

pub fn Schedule.placements<n>(self) -> Placements {
  Placements { order: @order, spots: @spots, groups: @groups }
}

// Reads a schedule's placements in order.
pub type Placements { order: [Size], spots: [Spot], groups: [Group], index: Size = 0 }

pub Placements is Iterator {
  fn next(edit self) -> Placement? {
    claim result is none or old @index < @index <= @spots.size
    claim @spots.size == old @spots.size

    index = @index
    spot = try @spots.get(index)
    passed = @groups.find_where(group => index < group.first + group.count)
      else panic("every spot is in a group")
    @groups = @groups[passed..]
    @index += 1
    Placement {
      sequence: @order[index],
      length: @groups[0].length,
      lane: lane_of(spot),
      start: @groups[0].origin + step_of(spot),
    }
  }
}

// Lengths from here up share one bucket of the counting sort, which keeps its table in the cache.
const max_buckets = 4096

// Returns entries for the sequences that aren't empty, longest first, with ties in their original
// order.
fn longest_first(lengths: [Size]) -> (List<Size>, List<Run>) {
  // A few sequences aren't worth a large table.
  shared_bucket = min(lengths.size, max_buckets)
  var positions = List.filled(shared_bucket + 1, 0)
  for length in lengths { positions[min(length, shared_bucket)] += 1 }

  // Each bucket's count becomes the position of its first sequence, and then moves to its end.
  var count = 0
  for bucket in reverse 1..=shared_bucket { count += replace(edit positions[bucket], count) }
  var entries = List.filled(count, Size(0))
  for sequence, length in lengths {
    if length == 0 { continue }
    edit position = positions[min(length, shared_bucket)]
    entries[position] = sequence
    position += 1
  }

  var runs = List<Run>()
  edit longest = entries[..positions[shared_bucket]]
  longest.sort_by_int(entry => -lengths[entry])
  for i, entry in longest { extend_runs(edit runs, lengths[entry], i + 1) }

  for length in reverse 1..shared_bucket {
    if positions[length] > positions[length + 1] {
      extend_runs(edit runs, length, positions[length])
    }
  }

  (entries, runs)
}

// Says that the entries from the last run up to `end` have this length.
fn extend_runs(edit runs: List<Run>, length: Size, end: Size) {
  if edit runs.last() is some(last) and last.length == length {
    last.end = end
  } else {
    runs.push(Run { length, end })
  }
}
