// Decides where each sequence goes: the longest first, each at the end of the least loaded lane.

import masks
import ./loading { Lane, LaneQueue, Lanes, max_lanes }

// Where a sequence is: its item i is in batch `start + i`, at position `lane`. `sequence` is its
// index in the caller's list.
pub data Placement { sequence: Size, length: Size, lane: Lane, start: Size }

// The step after the sequence's last item.
pub fn Placement.end(self) -> Int { @start + @length }

// The placements in the order that they were made. The least load never falls, so that's also the
// order in which they start.
//
// Short sequences are limited by memory traffic, so each takes only one word here,
// `sequence * max_lanes + lane`. Its length comes from its run, and its start from adding up its
// lane's lengths.
pub type Schedule<n> { entries: List<u64>, runs: List<Run>, pub readonly lanes: Lanes<n> }

// Entries that have the same length. They follow the last run's, and stop before `end`.
data Run { length: Size, end: Size }

// Places each sequence that isn't empty in one of n lanes.
pub fn place<n>(lengths: [Size]) -> Schedule<n> {
  require 1 <= n <= max_lanes

  var (entries, runs) = longest_first(lengths)
  longest = runs.first()?.length else 0
  var queue = LaneQueue<n>.new(lengths.sum(length => Int(length)), longest), next: Size = 0
  for run in runs {
    while next < run.end {
      var lanes = queue.add_to_least_loaded(run.length, run.end - next)
      while lanes != 0 {
        entries[next] += u64(masks.first_set_bit(lanes))
        lanes = masks.clear_first_set_bit(lanes)
        next += 1
      }
    }
  }

  Schedule { entries, runs, lanes: queue.finish() }
}

pub fn Schedule.placements<n>(self) -> Placements { Placements { entries: @entries, runs: @runs } }

// Reads a schedule's placements in order.
pub type Placements {
  entries: [u64],
  runs: [Run],
  index: Size = 0,
  run: Size = 0,
  loads: [Size; max_lanes] = [0; max_lanes],
}

pub Placements is Iterator {
  fn next(edit self) -> Placement? {
    claim result is none or old @index < @index <= @entries.size
    claim @entries.size == old @entries.size

    @next_before(Int.max_value())
  }
}

// Like `next`, but stops at a placement that starts at this step or later.
internal inline fn Placements.next_before(edit self, step: Int) -> Placement? {
  entry = try @entries.get(@index)
  lane = Lane(entry % max_lanes)
  start = @loads[lane]
  if start >= step { return none }

  if @index == @runs[@run].end { @run += 1 }
  length = @runs[@run].length
  @loads[lane] += length
  @index += 1
  Placement { sequence: Size(entry / max_lanes), length, lane, start }
}

// Returns the sequence that will come after `distance` others.
internal fn Placements.sequence_ahead(self, distance: Size) -> Int? {
  Int((try @entries.get(@index + distance)) / max_lanes)
}

// Lengths from here up share one bucket of the counting sort, which keeps its table in the cache.
const max_buckets = 4096

// Returns entries for the sequences that aren't empty, longest first, with ties in their original
// order, and all in lane 0.
fn longest_first(lengths: [Size]) -> (List<u64>, List<Run>) {
  // A few sequences aren't worth a large table.
  shared_bucket = min(lengths.size, max_buckets)
  var positions = List.filled(shared_bucket + 1, 0)
  for length in lengths { positions[min(length, shared_bucket)] += 1 }

  // Each bucket's count becomes the position of its first sequence, and then moves to its end.
  var count = 0
  for bucket in reverse 1..=shared_bucket { count += replace(edit positions[bucket], count) }
  var entries = List.filled(count, u64(0))
  for sequence, length in lengths {
    if length == 0 { continue }
    edit position = positions[min(length, shared_bucket)]
    entries[position] = u64(sequence) * max_lanes
    position += 1
  }

  var runs = List<Run>()
  edit longest = entries[..positions[shared_bucket]]
  longest.sort_by_int(entry => -lengths[Int(entry / max_lanes)])
  for i, entry in longest {
    extend_runs(edit runs, lengths[Int(entry / max_lanes)], i + 1)
  }

  for length in reverse 1..shared_bucket {
    if positions[length] > positions[length + 1] {
      extend_runs(edit runs, length, positions[length])
    }
  }

  (entries, runs)
}

// Says that the entries from the last run up to `end` have this length.
fn extend_runs(edit runs: List<Run>, length: Size, end: Size) {
  if edit runs.last() is some(last) and last.length == length {
    last.end = end
  } else {
    runs.push(Run { length, end })
  }
}
