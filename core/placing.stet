// Decides where each sequence goes: the longest first, each at the end of the least loaded lane.

// A mask has one bit for each lane, and is a u64.
pub const max_lanes = 64

pub type Lane = Int where 0 <= it < max_lanes

// Where a sequence is: its item i is in batch `start + i`, at position `lane`. `sequence` is its
// index in the caller's list.
pub data Placement { sequence: Size, length: Size, lane: Lane, start: Size }

// The step after the sequence's last item.
pub fn Placement.end(self) -> Int { @start + @length }

// The placements in the order that they were made. The least load never falls, so that's also the
// order in which they start.
//
// Short sequences are limited by memory traffic, so each takes only one word here,
// `sequence * max_lanes + lane`. Its length comes from its run, and its start from adding up its
// lane's lengths.
pub type Schedule<n> {
  entries: List<u64>,
  runs: List<Run>,
  // The number of items in each lane.
  pub readonly loads: [Size; n],
}

// Entries that have the same length. They follow the last run's, and stop before `end`.
data Run { length: Size, end: Size }

// Places each sequence that isn't empty in one of n lanes, and tells `on_start` its lane and its
// start.
pub fn place<n>(lengths: [Size], on_start: fn(Lane, Size)) -> Schedule<n> {
  require 1 <= n <= max_lanes

  var (entries, runs) = longest_first(lengths)
  var queue = LaneQueue<n>.new(), first: Size = 0
  for run in runs {
    for edit entry in entries[first..run.end] {
      (lane, start) = queue.add_to_least_loaded(run.length)
      entry += u64(lane)
      on_start(lane, start)
    }

    first = run.end
  }

  Schedule { entries, runs, loads: queue.loads() }
}

pub fn Schedule.placements<n>(self) -> Placements { Placements { entries: @entries, runs: @runs } }

// Reads a schedule's placements in order.
pub type Placements {
  entries: [u64],
  runs: [Run],
  index: Size = 0,
  run: Size = 0,
  loads: [Size; max_lanes] = [0; max_lanes],
}

pub Placements is Iterator {
  fn next(edit self) -> Placement? {
    claim result is none or old @index < @index <= @entries.size
    claim @entries.size == old @entries.size

    @next_before(Int.max_value())
  }
}

// Like `next`, but stops at a placement that starts at this step or later.
internal inline fn Placements.next_before(edit self, step: Int) -> Placement? {
  entry = try @entries.get(@index)
  lane = Lane(entry % max_lanes)
  start = @loads[lane]
  if start >= step { return none }

  if @index == @runs[@run].end { @run += 1 }
  length = @runs[@run].length
  @loads[lane] += length
  @index += 1
  Placement { sequence: Size(entry / max_lanes), length, lane, start }
}

// Returns the sequence that will come after `distance` others.
internal fn Placements.sequence_ahead(self, distance: Size) -> Int? {
  Int((try @entries.get(@index + distance)) / max_lanes)
}

// Lengths from here up share one bucket of the counting sort, which keeps its table in the cache.
const max_buckets = 4096

// Returns entries for the sequences that aren't empty, longest first, with ties in their original
// order, and all in lane 0.
fn longest_first(lengths: [Size]) -> (List<u64>, List<Run>) {
  // A few sequences aren't worth a large table.
  shared_bucket = min(lengths.size, max_buckets)
  var positions = List.filled(shared_bucket + 1, 0)
  for length in lengths { positions[min(length, shared_bucket)] += 1 }

  // Each bucket's count becomes the position of its first sequence, and then moves to its end.
  var count = 0
  for bucket in reverse 1..=shared_bucket { count += replace(edit positions[bucket], count) }
  var entries = List.filled(count, u64(0))
  for sequence, length in lengths {
    if length == 0 { continue }
    edit position = positions[min(length, shared_bucket)]
    entries[position] = u64(sequence) * max_lanes
    position += 1
  }

  var runs = List<Run>()
  edit longest = entries[..positions[shared_bucket]]
  longest.sort_by_int(entry => -lengths[Int(entry / max_lanes)])
  for i, entry in longest {
    extend_runs(edit runs, lengths[Int(entry / max_lanes)], i + 1)
  }

  for length in reverse 1..shared_bucket {
    if positions[length] > positions[length + 1] {
      extend_runs(edit runs, length, positions[length])
    }
  }

  (entries, runs)
}

// Says that the entries from the last run up to `end` have this length.
fn extend_runs(edit runs: List<Run>, length: Size, end: Size) {
  if edit runs.last() is some(last) and last.length == length {
    last.end = end
  } else {
    runs.push(Run { length, end })
  }
}

// The n lanes in order of their load, and then of their number, in a ring that begins at `front`.
// Each is one key, `load * max_lanes + lane`, so that a single comparison gives that order.
//
// This beats a heap here. In a run of equal lengths the lanes soon take turns, and a lane that has
// just been loaded goes straight to the back.
type LaneQueue<n> { keys: [u64; max_lanes], front: Lane }
  claim every rank in 0..n {
    every ahead in 0..rank { @key(ahead) <= @key(rank) }
  }

fn LaneQueue.new<n>() -> LaneQueue<n> {
  require 1 <= n <= max_lanes

  var keys = [u64(0); max_lanes]
  for lane in 0..n { keys[lane] = u64(lane) }
  LaneQueue { keys, front: 0 }
}

// Adds to the load of the least loaded lane, and returns that lane and the load that it had.
inline fn LaneQueue.add_to_least_loaded<n>(edit self, length: Size) -> (Lane, Size) {
  require 1 <= n <= max_lanes

  // No lane had less than the one that's returned, and none with as little had a lower number.
  claim (old self).key(0) == result.1 * max_lanes + result.0
  claim every rank in 0..n { result.1 * max_lanes + result.0 <= (old self).key(rank) }

  // That lane gains the length, and the others keep their loads.
  claim any place in 0..n {
    @key(place) == (old self).key(0) + length * max_lanes
      and (every rank in 0..place { @key(rank) == (old self).key(rank + 1) })
      and every rank in place + 1..n { @key(rank) == (old self).key(rank) }
  }

  least = @keys[@front]
  loaded = least + u64(length) * max_lanes
  @front = (@front + 1) % max_lanes

  var rank = n - 1
  while rank > 0 and @keys[slot(@front, rank - 1)] > loaded {
    invariant 0 <= rank < n and @front == (old @front + 1) % max_lanes
    invariant every ahead in 0..rank { @keys[slot(@front, ahead)] == (old self).key(ahead + 1) }
    invariant every behind in rank + 1..n {
      @keys[slot(@front, behind)] == (old self).key(behind) and loaded < (old self).key(behind)
    }

    @keys[slot(@front, rank)] = @keys[slot(@front, rank - 1)]
    rank -= 1
  }

  @keys[slot(@front, rank)] = loaded
  (Lane(least % max_lanes), Size(least / max_lanes))
}

fn LaneQueue.loads<n>(self) -> [Size; n] {
  require 1 <= n <= max_lanes

  var loads = [Size(0); n]
  for rank in 0..n {
    key = @keys[slot(@front, rank)]
    loads[Int(key % max_lanes)] = Size(key / max_lanes)
  }

  loads
}

// Where the ring keeps the lane that has `rank` others ahead of it.
fn slot(front: Lane, rank: Lane) -> Lane { (front + rank) % max_lanes }

spec fn LaneQueue.key<n>(self, rank: Lane) -> Int { @keys[slot(@front, rank)] }
