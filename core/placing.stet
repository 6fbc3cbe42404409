// Decides where each sequence goes: the longest first, each at the end of the least loaded lane.

// A mask has one bit for each lane, and is a u64.
pub const max_lanes = 64

pub type Lane = Int where 0 <= it < max_lanes

// Where a sequence is: its item i is in batch `start + i`, at position `lane`. `sequence` is its
// index in the caller's list.
pub data Placement { sequence: Size, length: Size, lane: Lane, start: Size }

// The step after the sequence's last item.
pub fn Placement.end(self) -> Int { @start + @length }

// Places each sequence that isn't empty in one of n lanes, and lists them in the order that they
// were placed. The least load never falls, so that's also the order in which they start.
pub fn place<n>(lengths: [Size]) -> List<Placement> {
  require 1 <= n <= max_lanes

  var placements = longest_first(lengths), queue = LaneQueue<n>.new()
  for edit placement in placements {
    (placement.lane, placement.start) = queue.add_to_least_loaded(placement.length)
  }

  placements
}

// Lengths from here up share one bucket of the counting sort, which keeps its table in the cache.
const max_buckets = 4096

// Lists the sequences that aren't empty, longest first, with ties in their original order. Their
// lanes and starts are left at 0.
fn longest_first(lengths: [Size]) -> List<Placement> {
  // A few sequences aren't worth a large table.
  shared_bucket = min(lengths.size, max_buckets)
  var positions = List.filled(shared_bucket + 1, 0)
  for length in lengths { positions[min(length, shared_bucket)] += 1 }
  shared_count = positions[shared_bucket]

  // Each bucket's count becomes the position of its first sequence.
  var count = 0
  for bucket in reverse 1..=shared_bucket { count += replace(edit positions[bucket], count) }

  var sorted = List.filled(count, Placement { sequence: 0, length: 0, lane: 0, start: 0 })
  for sequence, length in lengths {
    if length == 0 { continue }
    edit position = positions[min(length, shared_bucket)]
    sorted[position] = Placement { sequence, length, lane: 0, start: 0 }
    position += 1
  }

  sorted[..shared_count].sort_by_int(placement => -placement.length)
  sorted
}

// The n lanes in order of their load, and then of their number, in a ring that begins at `front`.
// Each is one key, `load * max_lanes + lane`, so that a single comparison gives that order.
//
// This beats a heap here. In a run of equal lengths the lanes soon take turns, and a lane that has
// just been loaded goes straight to the back.
type LaneQueue<n> { keys: [u64; max_lanes], front: Lane }

fn LaneQueue.new<n>() -> LaneQueue<n> {
  require 1 <= n <= max_lanes

  var keys = [u64(0); max_lanes]
  for lane in 0..n { keys[lane] = u64(lane) }
  LaneQueue { keys, front: 0 }
}

// Adds to the load of the least loaded lane, and returns that lane and the load that it had.
fn LaneQueue.add_to_least_loaded<n>(edit self, length: Size) -> (Lane, Size) {
  require 1 <= n <= max_lanes

  least = @keys[@front]
  loaded = least + u64(length) * max_lanes
  @front = (@front + 1) % max_lanes

  var rank = n - 1
  while rank > 0 and @keys[@slot(rank - 1)] > loaded {
    @keys[@slot(rank)] = @keys[@slot(rank - 1)]
    rank -= 1
  }

  @keys[@slot(rank)] = loaded
  (Int(least % max_lanes), Int(least / max_lanes))
}

// Where the ring keeps the lane that has `rank` others ahead of it.
fn LaneQueue.slot<n>(self, rank: Lane) -> Lane { (@front + rank) % max_lanes }
