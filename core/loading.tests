import random

// Hands the lengths out, and compares the masks around each load with what the loads say.
fn expect_plain_masks<n>(lengths: [Int]) {
  var queue = LaneQueue<n>.new(lengths.sum(), lengths.max() else 0), loads = [Size(0); n]
  for length in lengths.sorted().reversed() {
    expect queue.add_to_least_loaded(length, most: 1, limit: max_items) == 1
    least = loads.find_min_by(load => load) else panic("there is at least one lane")
    loads[least] += length
  }

  lanes = queue.finish()
  expect lanes.loads == loads and loads.max() == lanes.steps
  for load in loads {
    for step in max(load - page_steps - 2, 0)..min(load + page_steps + 2, lanes.steps) {
      var valid: u64 = 0, last: u64 = 0
      for lane in 0..n {
        if step < loads[lane] { valid |= u64(1) << lane }
        if step + 1 == loads[lane] { last |= u64(1) << lane }
      }

      expect lanes.valid(step) == valid
      if step > lanes.last_start { expect lanes.starts(step) == 0 and lanes.ends(step) == last }
    }
  }
}

test "masks are right where lanes that stick out far run out, together or apart" (seed: u64) {
  var rng = random.new(seed)
  spread = 1 << rng.below(18)
  expect_plain_masks<8>(
    List.filled_by(1 + rng.below(5), _ => 2 * spare_buckets + 1 - rng.below(spread))
      + List.filled_by(rng.below(20), _ => 1 + rng.below(300))
  )
}

test "masks are right for a load at, before and after the last one that has a bucket" {
  expect_plain_masks<2>([2 * spare_buckets + each(0..10), 1])
}

test "masks are right when most of 64 lanes stick out far" {
  expect_plain_masks<64>(List.filled_by(40, i => 3 * spare_buckets + 100 * i) + [5])
}
