// Claims about several calls, in a caller's own terms. They use no word from core/rules.stet, so a
// mistake there can't hide in them. This file is only for proofs, and users can't import it.

import ./loom { Plan }

// No item is lost, repeated, reordered, given to another sequence or replaced by padding.
fn round_trip<n, T: Addable>(sequences: [[T]], padding: T) -> loom.Separated<T> {
  require 1 <= n <= loom.max_lanes
  claim result.count() == sequences.size
  claim every index, sequence in sequences { identical(result.at(index), sequence) }

  plan = Plan<n>.new(sequences)
  plan.separate(plan.weave(sequences, padding))
}

fn last_items<n, T: Addable>(sequences: [[T]], padding: T, if_empty: T) -> List<T> {
  require 1 <= n <= loom.max_lanes
  claim result.size == sequences.size
  claim every index, sequence in sequences {
    identical(result[index], sequence.last() else if_empty)
  }

  plan = Plan<n>.new(sequences)
  plan.last_results(plan.weave(sequences, padding), if_empty)
}

// No batch is all padding, and padding is never a start. A lane's first item is always one, and no
// item comes after padding.
fn masks_at<n>(plan: Plan<n>, step: Size) -> (u64, u64) {
  require 1 <= n <= loom.max_lanes, step < plan.steps
  claim result.1 != 0
  claim every lane in 0..loom.max_lanes {
    if has_bit(result.0, lane) { has_bit(result.1, lane) }
  }

  claim every lane in 0..loom.max_lanes {
    if has_bit(result.1, lane) {
      has_bit(if step == 0 { result.0 } else { plan.valid(step - 1) }, lane)
    }
  }

  (plan.starts(step), plan.valid(step))
}

fn call_everything<n, T: Addable>(sequences: [[T]], item: T) {
  require 1 <= n <= loom.max_lanes

  _ = round_trip<n, T>(sequences, item)
  _ = last_items<n, T>(sequences, item, item)
  plan = Plan<n>.new(sequences)
  _ = (plan.fits(sequences), plan.fullness(), plan.placements().list())
  for step in 0..plan.steps { _ = masks_at(plan, step) }
}

// Generic code is proved for the types and sizes that it's called with. README.md lists these.
pub fn call_with_each_shape(bytes: [[u8]], words: [[u32]], numbers: [[Int]]) {
  call_everything<32, u8>(bytes, 0)
  call_everything<64, u8>(bytes, 0)
  call_everything<16, u32>(words, 0)
  call_everything<1, Int>(numbers, 0)
  call_everything<4, Int>(numbers, 0)
  call_everything<17, Int>(numbers, 0)
}
