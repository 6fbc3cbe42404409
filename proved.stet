// Claims about several calls, in a caller's own terms. They use no word from core/rules.stet, so a
// mistake there can't hide in them. This file is only for proofs, and users can't import it.

import ./loom { Plan, Step }

// No item is lost, repeated, reordered, given to another sequence or replaced by padding.
fn round_trip<n, T: Addable>(sequences: [[T]], padding: T) -> loom.Separated<T> {
  require 1 <= n <= loom.max_lanes
  claim result.count() == sequences.size
  claim every index, sequence in sequences { identical(result.at(index), sequence) }

  plan = Plan<n>.new(sequences)
  plan.separate(plan.weave(sequences, padding))
}

fn last_items<n, T: Addable>(sequences: [[T]], padding: T, if_empty: T) -> List<T> {
  require 1 <= n <= loom.max_lanes
  claim result.size == sequences.size
  claim every index, sequence in sequences {
    identical(result[index], sequence.last() else if_empty)
  }

  plan = Plan<n>.new(sequences)
  plan.last_results(plan.weave(sequences, padding), if_empty)
}

// No batch is all padding, and padding is never a start. A lane's first item is always one, and no
// item comes after padding.
fn masks_at<n>(plan: Plan<n>, step: Size) -> (u64, u64) {
  require 1 <= n <= loom.max_lanes, step < plan.steps
  claim result.1 != 0
  claim every lane in 0..loom.max_lanes {
    if has_bit(result.0, lane) { has_bit(result.1, lane) }
  }

  claim every lane in 0..loom.max_lanes {
    if has_bit(result.1, lane) {
      has_bit(if step == 0 { result.0 } else { plan.valid(step - 1) }, lane)
    }
  }

  (plan.starts(step), plan.valid(step))
}

// An end is an item, and just one that has a start, padding or no more batches after it.
fn ends_at<n>(plan: Plan<n>, step: Size) -> u64 {
  require 1 <= n <= loom.max_lanes, step < plan.steps
  claim every lane in 0..loom.max_lanes {
    has_bit(result, lane)
      == (has_bit(plan.valid(step), lane)
        and (step + 1 == plan.steps
          or has_bit(plan.starts(step + 1), lane)
          or not has_bit(plan.valid(step + 1), lane)))
  }

  plan.ends(step)
}

// A walk gives just the batches and masks that weaving and the plan give, each once and in order.
fn walk_and_weave<n, T: Addable>(
  plan: Plan<n>,
  sequences: [[T]],
  padding: T,
) -> (List<Step<n, T>>, List<[T; n]>) {
  require 1 <= n <= loom.max_lanes
  claim result.0.size == plan.steps and result.1.size == plan.steps
  claim every number, step in result.0 { agrees(step, number, plan, result.1) }

  batches = plan.weave(sequences, padding)
  var walk = plan.walk(sequences, padding), steps = List<Step<n, T>>()
  while walk.next() is some(step) {
    invariant every number, earlier in steps { agrees(earlier, number, plan, batches) }

    prove agrees(step, steps.size, plan, batches)
    steps.push(step)
  }

  (steps, batches)
}

spec fn agrees<n, T: Plain>(
  step: Step<n, T>,
  number: Size,
  plan: Plan<n>,
  batches: [[T; n]],
) -> Bool {
  step.number == number
    and number < plan.steps
    and number < batches.size
    and (every lane in 0..n { identical(step.batch[lane], batches[number][lane]) })
    and every lane in 0..loom.max_lanes {
      has_bit(step.starts, lane) == has_bit(plan.starts(number), lane)
        and has_bit(step.valid, lane) == has_bit(plan.valid(number), lane)
        and has_bit(step.ends, lane) == has_bit(plan.ends(number), lane)
    }
}

// A pass is proved for the calculations that it's given. These stand for all of them, since the
// script can have them leave any values at each step, and stop at any step or at none.
fn pass_by_script<n, T: Addable, R: Plain>(
  sequences: [[T]],
  padding: T,
  initial: R,
  initials: [R],
  script: [R],
  last: Int,
) {
  require 1 <= n <= loom.max_lanes

  plan = Plan<n>.new(sequences)
  _ = plan.pass(sequences, initial, padding, (step, edit running) => {
    _ = follow(script, last, step, edit running)
  })

  _ = plan.pass_from_each(sequences, initials, padding, (step, edit running) => {
    _ = follow(script, last, step, edit running)
  })

  _ = plan.pass_until(sequences, initial, padding, (step, edit running) => {
    follow(script, last, step, edit running)
  })

  _ = plan.pass_from_each_until(sequences, initials, padding, (step, edit running) => {
    follow(script, last, step, edit running)
  })
}

fn follow<n, T: Plain, R: Plain>(
  script: [R],
  last: Int,
  step: Step<n, T>,
  edit running: [R; n],
) -> loom.Flow {
  for lane in 0..n {
    running[lane] = script.get(step.number * n + lane) else running[lane]
  }

  if step.number == last { :stop } else { :go_on }
}

// Results that are wider than their items come back to their own sequences too.
fn widened<n>(sequences: [[u8]]) -> (loom.Separated<u32>, List<u32>) {
  require 1 <= n <= loom.max_lanes
  claim result.0.count() == sequences.size and result.1.size == sequences.size
  claim every index, sequence in sequences {
    result.0.at(index).size == sequence.size
      and every i, byte in sequence { result.0.at(index)[i] == byte }
  }

  claim every index, sequence in sequences { result.1[index] == (sequence.last() else 0) }

  plan = Plan<n>.new(sequences)
  results = plan.weave(sequences).map(batch => widen(batch))
  (plan.separate(results), plan.last_results(results, if_empty: 0))
}

fn widen<n>(bytes: [u8; n]) -> [u32; n] {
  claim every lane in 0..n { result[lane] == bytes[lane] }

  var words = [u32(0); n]
  for lane in 0..n { words[lane] = bytes[lane] }
  words
}

fn call_everything<n, T: Addable>(sequences: [[T]], item: T, last: Int) {
  require 1 <= n <= loom.max_lanes

  _ = round_trip<n, T>(sequences, item).slices()
  _ = last_items<n, T>(sequences, item, item)
  plan = Plan<n>.new(sequences)
  _ = (plan.fits(sequences), plan.fullness().fraction(), plan.placements().list())
  for step in 0..plan.steps { _ = (masks_at(plan, step), ends_at(plan, step)) }
  _ = walk_and_weave(plan, sequences, item)
  pass_by_script<n, T, T>(sequences, item, item, sequences[1], sequences[0], last)
}

// The calls that take or give results, for 32-bit results from bytes, which most callers want.
fn call_with_wide_results<n>(bytes: [[u8]], words: [[u32]], last: Int) {
  require 1 <= n <= loom.max_lanes

  _ = widened<n>(bytes).0.slices()
  pass_by_script<n, u8, u32>(bytes, 0, 0, words[1], words[0], last)
}

// Generic code is proved for the types and sizes that it's called with. These are all of the shapes
// that README.md promises, so none depends on what another program here happens to call.
pub fn call_with_each_shape(
  bytes: [[u8]],
  shorts: [[u16]],
  words: [[u32]],
  numbers: [[Int]],
  last: Int,
) {
  call_everything<32, u8>(bytes, 0, last)
  call_everything<64, u8>(bytes, 0, last)
  call_everything<12, u16>(shorts, 0, last)
  call_everything<16, u32>(words, 0, last)
  call_everything<1, Int>(numbers, 0, last)
  call_everything<4, Int>(numbers, 0, last)
  call_everything<17, Int>(numbers, 0, last)
  call_with_wide_results<32>(bytes, words, last)
  call_with_wide_results<64>(bytes, words, last)
}
