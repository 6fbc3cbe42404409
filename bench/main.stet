// Times each stage on large inputs, and then a whole calculation. It fails if any answer is wrong.
import loom { Placement, Plan, has_lane }
import random
import ./search

const rounds = 5

data WrongAnswer { stage: Text }

// Returns the least time that `work` took, in milliseconds, and its answer.
fn best_time<R: Owned>(work: fn() -> R) -> (Text, R) {
  var best: Duration? = none, answer: R? = none
  for _ in 0..rounds {
    answer = none  // The last answer's memory is free again before the next is made.
    start = Clock.monotonic()
    answer = work()
    elapsed = Clock.monotonic() - start
    best = min(best else elapsed, elapsed)
  }

  time = best else panic("there is at least one round")
  ((time.float_seconds() * 1000.0).to_fixed(1), answer else panic("there is at least one round"))
}

// Cuts items into sequences whose lengths are drawn evenly from 0 to `longest`.
fn cut<T: Plain>(items: [T], longest: Size) -> List<[T]> {
  var rng = random.new(1), sequences = List<[T]>(), at = 0
  while at < items.size {
    end = min(at + rng.below(longest + 1), items.size)
    sequences.push(items[at..end])
    at = end
  }

  sequences
}

// Each item has to be where the plan says and be marked, and nothing else may be marked.
fn check_batches<n, T: Addable>(plan: Plan<n>, sequences: [[T]], batches: [[T; n]]) {
  for Placement { sequence, lane, start, .. } in plan.placements() {
    for i, item in sequences[sequence] {
      step = start + i
      if batches[step][lane] != item { fail WrongAnswer { stage: "weave" } }
      if has_lane(plan.starts(step), lane) != (i == 0) { fail WrongAnswer { stage: "starts" } }
      if not has_lane(plan.valid(step), lane) { fail WrongAnswer { stage: "valid" } }
    }
  }

  var marked = 0
  for step in 0..plan.steps {
    marked += (plan.valid(step) | plan.starts(step)).count_ones()
  }

  if marked != sequences.sum(sequence => sequence.size) { fail WrongAnswer { stage: "padding" } }
}

fn time_stages<n, T: Addable>(name: Str, items: [T], longest: Size) {
  sequences = cut(items, longest)
  (planning, plan) = best_time(() => Plan<n>.new(sequences))
  (weaving, batches) = best_time(() => plan.weave(sequences))
  check_batches(plan, sequences, batches)
  (separating, separated) = best_time(() => plan.separate(batches))
  if separated.slices() != sequences { fail WrongAnswer { stage: "separate" } }

  Console.print(
    "{sequences.size} sequences of up to {longest} {name}, in {n} lanes: {plan.fullness()}"
  )
  Console.print("  plan {planning} ms, weave {weaving} ms, separate {separating} ms")
}

fn time_search(bases: [u8], longest: Size) {
  strands = cut(bases, longest)
  (plain, expected) = best_time(() => search.one_by_one(strands))
  (woven, found) = best_time(() => search.side_by_side(strands))
  if found != expected { fail WrongAnswer { stage: "search" } }

  Console.print("A search of {strands.size} strands of up to {longest} bases")
  Console.print("  one by one {plain} ms, side by side {woven} ms with every stage")
}

fn main() {
  var rng = random.new(2)
  bytes = List.filled_by(32_000_000, _ => u8(rng.below(256)))
  time_stages<32, u8>("bytes", bytes, 16)
  time_stages<32, u8>("bytes", bytes, 64)
  time_stages<32, u8>("bytes", bytes, 10_000)
  time_stages<64, u8>("bytes", bytes, 300)
  time_stages<12, u16>("u16s", List.filled_by(16_000_000, i => u16.wrap(i)), 64)
  time_stages<16, u32>("u32s", List.filled_by(8_000_000, i => u32(i)), 64)
  time_stages<4, Int>("Ints", List.filled_by(4_000_000, i => i), 64)

  bases = bytes.map(byte => byte % 4)
  time_search(bases, 64)
  time_search(bases, 300)
}
