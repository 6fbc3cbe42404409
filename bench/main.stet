// Times each stage on large inputs, and then a whole calculation. It fails if any answer is wrong.
import loom { Placement, Plan, has_lane }
import random
import ../support/cutting { cut_to_lengths }
import ../support/measuring { best_time, milliseconds }
import ./search

const rounds = 5

data WrongAnswer { stage: Text }

// Draws lengths evenly from 0 to `longest`, until they add up to this many items.
fn drawn_lengths(items: Size, longest: Size) -> List<Int> {
  var rng = random.new(1), lengths = List<Int>(), left: Int = items
  while left > 0 {
    length = min(rng.below(longest + 1), left)
    lengths.push(length)
    left -= length
  }

  lengths
}

// Each item has to be where the plan says and be marked, and nothing else may be marked.
fn check_batches<n, T: Addable>(plan: Plan<n>, sequences: [[T]], batches: [[T; n]]) {
  for Placement { sequence, lane, start, .. } in plan.placements() {
    for i, item in sequences[sequence] {
      step = start + i
      if batches[step][lane] != item { fail WrongAnswer { stage: "weave" } }
      if has_lane(plan.starts(step), lane) != (i == 0) { fail WrongAnswer { stage: "starts" } }
      if not has_lane(plan.valid(step), lane) { fail WrongAnswer { stage: "valid" } }
    }
  }

  var marked = 0
  for step in 0..plan.steps {
    marked += (plan.valid(step) | plan.starts(step)).count_ones()
  }

  if marked != sequences.sum(sequence => sequence.size) { fail WrongAnswer { stage: "padding" } }
}

fn shown(time: Duration) -> Text { "{milliseconds(time)} ms" }

fn time_stages<n, T: Addable>(name: Str, items: [T], longest: Size) {
  sequences = cut_to_lengths(items, drawn_lengths(items.size, longest))
  (plan, planning) = best_time(rounds, () => Plan<n>.new(sequences))
  (batches, weaving) = best_time(rounds, () => plan.weave(sequences))
  check_batches(plan, sequences, batches)
  (separated, separating) = best_time(rounds, () => plan.separate(batches))
  if separated.slices() != sequences { fail WrongAnswer { stage: "separate" } }

  Console.print(
    "{sequences.size} sequences of up to {longest} {name}, in {n} lanes: {plan.fullness()}"
  )
  Console.print("  plan {shown(planning)}, weave {shown(weaving)}, separate {shown(separating)}")
}

fn time_search(bases: [u8], longest: Size) {
  strands = cut_to_lengths(bases, drawn_lengths(bases.size, longest))
  (expected, plain) = best_time(rounds, () => search.one_by_one(strands))
  (found, woven) = best_time(rounds, () => search.side_by_side(strands))
  if found != expected { fail WrongAnswer { stage: "search" } }

  Console.print("A search of {strands.size} strands of up to {longest} bases")
  Console.print("  one by one {shown(plain)}, side by side {shown(woven)} with every stage")
}

fn main() {
  var rng = random.new(2)
  bytes = List.filled_by(32_000_000, _ => u8(rng.below(256)))
  time_stages<32, u8>("bytes", bytes, 16)
  time_stages<32, u8>("bytes", bytes, 64)
  time_stages<32, u8>("bytes", bytes, 10_000)
  time_stages<64, u8>("bytes", bytes, 300)
  time_stages<12, u16>("u16s", List.filled_by(16_000_000, i => u16.wrap(i)), 64)
  time_stages<16, u32>("u32s", List.filled_by(8_000_000, i => u32(i)), 64)
  time_stages<4, Int>("Ints", List.filled_by(4_000_000, i => i), 64)

  bases = bytes.map(byte => byte % 4)
  time_search(bases, 64)
  time_search(bases, 300)
}
