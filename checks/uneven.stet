// Checks every answer of every call against SPEC.md's rule, on lopsided inputs that are large
// enough to be shared among cores. test/large.sh runs it.
import loom { Placement, Plan, Step }
import random
import ../support/cutting { cut_to_lengths }

type Shape =
  | long_tail
  | tail_of_words
  | one_giant
  | all_long
  | empty_stretches
  | empty_ends
  | nearly_all_empty
  | all_empty
  | rising
  | all_ones

fn lengths_of(shape: Shape) -> List<Int> {
  var rng = random.new(1)
  match shape {
    // Each doubling of the length is half as likely as the last.
    :long_tail => List.filled_by(150_000, _ => 60_000 / (1 + rng.below(60_000)))
    :tail_of_words =>
      List.filled_by(300_000, _ => rng.below(if rng.below(5000) == 0 { 3000 } else { 9 }))
    :one_giant => List.filled_by(70_000, i => if i == 40_001 { 300_000 } else { rng.below(5) })
    :all_long => List.filled_by(300, _ => 1000 + rng.below(9000))
    :empty_stretches =>
      List.filled_by(500_000, i => if i / 50_000 % 3 == 1 { rng.below(40) } else { 0 })
    :empty_ends =>
      List.filled_by(400_000, i => if 150_000 <= i < 250_000 { rng.below(12) } else { 0 })
    :nearly_all_empty => List.filled_by(1_200_000, i => if i % 99_991 == 7 { 30_000 } else { 0 })
    :all_empty => List.filled(400_000, 0)
    :rising => List.filled_by(100_000, i => i / 2000)
    :all_ones => List.filled(1_100_001, 1)
  }
}

data WrongAnswer { shape: Shape, lanes: Int, call: Text }

// The rule as SPEC.md words it, with README.md's ties.
fn plain_place(lengths: [Int], lane_count: Int) -> List<Placement> {
  var loads = List.filled(lane_count, 0), placements = List<Placement>()
  for sequence in lengths.sorted_indexes((a, b) => a > b) {
    length = lengths[sequence]
    if length == 0 { continue }
    lane = loads.find_min_by(load => load) else panic("there is at least one lane")
    placements.push(Placement { sequence, length, lane, start: loads[lane] })
    loads[lane] += length
  }

  placements
}

// Returns the first call whose answer isn't the plain rule's.
fn wrong_call<n, T: Addable>(sequences: [[T]], padding: T) -> Text? {
  placements = plain_place(sequences.map(sequence => sequence.size), n)
  steps = placements.map(placement => placement.start + placement.length).max() else 0
  var batches = List.filled(steps, [padding; n]), loads = [Size(0); n], items = 0
  var starts = List.filled(steps, u64(0)), valid = List.filled(steps, u64(0))
  var ends = List.filled(steps, u64(0))
  for Placement { sequence, length, lane, start } in placements {
    starts[start] |= u64(1) << lane
    ends[start + length - 1] |= u64(1) << lane
    loads[lane] += length
    items += length
    for i, item in sequences[sequence] {
      batches[start + i][lane] = item
      valid[start + i] |= u64(1) << lane
    }
  }

  plan = Plan<n>.new(sequences)
  if plan.steps != steps or plan.loads != loads { return "new" }
  if not plan.fits(sequences) { return "fits" }
  if plan.placements().list() != placements { return "placements" }
  if plan.weave(sequences, padding) != batches { return "weave" }
  if List.filled_by(steps, step => plan.starts(step)) != starts { return "starts" }
  if List.filled_by(steps, step => plan.valid(step)) != valid { return "valid" }
  if List.filled_by(steps, step => plan.ends(step)) != ends { return "ends" }
  if plan.walk(sequences, padding).count() != steps { return "walk" }
  for number, step in plan.walk(sequences, padding).list() {
    if step != Step {
      number,
      batch: batches[number],
      starts: starts[number],
      valid: valid[number],
      ends: ends[number],
    } {
      return "walk"
    }
  }

  if plan.fullness() != loom.Fullness { items, slots: steps * n } { return "fullness" }
  if plan.separate(batches).slices() != sequences { return "separate" }
  lasts = sequences.map(sequence => sequence.last() else padding)
  if plan.last_results(batches, if_empty: padding) != lasts { return "last_results" }
  if plan.pass(sequences, padding, padding, (step, edit running) => { running = step.batch })
      != lasts {
    return "pass"
  }

  none
}

// No item is 0 or 1, so one can't be mistaken for fresh memory or for padding.
fn check<n, T: Addable>(shape: Shape, padding: T, item_at: fn(Int) -> T) {
  lengths = lengths_of(shape)
  items = List.filled_by(lengths.sum(), item_at)
  sequences = cut_to_lengths(items, lengths)
  if wrong_call<n, T>(sequences, padding) is some(call) {
    fail WrongAnswer { shape, lanes: n, call }
  }
}

fn main() {
  var rng = random.new(2)
  for shape in Shape.all {
    check<64, u8>(shape, 1, _ => u8(2 + rng.below(254)))
    check<32, u8>(shape, 1, _ => u8(2 + rng.below(254)))
    check<16, u32>(shape, 1, i => u32(2 + i))
    check<12, u16>(shape, 1, i => u16(2 + i % 65_521))
    check<4, Int>(shape, 1, i => 2 + i)
    Console.print("{shape.name}: every answer is right")
  }
}
