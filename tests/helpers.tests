// Inputs, calculations and checks that several files of tests use.
import loom { Flow, Plan, Step }
import random

pub fn the_four() -> List<[Int]> { [[1, 2], [], [10, 20, 30, 40], [5]] }

pub fn the_five() -> List<[Int]> { [[1, 2], [3, 4], [5, 6], [7], [8]] }

// Up to 255 lengths, which are mostly short. Some are 0, and a few are far longer than the rest.
pub fn uneven_lengths(seed: u64, count: u8) -> List<Int> {
  var rng = random.new(seed)
  longest = 1 + rng.below(40)
  List.filled_by(count, _ => rng.below(if rng.below(60) == 0 { 1200 } else { longest + 1 }))
}

// Sequences in which no two items are the same, and none is negative.
pub fn numbered(lengths: [Int]) -> List<List<Int>> {
  List.filled_by(
    lengths.size,
    sequence => List.filled_by(lengths[sequence], i => sequence * 1_000_000 + i),
  )
}

pub fn blank_plan<n>(lengths: [Int]) -> Plan<n> {
  sequences = lengths.map(length => List.filled(length, u8(0)))
  Plan<n>.new(sequences.map(sequence => sequence[..]))
}

pub fn stop_if(is_done: Bool) -> Flow {
  if is_done { :stop } else { :go_on }
}

pub fn add_entries<n>(step: Step<n, Int>, edit totals: [Int; n]) {
  for lane in 0..n { totals[lane] += step.batch[lane] }
}

pub fn read_digits<n>(digits: [Int; n], edit numbers: [Int; n]) {
  for lane in 0..n { numbers[lane] = numbers[lane] * 10 + digits[lane] }
}

pub fn hash_entries<n>(step: Step<n, u8>, edit hashes: [u32; n]) {
  for lane in 0..n { hashes[lane] = (hashes[lane] ^ step.batch[lane]) *% 16777619 }
}

// Each lane also reads the next, so the results depend on the padding and on the unused lanes.
pub fn mix_lanes<n>(step: Step<n, Int>, edit running: [Int; n]) {
  for lane in 0..n {
    running[lane] = running[lane] *% 31 +% running[(lane + 1) % n] +% step.batch[lane]
  }
}

pub fn mix_and_go_on<n>(step: Step<n, Int>, edit running: [Int; n]) -> Flow {
  mix_lanes(step, edit running)
  :go_on
}

// A running value that isn't a number, and that depends on the order of the items.
pub data Digest { hash: Int, count: u16 }

pub fn Digest.with_item(self, item: Int) -> Digest {
  Digest { hash: @hash *% 31 +% item, count: @count +% 1 }
}

// A different starting value for each sequence.
pub fn first_digests(count: Size) -> List<Digest> {
  List.filled_by(count, i => Digest { hash: -i, count: 0 })
}

// It ignores the masks, so it also changes the lanes that hold padding.
pub fn digest_entries<n>(step: Step<n, Int>, edit digests: [Digest; n]) {
  for lane in 0..n { digests[lane] = digests[lane].with_item(step.batch[lane]) }
}

pub fn expect_round_trip<n, T: Addable>(lists: [List<T>], padding: T) {
  sequences = lists.map(list => list[..])
  plan = Plan<n>.new(sequences)
  expect plan.separate(plan.weave(sequences, padding)).slices() == sequences
}
