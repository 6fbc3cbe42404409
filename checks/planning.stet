// Plans one set of very uneven keys, so that the rise in the process's peak memory is that plan's.
// It takes their name, or a seed to draw them from, and fails if the plan is too large or wrong.
import loom { Plan }
import random
import ../support/measuring { peak_memory }

type Keys = one_giant | four_giants

data WrongAnswer { call: Text, step: Int? = none }
data TooLarge { bytes: Int, limit: Int }

// A plan depends only on the lengths, so the keys can share their bytes.
fn plan_within<n>(lengths: [Int], limit: Int) -> Plan<n> {
  blank = List.filled(lengths.max() else 0, u8(0))
  keys = lengths.map(length => blank[..length])
  before = peak_memory()
  plan = Plan<n>.new(keys)
  bytes = peak_memory() - before
  Console.print("{bytes / 1_000_000} MB of {limit / 1_000_000}, in {n} lanes: {plan.fullness()}")
  if bytes > limit { fail TooLarge { bytes, limit } }
  plan
}

fn plan_giants(giants: [Int], fullness: Str) -> Plan<32> {
  plan = plan_within<32>(giants + List.filled(1000, 8), 500_000_000)
  if "{plan.fullness()}" != fullness { fail WrongAnswer { call: "fullness" } }
  plan
}

fn check_masks(plan: Plan<32>, step: Size, starts: u64, valid: u64, ends: u64) {
  if plan.starts(step) != starts { fail WrongAnswer { call: "starts", step } }
  if plan.valid(step) != valid { fail WrongAnswer { call: "valid", step } }
  if plan.ends(step) != ends { fail WrongAnswer { call: "ends", step } }
}

fn check_one_giant() {
  plan = plan_giants([1_000_000_000], "1000008000 of 32000000000 slots filled (3.1%)")
  check_masks(plan, 255, starts: 0, valid: 4_294_967_295, ends: 4_294_967_294)
  check_masks(plan, 256, starts: 510, valid: 511, ends: 0)
  check_masks(plan, 263, starts: 0, valid: 511, ends: 510)
  check_masks(plan, 264, starts: 0, valid: 1, ends: 0)
  check_masks(plan, 999_999_999, starts: 0, valid: 1, ends: 1)
}

fn check_four_giants() {
  giants = [100_000_000, 200_000_000, 300_000_000, 400_000_000]
  plan = plan_giants(giants, "1000008000 of 12800000000 slots filled (7.8%)")
  check_masks(plan, 99_999_999, starts: 0, valid: 15, ends: 8)
  check_masks(plan, 100_000_000, starts: 0, valid: 7, ends: 0)
  check_masks(plan, 299_999_999, starts: 0, valid: 3, ends: 2)
  check_masks(plan, 300_000_000, starts: 0, valid: 1, ends: 0)
}

// Draws a number from 1 to 2^bits, with each order of magnitude about as likely.
fn of_any_scale(edit rng: random.Rng, bits: Size) -> Int { 1 + rng.below(1 << rng.below(bits + 1)) }

// Up to three crowds of keys, each of which may be one giant, a million tiny keys or anything
// between.
fn drawn_lengths(edit rng: random.Rng) -> List<Int> {
  var lengths = List<Int>()
  for _ in 0..=rng.below(3) {
    count = of_any_scale(edit rng, if rng.below(2) == 0 { 7 } else { 20 })
    longest = 200_000_000 / of_any_scale(edit rng, 4) / count
    spread = longest / of_any_scale(edit rng, 3)
    for _ in 0..count { lengths.push(longest - rng.below(spread + 1)) }
  }

  // A low mean length has the long keys copied in more pieces, and the plan lists each.
  if rng.below(2) == 0 { lengths.grow_by(lengths.sum() / 300, rng.below(2)) }
  if rng.below(2) == 0 { rng.shuffle(edit lengths) }
  lengths
}

fn check_drawn(seed: u64) {
  var rng = random.new(seed)
  lengths = drawn_lengths(edit rng)
  limit = lengths.sum() / 2 + 8 * lengths.size + 4_000_000
  if rng.below(4) == 0 {
    _ = plan_within<64>(lengths, limit)
  } else {
    _ = plan_within<32>(lengths, limit)
  }
}

data Usage { keys: List<Keys> = Keys.all }

fn main() {
  [name] = Env.args() else fail Usage {}
  if name.to_u64() is some(seed) { return check_drawn(seed) }
  keys = Keys.from_name(name) else fail Usage {}
  match keys {
    :one_giant => check_one_giant()
    :four_giants => check_four_giants()
  }
}
