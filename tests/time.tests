// Limits on time. A test's CPU time is a count of calls and loop passes, so it's the same on every
// machine.
import loom { Plan }
import random
import tasks
import ./helpers { add_entries, numbered }

// A few long sequences, and a crowd of empty or tiny ones. So no average describes them both.
fn lopsided_lengths(edit rng: random.Rng, lane_count: Int) -> List<Int> {
  few = 1 + rng.below(3 * lane_count)
  (long, tiny) = (8000 / max(few, lane_count), rng.below(3))
  var lengths = List.filled_by(few, _ => long - rng.below(long / 2))
    + List.filled_by(rng.below(4000), _ => rng.below(tiny + 1))
  if rng.below(2) == 0 { rng.shuffle(edit lengths) }
  lengths
}

fn expect_linear_time<n>(edit rng: random.Rng) {
  lists = numbered(lopsided_lengths(edit rng, n))
  sequences = lists.map(list => list[..])
  plan = Plan<n>.new(sequences)
  limits = tasks.Limits { cpu: :total(1us * (sequences.size + plan.steps * n) / 4) }
  expect tasks.isolated(limits: limits, () => Plan<n>.new(sequences).steps) == plan.steps
  expect tasks.isolated(limits: limits, () => plan.fits(sequences))
  expect tasks.isolated(limits: limits, () => plan.placements().count())
    == lists.count(list => not list.is_empty())

  batches = tasks.isolated(limits: limits, () => plan.weave(sequences))
  expect tasks.isolated(limits: limits, () => plan.walk(sequences).map(step => step.batch))
    == batches
  expect tasks.isolated(limits: limits, () => plan.pass(sequences, 0, add_entries<n>))
    == lists.map(list => list.sum())
  entries = tasks.isolated(
    limits: limits,
    () => plan.pass_until(sequences, 0, (step, edit totals) => {
      add_entries(step, edit totals)
      :go_on
    }),
  )

  expect entries == lists.map(list => some(list.sum()))
  expect tasks.isolated(limits: limits, () => plan.separate(batches).items) == lists.flatten()
  expect tasks.isolated(limits: limits, () => plan.last_results(batches, if_empty: -2))
    == lists.map(list => list.last() else -2)
}

test "each call takes time in proportion to the sequences and the slots" (seed: u64) {
  var rng = random.new(seed)
  match rng.below(4) {
    0 => expect_linear_time<1>(edit rng)
    1 => expect_linear_time<2>(edit rng)
    2 => expect_linear_time<4>(edit rng)
    else => expect_linear_time<17>(edit rng)
  }
}

test "empty sequences beside a few long ones don't slow weaving down" {
  long = List.filled(8000, u8(7))
  sequences = List.filled_by(50_000, i => long[..if i < 8 { long.size } else { 0 }])
  plan = Plan<4>.new(sequences)
  limits = tasks.Limits { cpu: :total(50ms) }
  expect tasks.isolated(limits: limits, () => plan.weave(sequences))
    == List.filled(16_000, [u8(7); 4])
}

test "a walk that stops early doesn't weave the rest" {
  long = List.filled(200_000, u8(7))
  plan = Plan<64>.new([long[..]])
  limits = tasks.Limits { cpu: :total(50ms) }
  expect tasks.isolated(limits: limits, () => plan.walk([long[..]]).first()?.valid) == 1
}

test "a pass that stops early doesn't weave the rest" {
  long = List.filled(200_000, u8(7))
  sequences: List<[u8]> = [long[..], "a"]
  plan = Plan<64>.new(sequences)
  limits = tasks.Limits { cpu: :total(50ms) }
  expect tasks.isolated(limits: limits, () => plan.pass_until(sequences, 0, (_, edit _) => :stop))
    == [none, 0]
}
