// Passes that can stop. core/passing.tests stops them at drawn steps, with small buffers.
import loom { Plan, has_lane }
import masks
import ./helpers {
  add_entries, hash_entries, mix_and_go_on, mix_lanes, read_digits, stop_if, the_five,
}

// Returns the number of calls, and the entries.
fn digits_of_five(plan: Plan<2>, stop_at: Int?) -> (Int, List<Int?>) {
  var calls = 0
  entries = plan.pass_from_each_until(the_five(), [9, 8, 7, 6, 5], (step, edit numbers) => {
    calls += 1
    read_digits(step.batch, edit numbers)
    stop_if(step.number == stop_at)
  })

  (calls, entries)
}

test "the call that says stop counts in full and is the last, and the plan can be used again" {
  plan = Plan<2>.new(the_five())
  expect digits_of_five(plan, stop_at: 1) == (2, [912, 834, none, none, none])
  expect digits_of_five(plan, stop_at: none) == (4, [912, 834, 756, 67, 58])
  expect digits_of_five(plan, stop_at: 3) == (4, [912, 834, 756, 67, 58])
}

test "a sequence that was begun but not finished has none" {
  expect digits_of_five(Plan<2>.new(the_five()), stop_at: 2) == (3, [912, 834, none, 67, none])
}

fn totals_until(sequences: [[Int]], initial: Int, stop_at: Int) -> List<Int?> {
  Plan<2>.new(sequences).pass_until(sequences, initial, (step, edit totals) => {
    add_entries(step, edit totals)
    stop_if(step.number == stop_at)
  })
}

test "the longest sequences go first, so a late stop may leave no results" {
  sequences: List<[Int]> = [[7], [1, 2, 3], [4, 5, 6]]
  expect totals_until(sequences, 0, stop_at: 1) == [none, none, none]
  expect totals_until(sequences, 0, stop_at: 2) == [none, 6, 15]
}

test "an empty sequence has its starting value even when the pass stops" {
  expect totals_until([[20], [], [1, 2, 3], [7], [4, 5], [8], []], 100, stop_at: 2)
    == [120, 100, 106, none, 109, none, 100]
}

test "a result that equals its starting value isn't mistaken for none" {
  expect totals_until([[0], [0], [0]], 0, stop_at: 0) == [0, 0, none]
}

test "a result that is itself none isn't mistaken for having none" {
  sequences: List<[Int]> = [[5], [0], [6], []]
  initial: Int? = none
  entries = Plan<2>.new(sequences).pass_until(sequences, initial, (step, edit found) => {
    for lane in 0..2 {
      if step.batch[lane] > 0 { found[lane] = step.batch[lane] }
    }

    :stop
  })

  expect entries == [some(some(5)), some(none), none, some(none)]
}

test "a calculation that never says stop gets what a pass gives, even if it mixes the lanes" (
  lists: List<List<Int>>,
  initial: Int,
  padding: Int,
) {
  sequences = lists.map(list => list[..])
  plan = Plan<5>.new(sequences)
  expect plan.pass_until(sequences, initial, padding, mix_and_go_on<5>)
    == plan.pass(sequences, initial, padding, mix_lanes<5>).map(value => some(value))

  initials = List.filled_by(lists.size, i => initial +% i)
  expect plan.pass_from_each_until(sequences, initials, padding, mix_and_go_on<5>)
    == plan.pass_from_each(sequences, initials, padding, mix_lanes<5>).map(value => some(value))
}

test "a search stops at the first key that has a hash" {
  keys: List<[u8]> = ["a", "bar", "b", "foo"]
  var calls = 0
  hashes = Plan<2>.new(keys).pass_until(keys, u32(2166136261), (step, edit running) => {
    calls += 1
    hash_entries(step, edit running)
    for lane in 0..2 {
      if has_lane(step.ends, lane) and running[lane] == 2851307223 { return :stop }
    }

    :go_on
  })

  expect calls == 3 and hashes == [none, 1991736602, none, 2851307223]
}

// README.md's search. It returns the number of calls, and the entries.
fn search(keys: [[u8]], wanted: u32) -> (Int, List<u32?>) {
  var calls = 0
  hashes = Plan<32>.new(keys).pass_until(keys, u32(2166136261), (step, edit running) => {
    calls += 1
    hash_entries(step, edit running)
    matching = masks.bitmask_x32(lane => running[lane] == wanted)
    stop_if((matching & step.ends) != 0)
  })

  (calls, hashes)
}

test "of two keys with the same hash, a search finds the one that finishes first" {
  expect search(["costarring", "liquid"], 1582148253) == (6, [none, 1582148253])
}

test "a search doesn't stop for an empty key" {
  expect search(["", "foo"], 2166136261) == (3, [2166136261, 2851307223])
}
