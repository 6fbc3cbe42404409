// Each call that panics.
import loom { Flow, Plan, Step, has_lane, max_lanes }
import sim
import tasks
import ./helpers { blank_plan, stop_if, the_five, the_four }

test "a number of lanes that isn't from 1 to 64 is refused" {
  sim.allow_panics(2)
  expect tasks.isolated(() => blank_plan<0>([2, 1]).steps) fails tasks.StopReport { .. }
  expect tasks.isolated(() => blank_plan<65>([2, 1]).steps) fails tasks.StopReport { .. }
}

test "a step that's out of range is refused" {
  sim.allow_panics(3)
  plan = blank_plan<2>([each(0, 1, 3)])
  step = each(-1, plan.steps, plan.steps + 1, 1 << 40)
  expect tasks.isolated(() => plan.starts(step)) fails tasks.StopReport { .. }
  expect tasks.isolated(() => plan.valid(step)) fails tasks.StopReport { .. }
  expect tasks.isolated(() => plan.ends(step)) fails tasks.StopReport { .. }
}

test "a lane that's out of range is refused" {
  sim.allow_panics(1)
  lane = each(-1, max_lanes)
  expect tasks.isolated(() => has_lane(u64.max_value(), lane)) fails tasks.StopReport { .. }
}

test "an index of a sequence that's out of range is refused" {
  sim.allow_panics(1)
  count = each(0, 3)
  plan = blank_plan<2>(List.filled(count, each(0, 2)))
  results = plan.separate(List.filled(plan.steps, [0; 2]))
  index = each(-1, count, count + 1)
  expect tasks.isolated(() => results.at(index).size) fails tasks.StopReport { .. }
}

test "results for the wrong number of steps are refused" {
  sim.allow_panics(2)
  plan = Plan<2>.new<u8>(["ab", "c"])
  results = List.filled(each(0, 1, 3), [0; 2])
  expect tasks.isolated(() => plan.separate(results)) fails tasks.StopReport { .. }
  expect tasks.isolated(() => plan.last_results(results, 0)) fails tasks.StopReport { .. }
}

test "sequences that don't fit the plan are refused, and never cut short" {
  sim.allow_panics(1)
  plan = Plan<2>.new<u8>(["ab", "c"])
  expect tasks.isolated(() => plan.weave<u8>(["abc", "d"])) fails tasks.StopReport { .. }
}

test "a sequence that's shorter, was empty, or is missing or extra is refused too" {
  sim.allow_panics(2)
  plan = Plan<2>.new<u8>(["ab", "", "c"])
  misfits: List<List<[u8]>> = [
    ["a", "", "c"],
    ["ab", "", ""],
    ["ab", "x", "c"],
    ["ab", ""],
    ["ab", "", "c", ""],
  ]
  sequences = misfits[each(0..misfits.size)]
  expect not plan.fits(sequences)
  expect tasks.isolated(() => plan.weave(sequences)) fails tasks.StopReport { .. }
  expect tasks.isolated(() => { _ = plan.walk(sequences) }) fails tasks.StopReport { .. }
}

// Notes a call that was made before a panic.
port Witness {
  see()
}

shared type FakeWitness {}

FakeWitness is Witness {
  fn see(self) {}
}

type Way = walk | pass | pass_from_each | pass_until | pass_from_each_until

fn see(_step: Step<2, Int>, edit _running: [Int; 2]) { Witness.see() }

fn see_until_step_1(step: Step<2, Int>, edit _running: [Int; 2]) -> Flow {
  Witness.see()
  stop_if(step.number == 1)
}

fn expect_refusal_before_any_step(way: Way, plan: Plan<2>, sequences: [[Int]], initials: [Int]) {
  sim.allow_panics(1)
  expect tasks.isolated(() => {
    match way {
      :walk => for _ in plan.walk(sequences) { Witness.see() }
      :pass => _ = plan.pass(sequences, 0, see)
      :pass_from_each => _ = plan.pass_from_each(sequences, initials, see)
      :pass_until => _ = plan.pass_until(sequences, 0, see_until_step_1)
      :pass_from_each_until => _ = plan.pass_from_each_until(sequences, initials, see_until_step_1)
    }
  }) fails tasks.StopReport { .. }

  expect Witness.see never called
}

test "a walk and a pass refuse a misfit before any batch is seen" with Witness = FakeWitness {} {
  misfits: List<List<[Int]>> = [
    [[1, 2], [], [10, 20, 30, 40], [5, 6]],
    [[1, 2], [3], [10, 20, 30, 40], [5]],
    [[1, 2], [], [10, 20, 30, 40], []],
    [[1, 2], [], [10, 20, 30, 40], [5], []],
    [],
  ]
  sequences = misfits[each(0..misfits.size)]
  plan = Plan<2>.new(the_four())
  expect_refusal_before_any_step(each(Way.all), plan, sequences, List.filled(sequences.size, 0))
}

test "a misfit is refused even if the pass would stop before it" with Witness = FakeWitness {} {
  misfits: List<[Int]> = [[1, 2], [3, 4], [5, 6], [7], [8, 9]]
  expect_refusal_before_any_step(each(Way.all), Plan<2>.new(the_five()), misfits, [9, 8, 7, 6, 5])
}

test "a pass refuses too few or too many starting values before any batch is seen"
    with Witness = FakeWitness {} {
  way = each(Way.pass_from_each, :pass_from_each_until)
  sequences = if each(true, false) { the_four() } else { the_five() }
  initials = List.filled(each(0, 1, sequences.size - 1, sequences.size + 1), 0)
  expect_refusal_before_any_step(way, Plan<2>.new(sequences), sequences, initials)
}

test "a panic in the calculation ends the pass" with Witness = FakeWitness {} {
  sim.allow_panics(1)
  four = the_four()
  plan = Plan<2>.new(four)
  expect tasks.isolated(() => plan.pass(four, 0, (step, edit _) => {
    Witness.see()
    if step.number == 1 { panic("the calculation went wrong") }
  })) fails tasks.StopReport { .. }

  expect Witness.see.calls.size == 2
}
