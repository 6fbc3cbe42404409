// Every call, when there are no sequences or all of them are empty.
import loom { Plan }
import ./helpers { blank_plan, expect_round_trip, numbered }

test "with no items there are no batches, and nothing is wasted" {
  plan = blank_plan<8>(List.filled(each(0, 1, 20), 0))
  expect plan.steps == 0 and plan.fullness().fraction() == 1.0
  expect "{plan.fullness()}" == "0 of 0 slots filled (100.0%)"
}

test "with no items, each sequence still gets its empty result" {
  expect_round_trip<8, Int>(numbered(List.filled(each(0, 1, 20), 0)), -1)
}

test "with no items, a walk has no steps" {
  sequences = List<[u8]>.filled(each(0, 3), "")
  expect Plan<2>.new(sequences).walk(sequences).count() == 0
}

test "with no items, a pass never calculates, and gives back the starting values" {
  initials = [4, 5, 6].first_items(each(0, 3))
  sequences = List<[u8]>.filled(initials.size, "")
  plan = Plan<2>.new(sequences)
  var calls = 0
  expect plan.pass_from_each(sequences, initials, (_, edit _) => { calls += 1 }) == initials
  expect plan.pass(sequences, 7, (_, edit _) => { calls += 1 }) == List.filled(initials.size, 7)
  expect calls == 0
}

test "with no items, a calculation that would stop at once is never called" {
  initials = [4, 5, 6].first_items(each(0, 3))
  sequences = List<[u8]>.filled(initials.size, "")
  plan = Plan<2>.new(sequences)
  var calls = 0
  entries = plan.pass_from_each_until(sequences, initials, (_, edit _) => {
    calls += 1
    :stop
  })

  expect calls == 0 and entries == initials.map(initial => some(initial))
}
