test "a total begins again at each start, and padding adds nothing" {
  sequences: List<[u8]> = [[200, 100], [], [1, 2, 3, 4], [5]]
  plan = Plan<2>.new(sequences)
  totals = running_totals(plan, plan.weave(sequences, padding: 9), byte => Int(byte))
  expect totals == [[1, 200], [3, 300], [6, 5], [10, 5]]
}
