// Slow models of the rules, which share no code with what they check.
import loom { Plan, Step, has_lane }
import ./helpers { Digest, mix_lanes }

// SPEC.md's rule, an item at a time. Each lane lists its items, and whether each is a start and
// whether it's an end.
pub fn plain_lanes<T: Plain>(sequences: [[T]], lane_count: Int) -> List<List<(T, Bool, Bool)>> {
  var lanes = List.filled(lane_count, List<(T, Bool, Bool)>())
  for sequence in sequences.sorted_by(sequence => -sequence.size) {
    least = lanes.find_min_by(lane => lane.size) else panic("there is at least one lane")
    for i, item in sequence { lanes[least].push((item, i == 0, i == sequence.size - 1)) }
  }

  lanes
}

// Reads those lanes a step at a time.
pub fn plain_steps<n, T: Plain>(sequences: [[T]], padding: T) -> List<Step<n, T>> {
  lanes = plain_lanes(sequences, n)
  List.filled_by(lanes.map(lane => lane.size).max() else 0, number => {
    var step = Step { number, batch: [padding; n], starts: 0, valid: 0, ends: 0 }
    for lane in 0..n {
      (item, is_start, is_end) = lanes[lane].get(number) else continue
      step.batch[lane] = item
      step.starts |= u64(is_start) << lane
      step.valid |= u64(1) << lane
      step.ends |= u64(is_end) << lane
    }

    step
  })
}

// Each sequence's digest by a plain loop, or none if its last item isn't in the steps that were
// reached. No two items may be the same.
pub fn plain_digests<n>(
  sequences: [[Int]],
  initials: [Digest],
  reached: [Step<n, Int>],
) -> List<Digest?> {
  var reached_items = Set<Int>()
  for step in reached { reached_items.extend(step.batch) }

  List.filled_by(sequences.size, i => {
    if sequences[i].last() is some(last) and not reached_items.has(last) { return none }
    var digest = initials[i]
    for item in sequences[i] { digest = digest.with_item(item) }
    digest
  })
}

// The running values that `mix_lanes` should find at each step, by the rules in README.md.
pub fn plain_found<n>(plan: Plan<n>, sequences: [[Int]], initials: [Int]) -> List<[Int; n]> {
  first = initials.first() else return []
  var latest = [first; n], running = [first; n], found = List<[Int; n]>()
  var placements = plan.placements()
  for step in plan.walk(sequences, -1) {
    for lane in 0..n {
      if not has_lane(step.starts, lane) { continue }
      placement = placements.next() else panic("each start has a placement")
      latest[lane] = initials[placement.sequence]
      running[lane] = latest[lane]
    }

    found.push(running)
    mix_lanes(step, edit running)
    for lane in 0..n {
      if has_lane(step.ends, lane) { running[lane] = latest[lane] }
    }
  }

  found
}
