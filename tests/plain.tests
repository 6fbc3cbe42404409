// Slow models of the rules, which share no code with what they check.
import loom { Plan, Step, has_lane }
import ./helpers { mix_lanes }

// SPEC.md's rule, an item at a time. Each lane lists its items, and whether each is a start and
// whether it's an end.
pub fn plain_lanes<T: Plain>(sequences: [[T]], lane_count: Int) -> List<List<(T, Bool, Bool)>> {
  var lanes = List.filled(lane_count, List<(T, Bool, Bool)>())
  for sequence in sequences.sorted_by(sequence => -sequence.size) {
    least = lanes.find_min_by(lane => lane.size) else panic("there is at least one lane")
    for i, item in sequence { lanes[least].push((item, i == 0, i == sequence.size - 1)) }
  }

  lanes
}

// The running values that `mix_lanes` should find at each step, by the rules in README.md.
pub fn plain_found<n>(plan: Plan<n>, sequences: [[Int]], initials: [Int]) -> List<[Int; n]> {
  first = initials.first() else return []
  var latest = [first; n], running = [first; n], found = List<[Int; n]>()
  var placements = plan.placements()
  for step in plan.walk(sequences, -1) {
    for lane in 0..n {
      if not has_lane(step.starts, lane) { continue }
      placement = placements.next() else panic("each start has a placement")
      latest[lane] = initials[placement.sequence]
      running[lane] = latest[lane]
    }

    found.push(running)
    mix_lanes(step, edit running)
    for lane in 0..n {
      if has_lane(step.ends, lane) { running[lane] = latest[lane] }
    }
  }

  found
}
