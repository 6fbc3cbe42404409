// Takes a running value for each lane through a walk, and keeps one result for each sequence.

import ./loading { max_lanes }
import ./spots { lane_of, step_of }
import ./walking { Step, Walk }

// Sorting scatters the sequences, so each one's value is prefetched this many turns early.
const turns_ahead = 64

// Replaces each sequence's starting value with its result.
//
// It goes from one start to the next, and doesn't test the masks, so that the steps between them
// do nothing but calculate. A result is taken when its lane is needed again, or reaches its load.
pub simd fn pass<n, T: Plain, R: Plain>(
  take walk: Walk<n, T>,
  edit values: [R],
  calculate: fn(Step<n, T>, edit [R; n]),
) {
  require 1 <= n <= max_lanes

  schedule = walk.schedule
  filler = values.first() else return
  var running = [filler; n], owners = [Size(0); n], turn: Size = 0
  for group in schedule.groups {
    if turn >= group.first_spot + group.count { continue }  // It's a later piece.

    (members, spots) = (schedule.sorted.members[group.first_member..], schedule.spots_of(group))
    (first, origin) = (group.section * schedule.sorted.section_size, group.origin())
    for i in turn - group.first_spot..spots.size {
      if members.get(i + turns_ahead) is some(later) { values.prefetch(first + later) }
      (sequence, lane, start) = (first + members[i], lane_of(spots[i]), origin + step_of(spots[i]))
      calculate_until(start, edit walk, edit running, calculate)
      if start > 0 { values[owners[lane]] = running[lane] }
      (running[lane], owners[lane]) = (values[sequence], sequence)
    }

    turn = group.first_spot + group.count
  }

  loads = schedule.lanes.loads
  for lane in loads.sorted_indexes((a, b) => a < b) {
    calculate_until(loads[lane], edit walk, edit running, calculate)
    if loads[lane] > 0 { values[owners[lane]] = running[lane] }
  }
}

inline fn calculate_until<n, T: Plain, R: Plain>(
  end: Size,
  edit walk: Walk<n, T>,
  edit running: [R; n],
  calculate: fn(Step<n, T>, edit [R; n]),
) {
  if walk.position >= end { return }

  // Nothing indexes this copy by a lane that's only known at run time, so it can stay in registers.
  var row = running
  for _ in walk.position..end {
    step = walk.next() else panic("no sequence goes past the last step")
    calculate(step, edit row)
  }

  running = row
}
