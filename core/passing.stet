// Takes a running value for each lane through a walk, and keeps one result for each sequence.

part proofs/passing

import ./loading { max_lanes }
import ./pass_rules {
  Call, are_all_results, are_entries, are_results, begins_padding, carry_nothing_past_ends,
  follow_walk, is_carried, is_followed, is_own, is_own_or_none, is_result, left_at_end, obey_flow,
  padding_of, restart_in_padding,
}
import ./placing { Group, Schedule }
import ./rules { Span, load_of }
import ./spots { lane_of, step_of }
import ./walking { Step, Walk, is_over, is_step, turns_ahead }
import ./weaving

// What a calculation says at the end of a call.
pub type Flow = go_on | stop

// The starting values, which needn't be listed if they're all the same.
pub type Initials<R: Plain> = for_all(R) | for_each([R])

inline fn Initials.at(self, sequence: Int) -> R {
  match self {
    :for_all(initial) => initial
    :for_each(initials) => initials[sequence]
  }
}

pub spec fn Initials.list(self, count: Int) -> [R] {
  match self {
    :for_all(initial) => range_list(0, count).map(_ => initial)
    :for_each(initials) => initials
  }
}

// Replaces each sequence's starting value with its result, and returns the calls that it made.
pub fn pass<n, T: Plain, R: Plain>(
  take walk: Walk<n, T>,
  edit values: [R],
  calculate: fn(Step<n, T>, edit [R; n]),
) -> ProofOnly<List<Call<n, T, R>>> {
  require 1 <= n <= max_lanes, walk.position == 0, values.size == walk.sequences.size
  claim never panics
  claim result.size == old walk.schedule.lanes.steps
    and follow_walk(result, old walk.sequences, old walk.schedule, old walk.padding)
  claim are_results(values, old values, result, old walk.schedule)
  claim restart_in_padding(result, old values, old walk.schedule)

  proof spans_are_within(walk.schedule)
  initials: ProofOnly<List<R>> = proof_only(values)
  run(walk, edit values, initials, (_, own) => own, left => left, calculate, _ => :go_on)
}

// Returns each sequence's result, or none if the calculation stopped before its last item, and the
// calls that it made.
pub fn pass_until<n, T: Plain, R: Plain>(
  take walk: Walk<n, T>,
  initials: Initials<R>,
  calculate: fn(Step<n, T>, edit [R; n]) -> Flow,
) -> (List<R?>, ProofOnly<List<Call<n, T, R>>>) {
  require 1 <= n <= max_lanes, walk.position == 0
  require if initials is :for_each(own) { own.size == walk.sequences.size }
  claim never panics
  claim obey_flow(result.1, old walk.schedule.lanes.steps)
    and follow_walk(result.1, old walk.sequences, old walk.schedule, old walk.padding)
  claim are_entries(result.0, initials.list(old walk.sequences.size), result.1, old walk.schedule)
  claim restart_in_padding(result.1, initials.list(old walk.sequences.size), old walk.schedule)

  // An empty sequence needs no step, so it has its result already.
  lengths = walk.schedule.sorted.short_lengths
  var entries: List<R?> = List.filled_by(lengths.size, sequence => {
    if lengths[sequence] == 0 { some(initials.at(sequence)) } else { none }
  })

  calls = run(
    walk,
    edit entries,
    proof_only(initials.list(lengths.size)),
    (sequence, _) => initials.at(sequence),
    left => some(left),
    calculate,
    flow => flow,
  )

  (entries, calls)
}

// Stores the result of each sequence whose last item it reaches, leaves the other entries alone,
// and returns the calls that it made. `initial_of` gets a sequence's index and its entry, so that
// one list can hold both the starting values and the results. As a Size, that index would cost a
// guard for each sequence. `flow_of` says whether the calculation's answer means stop.
//
// It goes from one start to the next, and doesn't test the masks, so that the steps between them
// do nothing but calculate. A result is taken when its lane is needed again, or reaches its load.
// So after a stop it goes on taking results, and returns when it would need another step.
simd fn run<n, T: Plain, R: Plain, Entry: Plain, Answer: Plain>(
  take walk: Walk<n, T>,
  edit entries: [Entry],
  initials: ProofOnly<List<R>>,
  initial_of: pure fn(Int, Entry) -> R,
  entry_of: pure fn(R) -> Entry,
  calculate: fn(Step<n, T>, edit [R; n]) -> Answer,
  flow_of: pure fn(Answer) -> Flow,
) -> ProofOnly<List<Call<n, T, R>>> {
  require 1 <= n <= max_lanes, walk.position == 0, entries.size == walk.sequences.size
  proved require initials.size == entries.size and every sequence, entry in entries {
    if initial_of(sequence, entry) returns initial { identical(initial, initials[sequence]) }
  }

  claim obey_flow(result, old walk.schedule.lanes.steps)
    and follow_walk(result, old walk.sequences, old walk.schedule, old walk.padding)
  claim result.size == old walk.schedule.lanes.steps
    or any answer: Answer { flow_of(answer) is :stop }
  claim every sequence, initial in initials {
    is_followed((old walk.schedule).span_of(sequence), initial, result)
  }

  claim restart_in_padding(result, initials, old walk.schedule)
  claim every sequence, entry in old entries {
    left = left_at_end((old walk.schedule).span_of(sequence), result)
    identical(entries[sequence], if left is some(value) { entry_of(value) } else { entry })
  }

  schedule = walk.schedule
  spec (sequences, padding) = (walk.sequences, walk.padding)
  var calls: ProofOnly<List<Call<n, T, R>>> = proof_only([])
  if entries.is_empty() { return calls }
  filler = initial_of(0, entries[0])
  var running = [filler; n], owners = [Size(0); n], turn: Size = 0, flow = Flow.go_on
  spec results: List<R?> = entries.map(_ => none)
  spec var state = State { calls, running, owners, results, ends: range_list(0, n).map(_ => 0) }
  proof beginning(state, initials, schedule)
  for index, group in schedule.groups {
    invariant is_over(walk, sequences, schedule, padding) and walk.position == calls.size
    invariant follow_walk(calls, sequences, schedule, padding) and end_with(calls, flow)
    invariant flow is :go_on or any answer: Answer { flow_of(answer) is :stop }
    invariant state.results.size == entries.size and every k, left in state.results {
      identical(entries[k], if left is some(value) { entry_of(value) } else { (old entries)[k] })
    }

    invariant state.has(calls, running, owners) and is_under_way(state, initials, schedule)
    invariant are_loads_at(state.ends, turn, schedule)
    invariant every k in 0..index {
      schedule.groups[k].first_spot + schedule.groups[k].count <= turn
    }

    if turn >= group.first_spot + group.count { continue }  // It's a later piece.

    proof first_piece_is_next(schedule, index, turn)
    proof placing.group_is_within(schedule, group)
    (members, spots) = (schedule.sorted.members[group.first_member..], schedule.spots_of(group))
    (first, origin) = (group.section * schedule.sorted.section_size, group.origin())
    for i in turn - group.first_spot..spots.size {
      invariant is_over(walk, sequences, schedule, padding) and walk.position == calls.size
      invariant follow_walk(calls, sequences, schedule, padding) and end_with(calls, flow)
      invariant flow is :go_on or any answer: Answer { flow_of(answer) is :stop }
      invariant state.results.size == entries.size and every k, left in state.results {
        identical(entries[k], if left is some(value) { entry_of(value) } else { (old entries)[k] })
      }

      invariant state.has(calls, running, owners) and is_under_way(state, initials, schedule)
      invariant are_loads_at(state.ends, group.first_spot + i, schedule)

      if members.get(i + turns_ahead) is some(later) { entries.prefetch(first + later) }
      (sequence, lane, start) = (first + members[i], lane_of(spots[i]), origin + step_of(spots[i]))
      proof taking_turn(state.ends, schedule, group, i, sequence, lane, start)
      proof lane_is_ready(state, initials, schedule, lane)

      // Even a call with no steps would load the running values, and wait for the last one set.
      if start > walk.position {
        calculate_until(start, edit walk, edit running, edit flow, edit calls, calculate, flow_of)
        proof calculating(state, initials, schedule, calls, running)
        spec state = State { ..state, calls, running }
        if start > walk.position {
          proof finishing(state, initials, schedule)
          return calls
        }
      }

      proof is_waiting(state, initials, schedule, sequence)
      if start > 0 { entries[owners[lane]] = entry_of(running[lane]) }
      (running[lane], owners[lane]) = (initial_of(sequence, entries[sequence]), sequence)
      spec next = State {
        calls,
        running,
        owners,
        results: state.results_with(lane),
        ends: state.ends.with_item_at(lane, start + group.length),
      }

      proof starting(state, next, initials, schedule, sequence)
      spec state = next
    }

    turn = group.first_spot + group.count
  }

  proof first_piece_is_next(schedule, schedule.groups.size, turn)
  loads = schedule.lanes.loads
  by_load = loads.sorted_indexes((a, b) => a < b)
  for done, lane in by_load {
    invariant is_over(walk, sequences, schedule, padding) and walk.position == calls.size
    invariant follow_walk(calls, sequences, schedule, padding) and end_with(calls, flow)
    invariant flow is :go_on or any answer: Answer { flow_of(answer) is :stop }
    invariant state.results.size == entries.size and every k, left in state.results {
      identical(entries[k], if left is some(value) { entry_of(value) } else { (old entries)[k] })
    }

    invariant state.has(calls, running, owners) and is_under_way(state, initials, schedule)
    invariant state.ends.size == n and every k, other in by_load {
      if k < done {
        state.ends[other] == schedule.lanes.steps + 1 and loads[other] <= calls.size
      } else {
        state.ends[other] == loads[other]
      }
    }

    proof lane_is_ready(state, initials, schedule, lane)
    calculate_until(loads[lane], edit walk, edit running, edit flow, edit calls, calculate, flow_of)
    proof calculating(state, initials, schedule, calls, running)
    spec state = State { ..state, calls, running }
    if loads[lane] > walk.position { break }

    if loads[lane] > 0 {
      // The entry may hold the starting value, so that's read before the result replaces it.
      owner = owners[lane]
      initial = initial_of(owner, entries[owner])
      (entries[owner], running[lane]) = (entry_of(running[lane]), initial)
    }

    spec next = State {
      ..state,
      running,
      results: state.results_with(lane),
      ends: state.ends.with_item_at(lane, schedule.lanes.steps + 1),
    }

    proof closing(state, next, initials, schedule, lane)
    spec state = next
  }

  proof finishing(state, initials, schedule)
  calls
}

// Calculates each step before `end`, unless the calculation has said stop.
// This is the only place that calls the calculation, so that `calls` has every call.
inline fn calculate_until<n, T: Plain, R: Plain, Answer: Plain>(
  end: Size,
  edit walk: Walk<n, T>,
  edit running: [R; n],
  edit flow: Flow,
  edit calls: ProofOnly<List<Call<n, T, R>>>,
  calculate: fn(Step<n, T>, edit [R; n]) -> Answer,
  flow_of: pure fn(Answer) -> Flow,
) {
  proved require calls.size == walk.position and walk.position <= end <= walk.schedule.lanes.steps
  proved require follow_walk(calls, walk.sequences, walk.schedule, walk.padding)
  proved require end_with(calls, flow)
  proved require flow is :go_on or any answer: Answer { flow_of(answer) is :stop }
  claim never panics
  claim is_over(walk, old walk.sequences, old walk.schedule, old walk.padding)
  claim walk.position == calls.size and walk.position <= end
  claim end_with(calls, flow) and (flow is :stop or walk.position == end)
  claim flow is :go_on or any answer: Answer { flow_of(answer) is :stop }
  claim follow_walk(calls, walk.sequences, walk.schedule, walk.padding)
  claim carry_on(calls, running, old calls, old running)

  while flow is :go_on and walk.position < end {
    invariant walk.position == calls.size and walk.position <= end and end_with(calls, flow)
    invariant follow_walk(calls, walk.sequences, walk.schedule, walk.padding)

    // Each call finds what the one before it left.
    invariant carry_on(calls, running, old calls, old running)
    decreases end - walk.position

    // With this call in the inner loop, the running values wouldn't stay in registers.
    if walk.position >= walk.end { walk.refill() }
    woven_end = min(end, walk.end)
    for number in walk.position..woven_end {
      invariant walk.position == number and woven_end <= walk.end and flow is :go_on

      step = walk.next_in_buffer()
      spec found = running
      flow = flow_of(calculate(step, edit running))
      calls = proof_only(calls + [Call { step, found, left: running, flow }])
      if flow is :stop { return }
    }
  }
}
