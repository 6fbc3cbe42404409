// Takes a running value for each lane through a walk, and keeps one result for each sequence.

part proofs/passing

import ./ledger { FromEach, FromOne, InPlace, Ledger, has_results, has_size }
import ./loading { Lane, max_lanes }
import ./pass_rules {
  Call, are_all_results, are_entries, are_results, begins_padding, carry_nothing_past_ends,
  follow_walk, is_carried, is_followed, is_own, is_own_or_none, is_result, left_at_end, obey_flow,
  padding_of, restart_in_padding,
}
import ./placing { Group, Schedule }
import ./rules { Span, load_of }
import ./spots { lane_of, step_of }
import ./walking { Step, Walk, is_over, is_step, turns_ahead }
import ./weaving

// What a calculation says at the end of a call.
pub type Flow = go_on | stop

// Replaces each sequence's starting value with its result. It returns those, and the calls that it
// made.
pub fn pass<n, T: Plain, R: Plain>(
  take walk: Walk<n, T>,
  take initials: List<R>,
  calculate: fn(Step<n, T>, edit [R; n]),
) -> (List<R>, ProofOnly<List<Call<n, T, R>>>) {
  require 1 <= n <= max_lanes, walk.position == 0, initials.size == walk.sequences.size
  claim never panics
  claim result.1.size == old walk.schedule.lanes.steps
    and follow_walk(result.1, old walk.sequences, old walk.schedule, old walk.padding)
  claim are_results(result.0, old initials, result.1, old walk.schedule)
  claim restart_in_padding(result.1, old initials, old walk.schedule)

  proof spans_are_within(walk.schedule)
  ledger = InPlace { values: initials }
  (filled, calls) = run<n, T, R, InPlace<R>>(walk, ledger, (step, edit running) => {
    calculate(step, edit running)
    :go_on
  })

  (take filled.values, calls)
}

// Returns each sequence's result, or none if the calculation stopped before its last item, and the
// calls that it made.
pub fn pass_until<n, T: Plain, R: Plain>(
  take walk: Walk<n, T>,
  initial: R,
  calculate: fn(Step<n, T>, edit [R; n]) -> Flow,
) -> (List<R?>, ProofOnly<List<Call<n, T, R>>>) {
  spec initials = (old walk.sequences).map(_ => initial)

  require 1 <= n <= max_lanes, walk.position == 0
  claim never panics
  claim obey_flow(result.1, old walk.schedule.lanes.steps)
    and follow_walk(result.1, old walk.sequences, old walk.schedule, old walk.padding)
  claim are_entries(result.0, initials, result.1, old walk.schedule)
  claim restart_in_padding(result.1, initials, old walk.schedule)

  results = entries_before_any_step(walk.schedule, _ => initial)
  (filled, calls) = run(walk, FromOne { value: initial, results }, calculate)
  (take filled.results, calls)
}

// The same, with a starting value for each sequence.
pub fn pass_from_each_until<n, T: Plain, R: Plain>(
  take walk: Walk<n, T>,
  initials: [R],
  calculate: fn(Step<n, T>, edit [R; n]) -> Flow,
) -> (List<R?>, ProofOnly<List<Call<n, T, R>>>) {
  require 1 <= n <= max_lanes, walk.position == 0, initials.size == walk.sequences.size
  claim never panics
  claim obey_flow(result.1, old walk.schedule.lanes.steps)
    and follow_walk(result.1, old walk.sequences, old walk.schedule, old walk.padding)
  claim are_entries(result.0, initials, result.1, old walk.schedule)
  claim restart_in_padding(result.1, initials, old walk.schedule)

  results = entries_before_any_step(walk.schedule, sequence => initials[sequence])
  (filled, calls) = run(walk, FromEach { values: initials, results }, calculate)
  (take filled.results, calls)
}

// An empty sequence needs no step, so it has its result already.
fn entries_before_any_step<n, R: Plain>(
  schedule: Schedule<n>,
  initial_of: pure fn(Int) -> R,
) -> List<R?> {
  lengths = schedule.sorted.short_lengths
  List.filled_by(lengths.size, sequence => {
    if lengths[sequence] == 0 { some(initial_of(sequence)) } else { none }
  })
}

// Stores the result of each sequence whose last item it reaches, and returns the ledger and the
// calls that it made.
//
// First each sequence starts in turn. Then each lane, as it reaches its load, goes back to its last
// sequence's starting value for its padding. Either way the lane first gives up its latest result.
// So no mask is tested, and the steps in between do nothing but calculate.
simd fn run<n, T: Plain, R: Plain, L: Ledger<R>>(
  take walk: Walk<n, T>,
  take ledger: L,
  calculate: fn(Step<n, T>, edit [R; n]) -> Flow,
) -> (L, ProofOnly<List<Call<n, T, R>>>) {
  spec schedule = old walk.schedule
  spec initials = (old ledger).initials()

  require 1 <= n <= max_lanes, walk.position == 0
  proved require has_size<R, L>(ledger, walk.sequences.size)
  claim never panics
  claim obey_flow(result.1, schedule.lanes.steps)
    and follow_walk(result.1, old walk.sequences, schedule, old walk.padding)
  claim L.can_stop or result.1.size == schedule.lanes.steps
  claim every sequence, initial in initials {
    is_followed(schedule.span_of(sequence), initial, result.1)
  }

  claim restart_in_padding(result.1, initials, schedule)
  claim has_results(
    result.0,
    range_list(0, initials.size).map(sequence => left_at_end(schedule.span_of(sequence), result.1)),
    old ledger,
  )

  if walk.sequences.is_empty() { return (ledger, proof_only([])) }

  // As a field of the pass, these would be stored to memory at every step.
  var running = [ledger.initial(0); n]
  progress: ProofOnly<Progress<n, R, L>> = proof_only(no_progress<n, R, L>(ledger))
  var pass = Pass { walk, ledger, progress }
  proof beginning(pass.state(running), initials, schedule)
  if pass.start_sequences(edit running, calculate) { pass.pad_lanes(edit running, calculate) }
  proof finishing(pass.state(running), initials, schedule)
  (take pass.ledger, pass.calls)
}

// A pass that's under way. core/proofs/passing.stet defines the words of its claims.
type Pass<n, T: Plain, R: Plain, L: Ledger<R>> {
  walk: Walk<n, T>,
  ledger: L,
  // The sequence that each lane began last. A lane that has had none counts as the first's.
  owners: [Size; n] = [0; n],
  // What the calculation said last.
  flow: Flow = :go_on,
  calls: ProofOnly<List<Call<n, T, R>>> = proof_only([]),
  progress: ProofOnly<Progress<n, R, L>>,
}
  claim @calls.size == @walk.position
    and follow_walk(@calls, @walk.sequences, @walk.schedule, @walk.padding)
  claim end_with(@calls, @flow) and (L.can_stop or @flow is :go_on)
  claim has_results(@ledger, @progress.results, @progress.given)
  claim every method { @is_same_pass(old self) }

// Starts each sequence in turn. Returns false if the calculation stopped before the last start.
inline fn Pass.start_sequences(
  edit self,
  edit running: [R; n],
  calculate: fn(Step<n, T>, edit [R; n]) -> Flow,
) -> Bool {
  proved require @is_sound(running) and @has_started(0)
  claim @is_sound(running)
  claim if result { @has_started(@walk.schedule.lanes.spans.size) } else { @is_stopped() }

  schedule = @walk.schedule
  var turn: Size = 0
  for index, group in schedule.groups {
    invariant @is_same_pass(old self) and @is_sound(running) and @has_started(turn)

    // Every sequence of the earlier groups has started.
    invariant every k in 0..index {
      schedule.groups[k].first_spot + schedule.groups[k].count <= turn
    }

    if turn >= group.first_spot + group.count { continue }  // It's a later piece.

    proof first_piece_is_next(schedule, index, turn)
    proof placing.group_is_within(schedule, group)
    (members, spots) = (schedule.sorted.members[group.first_member..], schedule.spots_of(group))
    (first, origin) = (group.section * schedule.sorted.section_size, group.origin())
    for i in turn - group.first_spot..spots.size {
      if members.get(i + turns_ahead) is some(later) { @ledger.prefetch(first + later) }
      (sequence, lane, start) = (first + members[i], lane_of(spots[i]), origin + step_of(spots[i]))
      proof taking_turn(@progress.ends, schedule, group, i, sequence, lane, start)
      if not @advance_to(start, edit running, calculate) { return false }
      @restart(lane, sequence, edit running)
    }

    turn = group.first_spot + group.count
  }

  proof first_piece_is_next(schedule, schedule.groups.size, turn)
  true
}

// Takes each lane's last result as it reaches its load, and restarts the lane for its padding.
inline fn Pass.pad_lanes(
  edit self,
  edit running: [R; n],
  calculate: fn(Step<n, T>, edit [R; n]) -> Flow,
) {
  proved require @is_sound(running) and @has_started(@walk.schedule.lanes.spans.size)
  claim @is_sound(running) and (@is_stopped() or @is_complete())

  loads = @walk.schedule.lanes.loads
  by_load = loads.sorted_indexes((a, b) => a < b)
  for done, lane in by_load {
    // The lanes so far have given their last results, and the others are still at work.
    invariant are_padded(@progress.ends, @calls.size, by_load, done, @walk.schedule)

    proof padding_next(@progress.ends, @calls.size, by_load, done, @walk.schedule)
    if not @advance_to(loads[lane], edit running, calculate) { return }
    @restart(lane, @owners[lane], edit running)
  }

  proof all_are_padded(@progress.ends, @calls.size, by_load, @walk.schedule)
}

// Stores the result of the lane's latest sequence, if it has one, and sets the lane to this
// sequence's starting value.
inline fn Pass.restart(edit self, lane: Lane, sequence: Int, edit running: [R; n]) {
  proved require @is_sound(running) and can_restart(@state(running), @walk.schedule, lane, sequence)
  claim @is_sound(running) and @walk.position == old @walk.position
  claim @progress.ends == ends_after(old @progress.ends, @walk.schedule, lane, sequence)

  spec (before, initials, schedule) = (@state(running), @progress.initials(), @walk.schedule)
  proof is_waiting(before, initials, schedule, lane, sequence)

  // It's read first, since before padding it's the very value that the result may replace.
  initial = @ledger.initial(sequence)
  if @walk.position > 0 { @ledger.store(@owners[lane], running[lane]) }
  (running[lane], @owners[lane]) = (initial, sequence)
  spec ends = ends_after(before.ends, schedule, lane, sequence)
  @progress = proof_only(Progress { ..@progress, results: before.results_with(lane), ends })
  proof restarting(before, @state(running), initials, schedule, lane, sequence)
}

// Takes the pass to this step, and returns false if the calculation stopped short of it. After a
// stop it still returns true if no step is needed, so the results that are due get taken.
inline fn Pass.advance_to(
  edit self,
  end: Int,
  edit running: [R; n],
  calculate: fn(Step<n, T>, edit [R; n]) -> Flow,
) -> Bool {
  proved require @is_sound(running) and @is_next_end(end)
  claim never panics
  claim @is_sound(running) and identical(@progress, old @progress)
  claim if result { @walk.position == end } else { @flow is :stop and @walk.position < end }

  spec before = @state(running)

  // Even a call with no steps would load the running values, and wait for the last one set.
  if end <= @walk.position { return true }
  @calculate_steps_before(end, edit running, calculate)
  proof calculating(before, @progress.initials(), @walk.schedule, @calls, running)
  @walk.position == end
}

// Calculates each step before `end`, unless the calculation has said stop.
// This is the only place that calls the calculation, so that `calls` has every call.
inline fn Pass.calculate_steps_before(
  edit self,
  end: Int,
  edit running: [R; n],
  calculate: fn(Step<n, T>, edit [R; n]) -> Flow,
) {
  proved require @walk.position <= end <= @walk.schedule.lanes.steps
  claim never panics
  claim @walk.position <= end and (@flow is :stop or @walk.position == end)
  claim identical(@progress, old @progress) and identical(@owners, old @owners)
  claim carry_on(@calls, running, old @calls, old running)

  while @flow is :go_on and @walk.position < end {
    // Each call finds what the one before it left.
    invariant carry_on(@calls, running, old @calls, old running)
    decreases end - @walk.position

    // With this call in the inner loop, the running values wouldn't stay in registers.
    if @walk.position >= @walk.end { @walk.refill() }
    woven_end = min(end, @walk.end)
    for number in @walk.position..woven_end {
      invariant @walk.position == number and woven_end <= @walk.end and @flow is :go_on

      step = @walk.next_in_buffer()
      spec found = running
      answer = calculate(step, edit running)
      flow = if L.can_stop { answer } else { Flow.go_on }
      @calls = proof_only(@calls + [Call { step, found, left: running, flow }])
      if flow is :stop {
        @flow = flow
        return
      }
    }
  }
}
