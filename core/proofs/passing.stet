// Why no sequence's value is mixed with another's, or with padding's.

part of passing

// A pass's variables. `ends` has the step after each lane's latest sequence, and one that's beyond
// every load once the lane has given its last result.
spec data State<n, T: Plain, R: Plain> {
  calls: List<Call<n, T, R>>,
  running: [R; n],
  owners: [Size; n],
  results: List<R?>,
  ends: List<Int>,
}

// What a pass keeps for the proofs alone, apart from its calls. `given` is its ledger as it began.
spec data Progress<n, R: Plain, L: Ledger<R>> { given: L, results: List<R?>, ends: List<Int> }

spec fn no_progress<n, R: Plain, L: Ledger<R>>(given: L) -> Progress<n, R, L> {
  results: List<R?> = given.initials().map(_ => none)
  Progress { given, results, ends: range_list(0, n).map(_ => 0) }
}

spec fn Progress.initials(self) -> [R] { @given.initials() }

spec fn Pass.state(self, running: [R; n]) -> State<n, T, R> {
  State {
    calls: @calls,
    running,
    owners: @owners,
    results: @progress.results,
    ends: @progress.ends,
  }
}

// Every sequence and every lane's padding has had the right values so far.
spec fn Pass.is_sound(self, running: [R; n]) -> Bool {
  is_under_way(@state(running), @progress.initials(), @walk.schedule)
}

spec fn Pass.is_same_pass(self, earlier: Pass<n, T, R, L>) -> Bool {
  is_over(@walk, earlier.walk.sequences, earlier.walk.schedule, earlier.walk.padding)
    and identical(@progress.given, earlier.progress.given)
}

// Just the sequences before this turn have started, and no lane has reached its padding.
spec fn Pass.has_started(self, turn: Int) -> Bool {
  are_loads_at(@progress.ends, turn, @walk.schedule)
}

// A lane has to restart at this step, and none has to before it.
spec fn Pass.is_next_end(self, step: Int) -> Bool {
  step <= @walk.schedule.lanes.steps
    and @progress.ends.has(step)
    and every end in @progress.ends { step <= end }
}

// The calculation has said stop with steps to go, and no result is due.
spec fn Pass.is_stopped(self) -> Bool {
  @flow is :stop and every end in @progress.ends { end > @calls.size }
}

spec fn Pass.is_complete(self) -> Bool {
  @calls.size == @walk.schedule.lanes.steps and every end in @progress.ends { end > @calls.size }
}

// The pass has reached the end of the lane's latest sequence. Either this sequence starts there,
// or the padding does, and it's the lane's owner.
spec fn can_restart<n, T: Plain, R: Plain>(
  state: State<n, T, R>,
  schedule: Schedule<n>,
  lane: Int,
  sequence: Int,
) -> Bool {
  span = schedule.span_of(sequence)
  0 <= lane < n
    and state.ends.get(lane) == state.calls.size
    and if state.calls.size == schedule.lanes.loads[lane] {
      sequence == state.owners[lane]
    } else {
      0 <= sequence < schedule.sorted.lengths.size
        and span.lane == lane
        and span.start == state.calls.size
        and span.length > 0
    }
}

spec fn ends_after<n>(ends: [Int], schedule: Schedule<n>, lane: Int, sequence: Int) -> [Int] {
  require 0 <= lane < n, lane < ends.size

  ends.with_item_at(
    lane,
    if ends[lane] == schedule.lanes.loads[lane] {
      schedule.lanes.steps + 1
    } else {
      ends[lane] + schedule.span_of(sequence).length
    },
  )
}

// The results once the lane's latest sequence, if it has one, has been given its own.
spec fn State.results_with<n, T: Plain, R: Plain>(self, lane: Int) -> [R?] {
  require 0 <= lane < n, @ends.size == n, @ends[lane] <= 0 or @owners[lane] < @results.size

  if @ends[lane] > 0 {
    @results.with_item_at(@owners[lane], some(@running[lane]))
  } else {
    @results
  }
}

// A sequence is still waiting, or is its lane's latest, or has its result.
spec fn is_on_track<n, T: Plain, R: Plain>(
  state: State<n, T, R>,
  sequence: Int,
  span: Span,
  initial: R,
) -> Bool {
  opaque

  (calls, lane, end) = (state.calls, span.lane, span.start + span.length)
  0 <= lane < n
    and state.ends.size == n
    and 0 <= sequence < state.results.size
    and is_followed(span, initial, calls)
    and if span.length == 0 or span.start >= state.ends[lane] {
      state.results[sequence] is none
    } else if end >= state.ends[lane] {
      end == state.ends[lane]
        and state.owners[lane] == sequence
        and state.results[sequence] is none
        and span.start <= calls.size
        and is_carried(state.running[lane], calls.size, span, initial, calls)
    } else {
      end <= calls.size and identical(state.results[sequence], left_at_end(span, calls))
    }
}

// A lane either hasn't reached its padding, or has carried this starting value through it so far.
spec fn is_padding_on_track<n, T: Plain, R: Plain>(
  state: State<n, T, R>,
  padding: Span,
  initial: R,
) -> Bool {
  opaque

  (calls, lane) = (state.calls, padding.lane)
  0 <= lane < n
    and state.ends.size == n
    and is_followed(padding, initial, calls)
    and ((0 < padding.start and state.ends[lane] <= padding.start)
      or (padding.start <= calls.size
        and is_carried(state.running[lane], calls.size, padding, initial, calls)))
}

spec fn are_paddings_on_track<n, T: Plain, R: Plain>(
  state: State<n, T, R>,
  initials: [R],
  schedule: Schedule<n>,
) -> Bool {
  opaque

  every lane in 0..n {
    every sequence, initial in initials {
      if begins_padding(sequence, lane, schedule) {
        is_padding_on_track(state, padding_of(lane, schedule), initial)
      }
    }
  }
}

spec fn is_under_way<n, T: Plain, R: Plain>(
  state: State<n, T, R>,
  initials: [R],
  schedule: Schedule<n>,
) -> Bool {
  opaque

  state.ends.size == n
    and state.results.size == initials.size
    and initials.size == schedule.sorted.lengths.size
    and initials.size > 0
    and (every lane, end in state.ends {
      span = schedule.span_of(state.owners[lane])
      state.calls.size <= end
        and ((end == 0 and state.owners[lane] == 0)
          or end > schedule.lanes.steps
          or (state.owners[lane] < initials.size
            and span.lane == lane
            and span.length > 0
            and span.start + span.length == end))
    })
    and are_paddings_on_track(state, initials, schedule)
    and every sequence, initial in initials {
      is_on_track(state, sequence, schedule.span_of(sequence), initial)
    }
}

// No call came after one that said stop, and the latest said this.
spec fn end_with<n, T: Plain, R: Plain>(calls: [Call<n, T, R>], flow: Flow) -> Bool {
  (flow is :go_on or calls.size > 0) and every number, call in calls {
    call.flow == if number == calls.size - 1 { flow } else { :go_on }
  }
}

// The calls go on from the earlier ones, and nothing else has changed the running values since.
spec fn carry_on<n, T: Plain, R: Plain>(
  calls: [Call<n, T, R>],
  running: [R; n],
  earlier: [Call<n, T, R>],
  earlier_running: [R; n],
) -> Bool {
  opaque

  earlier.size <= calls.size
    and identical(
      running,
      if calls.size == earlier.size { earlier_running } else { calls[calls.size - 1].left },
    )
    and every step, call in calls {
      if step < earlier.size {
        identical(call, earlier[step])
      } else {
        identical(
          call.found,
          if step == earlier.size { earlier_running } else { calls[step - 1].left },
        )
      }
    }
}

spec fn are_loads_at<n>(loads: [Int], turn: Int, schedule: Schedule<n>) -> Bool {
  0 <= turn <= schedule.lanes.spans.size
    and loads.size == n
    and every lane, load in loads { load == load_of(schedule.lanes.spans[..turn], lane) }
}

proof fn first_piece_is_next<n>(schedule: Schedule<n>, index: Size, turn: Size) {
  spec groups = schedule.groups

  require index <= groups.size,
    every k in 0..index { groups[k].first_spot + groups[k].count <= turn }
  require index == groups.size or turn < groups[index].first_spot + groups[index].count

  claim if index == groups.size {
    turn >= schedule.lanes.spans.size
  } else {
    groups[index].offset == 0 and groups[index].has_turn(turn)
  }

  // Without these steps, an importer's proof fails for some lane counts, such as 8.
  spans = schedule.lanes.spans
  prove turn >= spans.size or placing.has_first_piece(groups, turn)  // The first that reaches it.
  prove index == groups.size or groups[index].has_spans(spans)       // So the turn has a span.
}

// The next sequence starts as soon as any lane is free.
proof fn taking_turn<n>(
  loads: [Int],
  schedule: Schedule<n>,
  group: Group,
  i: Int,
  sequence: Int,
  lane: Int,
  start: Int,
) {
  spec turn = group.first_spot + i

  require schedule.groups.has(group),
    group.offset == 0,
    0 <= i < group.count,
    are_loads_at(loads, turn, schedule)
  require group.first_member + group.count <= schedule.sorted.members.size,
    group.first_spot + group.count <= schedule.placed_count()
  require sequence == group.section * schedule.sorted.section_size + schedule.members_of(group)[i]
  require lane == lane_of(schedule.spots_of(group)[i]),
    start == group.origin() + step_of(schedule.spots_of(group)[i])

  claim 0 <= sequence < schedule.sorted.lengths.size
    and schedule.span_of(sequence) == Span { lane, start, length: group.length }
  claim lane < n
    and start < schedule.lanes.steps
    and start < schedule.lanes.loads[lane]
    and loads[lane] == start
    and every load in loads { start <= load }
  claim are_loads_at(loads.with_item_at(lane, start + group.length), turn + 1, schedule)

  spans = schedule.lanes.spans
  placing.group_has_pieces(schedule, group)
  placing.span_of_turn(schedule, turn)
  placing.span_is_within_lane(schedule, sequence)
  prove rules.is_least_loaded(spans[..turn], spans[turn], n)
}

// These are all of the lanes, once each, from the least load to the greatest.
spec fn are_by_load<n>(lanes: [Int], schedule: Schedule<n>) -> Bool {
  loads = schedule.lanes.loads
  (every lane in lanes { 0 <= lane < n })
    and (every lane in 0..n { lanes.has(lane) })
    and every j in 0..lanes.size {
      every i in 0..j { lanes[i] != lanes[j] and loads[lanes[i]] <= loads[lanes[j]] }
    }
}

// By this step, the first `done` lanes have given their last results, and the rest are in their
// last sequences.
spec fn are_padded<n>(
  ends: [Int],
  step: Int,
  lanes: [Int],
  done: Int,
  schedule: Schedule<n>,
) -> Bool {
  opaque

  loads = schedule.lanes.loads
  ends.size == n and are_by_load(lanes, schedule) and every k, lane in lanes {
    if k < done {
      ends[lane] == schedule.lanes.steps + 1 and loads[lane] <= step
    } else {
      ends[lane] == loads[lane]
    }
  }
}

// The next lane's load comes before any other lane's end.
proof fn padding_next<n>(ends: [Int], step: Int, lanes: [Int], done: Int, schedule: Schedule<n>) {
  spec lane = lanes[done]

  require 0 <= done < lanes.size, are_padded(ends, step, lanes, done, schedule)

  claim ends.size == n and 0 <= lane < n and ends[lane] == schedule.lanes.loads[lane]
  claim ends[lane] <= schedule.lanes.steps and every end in ends { ends[lane] <= end }
  claim are_padded(
    ends.with_item_at(lane, schedule.lanes.steps + 1),
    ends[lane],
    lanes,
    done + 1,
    schedule,
  )
}

proof fn all_are_padded<n>(ends: [Int], step: Int, lanes: [Int], schedule: Schedule<n>) {
  require are_padded(ends, step, lanes, lanes.size, schedule)
  claim schedule.lanes.steps <= step and every end in ends { end > schedule.lanes.steps }
}

proof fn beginning<n, T: Plain, R: Plain>(
  state: State<n, T, R>,
  initials: [R],
  schedule: Schedule<n>,
) {
  require state.calls.is_empty(), initials.size == schedule.sorted.lengths.size
  require state.results.size == initials.size, every entry in state.results { entry is none }
  require state.ends.size == n, every end in state.ends { end == 0 }
  require initials.size > 0, every lane in 0..n { identical(state.running[lane], initials[0]) }
  require every owner in state.owners { owner == 0 }
  claim is_under_way(state, initials, schedule)

  prove every sequence, initial in initials {
    is_on_track(state, sequence, schedule.span_of(sequence), initial)
  } by {
    placing.span_is_within_lane(schedule, sequence)
  }
}

// The sequence that a lane restarts from has no result yet, so its entry is as it was given.
proof fn is_waiting<n, T: Plain, R: Plain>(
  state: State<n, T, R>,
  initials: [R],
  schedule: Schedule<n>,
  lane: Int,
  sequence: Int,
) {
  require is_under_way(state, initials, schedule), can_restart(state, schedule, lane, sequence)
  claim state.ends.size == n and state.results.size == initials.size
  claim 0 <= sequence < initials.size and state.results[sequence] is none
  claim state.owners[lane] < initials.size
}

proof fn calculating<n, T: Plain, R: Plain>(
  state: State<n, T, R>,
  initials: [R],
  schedule: Schedule<n>,
  calls: [Call<n, T, R>],
  running: [R; n],
) {
  spec next = State { ..state, calls, running }

  require is_under_way(state, initials, schedule),
    carry_on(calls, running, state.calls, state.running)
  require every end in state.ends { calls.size <= end }

  claim is_under_way(next, initials, schedule)

  prove every sequence, initial in initials {
    is_on_track(next, sequence, schedule.span_of(sequence), initial)
  } by {
    span = schedule.span_of(sequence)
    prove is_followed(span, initial, calls)
  }

  prove are_paddings_on_track(state, initials, schedule)
  prove every lane in 0..n {
    every sequence, initial in initials {
      if begins_padding(sequence, lane, schedule) {
        is_padding_on_track(next, padding_of(lane, schedule), initial)
      }
    }
  } by {
    prove is_padding_on_track(state, padding_of(lane, schedule), initial)
    prove is_followed(padding_of(lane, schedule), initial, calls)
  }
}

// The lane's latest sequence, if it has one, gets its result, and the other lanes are left alone.
spec fn gives_result<n, T: Plain, R: Plain>(
  state: State<n, T, R>,
  next: State<n, T, R>,
  lane: Int,
) -> Bool {
  0 <= lane < n
    and state.ends.size == n
    and next.ends.size == n
    and identical(next.calls, state.calls)
    and (state.ends[lane] <= 0 or state.owners[lane] < state.results.size)
    and identical(next.results, state.results_with(lane))
    and every other in 0..n {
      other == lane
        or (next.ends[other] == state.ends[other]
          and next.owners[other] == state.owners[other]
          and identical(next.running[other], state.running[other]))
    }
}

proof fn restarting<n, T: Plain, R: Plain>(
  state: State<n, T, R>,
  next: State<n, T, R>,
  initials: [R],
  schedule: Schedule<n>,
  lane: Int,
  sequence: Int,
) {
  require is_under_way(state, initials, schedule), can_restart(state, schedule, lane, sequence)
  require gives_result(state, next, lane),
    next.ends == ends_after(state.ends, schedule, lane, sequence)
  require 0 <= sequence < initials.size,
    next.owners[lane] == sequence,
    identical(next.running[lane], initials[sequence])
  claim is_under_way(next, initials, schedule)

  if state.calls.size == schedule.lanes.loads[lane] {
    closing(state, next, initials, schedule, lane)
  } else {
    starting(state, next, initials, schedule, sequence)
  }
}

proof fn starting<n, T: Plain, R: Plain>(
  state: State<n, T, R>,
  next: State<n, T, R>,
  initials: [R],
  schedule: Schedule<n>,
  sequence: Int,
) {
  spec span = schedule.span_of(sequence)

  require is_under_way(state, initials, schedule),
    gives_result(state, next, span.lane),
    0 <= sequence < initials.size
  require span.length > 0, state.ends[span.lane] == span.start, state.calls.size == span.start
  require next.ends[span.lane] == span.start + span.length, next.owners[span.lane] == sequence
  require identical(next.running[span.lane], initials[sequence])

  claim is_under_way(next, initials, schedule)

  prove every other, initial in initials {
    is_on_track(next, other, schedule.span_of(other), initial)
  } by {
    placing.spans_are_apart(schedule, sequence, other)
  }

  placing.span_is_within_lane(schedule, sequence)
  prove are_paddings_on_track(next, initials, schedule)
}

proof fn closing<n, T: Plain, R: Plain>(
  state: State<n, T, R>,
  next: State<n, T, R>,
  initials: [R],
  schedule: Schedule<n>,
  lane: Int,
) {
  require is_under_way(state, initials, schedule), gives_result(state, next, lane)
  require state.ends[lane] == schedule.lanes.loads[lane], state.calls.size == state.ends[lane]
  require next.ends[lane] > schedule.lanes.steps
  require state.owners[lane] < initials.size,
    identical(next.running[lane], initials[state.owners[lane]])

  claim is_under_way(next, initials, schedule)

  prove every sequence, initial in initials {
    is_on_track(next, sequence, schedule.span_of(sequence), initial)
  } by {
    placing.span_is_within_lane(schedule, sequence)
  }

  prove every sequence in 0..initials.size {
    if begins_padding(sequence, lane, schedule) { sequence == state.owners[lane] }
  } by {
    rules.spans_are_stacked(schedule.lanes.spans, n)
    prove schedule.span_of(sequence).length > 0
    placing.spans_are_apart(schedule, sequence, state.owners[lane])
  }

  prove are_paddings_on_track(state, initials, schedule)
  prove are_paddings_on_track(next, initials, schedule)
}

proof fn finishing<n, T: Plain, R: Plain>(
  state: State<n, T, R>,
  initials: [R],
  schedule: Schedule<n>,
) {
  require is_under_way(state, initials, schedule),
    every end in state.ends { end > state.calls.size }
  claim state.results.size == initials.size
  claim restart_in_padding(state.calls, initials, schedule)
  claim every sequence, initial in initials {
    span = schedule.span_of(sequence)
    is_followed(span, initial, state.calls)
      and identical(state.results[sequence], left_at_end(span, state.calls))
  }
}

proof fn spans_are_within<n>(schedule: Schedule<n>) {
  claim every sequence, length in schedule.sorted.lengths {
    span = schedule.span_of(sequence)
    span.length == length and 0 <= span.start <= span.start + span.length <= schedule.lanes.steps
  } by {
    placing.span_is_within_lane(schedule, sequence)
  }
}

pub proof fn entries_are_results<n, T: Plain, R: Plain>(
  entries: [R?],
  initials: [R],
  calls: [Call<n, T, R>],
  schedule: Schedule<n>,
) {
  require are_entries(entries, initials, calls, schedule),
    initials.size == schedule.sorted.lengths.size
  claim if calls.size == schedule.lanes.steps {
    are_all_results(entries, initials, calls, schedule)
  }

  spans_are_within(schedule)
}

pub proof fn result_is_own<n, T: Plain, R: Plain>(
  value: R,
  initial: R,
  calls: [Call<n, T, R>],
  sequences: [[T]],
  schedule: Schedule<n>,
  padding: T,
  index: Int,
) {
  require rules.lengths_of(sequences) == schedule.sorted.lengths, 0 <= index < sequences.size
  require follow_walk(calls, sequences, schedule, padding)
  require is_result(value, initial, schedule.span_of(index), calls)
  claim is_own(value, initial, sequences[index], calls)

  (span, sequence) = (schedule.span_of(index), sequences[index])
  placing.span_is_within_lane(schedule, index)
  if sequence.size > 0 {
    last = sequence.size - 1
    step_has_item(calls[span.start].step, sequences, schedule, padding, index, 0)
    step_has_item(calls[span.start + last].step, sequences, schedule, padding, index, last)
  }
}

pub proof fn entry_is_own<n, T: Plain, R: Plain>(
  entries: [R?],
  initials: [R],
  calls: [Call<n, T, R>],
  sequences: [[T]],
  schedule: Schedule<n>,
  padding: T,
  index: Int,
) {
  require rules.lengths_of(sequences) == schedule.sorted.lengths, 0 <= index < sequences.size
  require follow_walk(calls, sequences, schedule, padding)
  require initials.size == sequences.size, are_entries(entries, initials, calls, schedule)
  claim is_own_or_none(entries[index], initials[index], sequences[index], calls)

  placing.span_is_within_lane(schedule, index)
  if entries[index] is some(value) {
    result_is_own(value, initials[index], calls, sequences, schedule, padding, index)
  }
}

pub proof fn ends_carry_nothing<n, T: Plain, R: Plain>(
  calls: [Call<n, T, R>],
  initials: [R],
  sequences: [[T]],
  schedule: Schedule<n>,
  padding: T,
) {
  require follow_walk(calls, sequences, schedule, padding), calls.size <= schedule.lanes.steps
  require initials.size == schedule.sorted.lengths.size,
    restart_in_padding(calls, initials, schedule)
  require every sequence, initial in initials {
    is_followed(schedule.span_of(sequence), initial, calls)
  }

  claim carry_nothing_past_ends(calls, initials)

  prove every step in 1..calls.size {
    every lane in 0..n {
      if has_bit(calls[step - 1].step.ends, lane) {
        any initial in initials { identical(calls[step].found[lane], initial) }
      }
    }
  } by {
    end_is_followed(schedule, step, lane)
    prove every sequence, initial in initials {
      if sets_lane(sequence, step, lane, schedule) { identical(calls[step].found[lane], initial) }
    }
  }
}

// The sequence starts here, or else the padding that it begins does.
spec fn sets_lane<n>(sequence: Int, step: Int, lane: Int, schedule: Schedule<n>) -> Bool {
  opaque

  require 0 <= lane < n

  span = schedule.span_of(sequence)
  (span.lane == lane and span.start == step and span.length > 0)
    or (step == schedule.lanes.loads[lane] and begins_padding(sequence, lane, schedule))
}

proof fn end_is_followed<n>(schedule: Schedule<n>, step: Int, lane: Int) {
  require 0 <= lane < n, rules.has_end(schedule.lanes.spans, step - 1, lane)
  claim any sequence in 0..schedule.sorted.lengths.size {
    sets_lane(sequence, step, lane, schedule)
  }

  spans = schedule.lanes.spans
  rules.spans_are_stacked(spans, n)
  if spans.find_where(span => span.lane == lane and span.start == step) is some(next) {
    placing.span_of_turn(schedule, next)
    prove sets_lane(schedule.order[next], step, lane, schedule)
  } else {
    prove step == schedule.lanes.loads[lane] by { rules.items_fill_load(spans, n, step, lane) }

    if spans.find_where(span => span.lane == lane and span.start + span.length == step)
        is some(last) {
      prove sets_lane(schedule.order[last], step, lane, schedule)
    }
  }
}

proof fn step_has_item<n, T: Plain>(
  step: Step<n, T>,
  sequences: [[T]],
  schedule: Schedule<n>,
  padding: T,
  index: Int,
  item: Int,
) {
  spec span = schedule.span_of(index)

  require rules.lengths_of(sequences) == schedule.sorted.lengths
  require 0 <= index < sequences.size, 0 <= item < sequences[index].size
  require is_step(step, span.start + item, sequences, schedule, padding)

  claim 0 <= span.lane < n and identical(step.batch[span.lane], sequences[index][item])
  claim has_bit(step.valid, span.lane)
    and (item > 0 or has_bit(step.starts, span.lane))
    and (item < span.length - 1 or has_bit(step.ends, span.lane))

  number = span.start + item
  placing.span_is_within_lane(schedule, index)
  prove every other in 0..sequences.size {
    near = schedule.span_of(other)
    other == index or near.lane != span.lane or not (0 <= number - near.start < near.length)
  } by {
    placing.spans_are_apart(schedule, index, other)
  }
}
