// States the rules of a pass, in terms of a record of the calculation's calls, for claims to use.
// None of this is compiled.

import ./passing { Flow }
import ./placing { Schedule }
import ./rules { Span }
import ./walking { Step, is_step }

// One call of the calculation, with the running values that it found and those that it left.
pub spec data Call<n, T: Plain, R: Plain> {
  step: Step<n, T>,
  found: [R; n],
  left: [R; n],
  flow: Flow,
}

// The calls went on until one said stop or the steps ran out, and no further.
pub spec fn obey_flow<n, T: Plain, R: Plain>(calls: [Call<n, T, R>], steps: Int) -> Bool {
  (every number in 0..calls.size - 1 { calls[number].flow is :go_on })
    and (calls.size == steps or (0 < calls.size < steps and calls[calls.size - 1].flow is :stop))
}

// The calculation was called once for each step of a walk, in order.
pub spec fn follow_walk<n, T: Plain, R: Plain>(
  calls: [Call<n, T, R>],
  sequences: [[T]],
  schedule: Schedule<n>,
  padding: T,
) -> Bool {
  every number, call in calls { is_step(call.step, number, sequences, schedule, padding) }
}

// A sequence has this value on reaching this step: its starting value at its start, and after that
// whatever the call before left in its lane.
pub spec fn is_carried<n, T: Plain, R: Plain>(
  value: R,
  step: Int,
  span: Span,
  initial: R,
  calls: [Call<n, T, R>],
) -> Bool {
  if step == span.start {
    identical(value, initial)
  } else {
    0 < step <= calls.size
      and 0 <= span.lane < n
      and identical(value, calls[step - 1].left[span.lane])
  }
}

// Each call at one of a sequence's items found that sequence's own value in its lane.
pub spec fn is_followed<n, T: Plain, R: Plain>(
  span: Span,
  initial: R,
  calls: [Call<n, T, R>],
) -> Bool {
  opaque

  0 <= span.lane < n and every step, call in calls {
    if span.start <= step < span.start + span.length {
      is_carried(call.found[span.lane], step, span, initial, calls)
    }
  }
}

// A sequence's value went from its own starting value, through its own items, to this result.
pub spec fn is_result<n, T: Plain, R: Plain>(
  value: R,
  initial: R,
  span: Span,
  calls: [Call<n, T, R>],
) -> Bool {
  is_followed(span, initial, calls)
    and is_carried(value, span.start + span.length, span, initial, calls)
}

pub spec fn are_results<n, T: Plain, R: Plain>(
  results: [R],
  initials: [R],
  calls: [Call<n, T, R>],
  schedule: Schedule<n>,
) -> Bool {
  results.size == initials.size and every sequence, initial in initials {
    is_result(results[sequence], initial, schedule.span_of(sequence), calls)
  }
}

// What the call at a span's last item left in its lane, if there was such a call.
pub spec fn left_at_end<n, T: Plain, R: Plain>(span: Span, calls: [Call<n, T, R>]) -> R? {
  last = span.start + span.length - 1
  if span.length > 0 and 0 <= last < calls.size and 0 <= span.lane < n {
    some(calls[last].left[span.lane])
  } else {
    none
  }
}

// Each sequence's value went from its own starting value through those of its items that were
// reached. Its entry is the value at its last item, or none if that wasn't reached.
pub spec fn are_entries<n, T: Plain, R: Plain>(
  entries: [R?],
  initials: [R],
  calls: [Call<n, T, R>],
  schedule: Schedule<n>,
) -> Bool {
  entries.size == initials.size and every sequence, initial in initials {
    span = schedule.span_of(sequence)
    is_followed(span, initial, calls)
      and identical(
        entries[sequence],
        if span.length == 0 { some(initial) } else { left_at_end(span, calls) },
      )
  }
}

// No entry is none, and they hold what a pass that can't stop claims of its results.
pub spec fn are_all_results<n, T: Plain, R: Plain>(
  entries: [R?],
  initials: [R],
  calls: [Call<n, T, R>],
  schedule: Schedule<n>,
) -> Bool {
  entries.size == initials.size and every sequence, entry in entries {
    entry is some(value) and is_result(value, initials[sequence], schedule.span_of(sequence), calls)
  }
}

// The steps after a lane's last item.
pub spec fn padding_of<n>(lane: Int, schedule: Schedule<n>) -> Span {
  require 0 <= lane < n

  load = schedule.lanes.loads[lane]
  Span { lane, start: load, length: schedule.lanes.steps - load }
}

// It's the lane's last sequence, or the caller's first if the lane has none.
pub spec fn begins_padding<n>(sequence: Int, lane: Int, schedule: Schedule<n>) -> Bool {
  require 0 <= lane < n

  (span, load) = (schedule.span_of(sequence), schedule.lanes.loads[lane])
  if load == 0 { sequence == 0 } else { span.lane == lane and span.start + span.length == load }
}

// In a lane's padding, the first call found the starting value of the sequence that begins it, and
// each later one found what the call before left.
pub spec fn restart_in_padding<n, T: Plain, R: Plain>(
  calls: [Call<n, T, R>],
  initials: [R],
  schedule: Schedule<n>,
) -> Bool {
  opaque

  every lane in 0..n {
    every sequence, initial in initials {
      if begins_padding(sequence, lane, schedule) {
        is_followed(padding_of(lane, schedule), initial, calls)
      }
    }
  }
}

// After an end, the next call found a starting value in that lane, whether an item or padding came
// next. This doesn't mention spans or loads, so a mistake in those can't hide in it.
pub spec fn carry_nothing_past_ends<n, T: Plain, R: Plain>(
  calls: [Call<n, T, R>],
  initials: [R],
) -> Bool {
  opaque

  every step in 1..calls.size {
    every lane in 0..n {
      if has_bit(calls[step - 1].step.ends, lane) {
        any initial in initials { identical(calls[step].found[lane], initial) }
      }
    }
  }
}

// A call found this value beside this item, in a lane that was marked as a start.
spec fn is_at_start<n, T: Plain, R: Plain>(value: R, item: T, calls: [Call<n, T, R>]) -> Bool {
  opaque

  any call in calls {
    any lane in 0..n {
      has_bit(call.step.starts, lane)
        and identical(call.step.batch[lane], item)
        and identical(call.found[lane], value)
    }
  }
}

// A call left this value beside this item, in a lane that was marked as an end and as valid.
spec fn is_at_end<n, T: Plain, R: Plain>(value: R, item: T, calls: [Call<n, T, R>]) -> Bool {
  opaque

  any call in calls {
    any lane in 0..n {
      has_bit(call.step.ends, lane)
        and has_bit(call.step.valid, lane)
        and identical(call.step.batch[lane], item)
        and identical(call.left[lane], value)
    }
  }
}

// This doesn't mention spans, so a mistake in those can't hide in it.
pub spec fn is_own<n, T: Plain, R: Plain>(
  value: R,
  initial: R,
  sequence: [T],
  calls: [Call<n, T, R>],
) -> Bool {
  if sequence.is_empty() { return identical(value, initial) }
  is_at_start(initial, sequence[0], calls) and is_at_end(value, sequence[sequence.size - 1], calls)
}

pub spec fn is_own_or_none<n, T: Plain, R: Plain>(
  entry: R?,
  initial: R,
  sequence: [T],
  calls: [Call<n, T, R>],
) -> Bool {
  if entry is some(value) {
    is_own(value, initial, sequence, calls)
  } else {
    not sequence.is_empty()
  }
}
