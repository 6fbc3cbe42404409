// Why the spots agree with the spans that the queue handed out.

part of placing

// The spots that the masks give are the spans' own, since both are in order of step and then lane.
proof fn spots_are_spans(all: [Spot], starts: [u64], spans: [Span], lane_count: Int) {
  require lane_count <= max_lanes,
    rules.are_least_loaded(spans, lane_count),
    mark_starts(starts, spans)
  require all.size == starts_before(starts, starts.size)
  require not spots.are_within(starts, lane_count) or spots.are_spots(all, starts, starts.size)
  claim all.size == spans.size
    and every turn, span in spans { all[turn] == spot_of(span.start, span.lane) }

  rules.spans_are_stacked(spans, lane_count)
  spans_start_in_order(spans, lane_count)
  starts_are_counted(starts, spans, starts.size, 0)
  prove spots.are_within(starts, lane_count)
  prove every turn, span in spans {
    has_bit(starts[span.start], span.lane) and spots.turn_of(starts, span.start, span.lane) == turn
  } by {
    starts_are_counted(starts, spans, span.start, span.lane)
  }
}

spec fn mark_starts(starts: [u64], spans: [Span]) -> Bool {
  (every span in spans { span.start < starts.size }) and every step in 0..starts.size {
    every lane in 0..max_lanes {
      has_bit(starts[step], lane) == rules.has_start(spans, step, lane)
    }
  }
}

spec fn is_before(span: Span, step: Int, lane: Int) -> Bool {
  span.start < step or (span.start == step and span.lane < lane)
}

spec fn start_in_order(spans: [Span]) -> Bool {
  every j in 0..spans.size {
    0 <= spans[j].start
      and 0 <= spans[j].lane < max_lanes
      and every i in 0..j { is_before(spans[i], spans[j].start, spans[j].lane) }
  }
}

// The least load never falls.
proof fn spans_start_in_order(spans: [Span], lane_count: Int) {
  require lane_count <= max_lanes, rules.are_least_loaded(spans, lane_count)
  claim start_in_order(spans)
  claim every span in spans {
    every lane in 0..lane_count { is_before(span, rules.load_of(spans, lane), lane) }
  }

  if spans.size > 0 { spans_start_in_order(spans[..spans.size - 1], lane_count) }
}

// As many spans start before a bit as the masks have bits before it.
proof fn starts_are_counted(starts: [u64], spans: [Span], step: Int, lane: Int) {
  spec count = starts_before(starts, step) + bits.ones_below(starts.get(step) else 0, lane)

  require 0 <= step <= starts.size,
    0 <= lane <= max_lanes,
    mark_starts(starts, spans),
    start_in_order(spans)
  decreases (step, lane)

  claim count <= spans.size
    and every turn, span in spans { is_before(span, step, lane) == (turn < count) }

  if lane > 0 {
    starts_are_counted(starts, spans, step, lane - 1)
  } else {
    if step > 0 {
      starts_are_counted(starts, spans, step - 1, max_lanes)
      bits.all_ones_are_counted(starts[step - 1])
    }
  }
}
