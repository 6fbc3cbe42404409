// Why the queue always hands out the least loaded lane.

part of loading

// These are some of a mask's lanes, and the rest of its lanes are all above them.
spec fn are_lowest(lanes: u64, mask: u64) -> Bool {
  every lane in 0..max_lanes {
    if has_bit(lanes, lane) {
      has_bit(mask, lane)
        and every lower in 0..lane { has_bit(lanes, lower) == has_bit(mask, lower) }
    }
  }
}

// The mask has just the lanes whose load is above this one.
spec fn are_loaded_past(mask: u64, load: Int, spans: [Span], lane_count: Int) -> Bool {
  every lane in 0..max_lanes {
    has_bit(mask, lane) == (lane < lane_count and load_of(spans, lane) > load)
  }
}

// No load is below this step. The lanes are `waiting` at it, and in their buckets after it.
spec fn are_buckets_from(
  buckets: [u64],
  step: Int,
  waiting: u64,
  spans: [Span],
  lane_count: Int,
) -> Bool {
  step >= 0
    and (every lane in 0..lane_count { step <= load_of(spans, lane) })
    and are_loaded_to(waiting, step, spans, lane_count)
    and every load in step + 1..buckets.size {
      are_loaded_to(buckets[load], load, spans, lane_count)
    }
}

// Adds a span for each of a mask's lanes below `end`.
spec fn with_spans(spans: [Span], lanes: u64, end: Int, start: Int, length: Int) -> [Span] {
  decreases end
  claim result.size == spans.size + ones_below(lanes, end)
  claim items_of(result) == items_of(spans) + ones_below(lanes, end) * length
  claim every k in 0..spans.size { result[k] == spans[k] }
  claim every k in spans.size..result.size {
    result[k].start == start and result[k].length == length
  }

  if end <= 0 { return spans }
  lower = with_spans(spans, lanes, end - 1, start, length)
  if has_bit(lanes, end - 1) { lower + [Span { lane: end - 1, start, length }] } else { lower }
}

proof fn new_starts(
  spans: [Span],
  lanes: u64,
  end: Int,
  start: Int,
  length: Int,
  step: Int,
  lane: Int,
) {
  decreases end
  claim has_start(with_spans(spans, lanes, end, start, length), step, lane)
    == (has_start(spans, step, lane) or (step == start and lane < end and has_bit(lanes, lane)))

  if end > 0 { new_starts(spans, lanes, end - 1, start, length, step, lane) }
}

// Handing out several lanes at once is the same as handing them out one by one.
proof fn new_loads(
  spans: [Span],
  lanes: u64,
  end: Int,
  start: Int,
  length: Int,
  waiting: u64,
  lane_count: Int,
) {
  require 0 <= end <= max_lanes, lane_count <= max_lanes, length > 0, are_lowest(lanes, waiting)
  require are_least_loaded(spans, lane_count), are_loaded_to(waiting, start, spans, lane_count)
  require every lane in 0..lane_count { start <= load_of(spans, lane) }
  decreases end
  claim are_least_loaded(with_spans(spans, lanes, end, start, length), lane_count)
  claim every lane in 0..max_lanes {
    load_of(with_spans(spans, lanes, end, start, length), lane)
      == load_of(spans, lane) + if lane < end and has_bit(lanes, lane) { length } else { 0 }
  }

  if end > 0 {
    new_loads(spans, lanes, end - 1, start, length, waiting, lane_count)
  }
}

// Adds the lanes to the bucket for this load, if there is one.
spec fn with_lanes(buckets: [u64], lanes: u64, load: Int) -> [u64] {
  if 0 <= load < buckets.size { buckets.with_item_at(load, buckets[load] | lanes) } else { buckets }
}

proof fn handing_out(
  buckets: [u64],
  step: Int,
  waiting: u64,
  spans: [Span],
  lane_count: Int,
  lanes: u64,
  length: Int,
) {
  spec more = with_spans(spans, lanes, max_lanes, step, length)
  spec end = step + length

  require is_queue(buckets, step, waiting, spans, lane_count), are_lowest(lanes, waiting)
  require step >= 0, length > 0

  claim more.size == spans.size + lanes.count_ones()
  claim items_of(more) == items_of(spans) + lanes.count_ones() * length
  claim is_queue(with_lanes(buckets, lanes, end), step, waiting ^ lanes, more, lane_count)
  claim every lane in 0..max_lanes {
    if has_bit(lanes, lane) {
      lane < lane_count and load_of(spans, lane) == step and load_of(more, lane) == end
    } else {
      load_of(more, lane) == load_of(spans, lane)
    }
  }

  bits.all_ones_are_counted(lanes)
  new_loads(spans, lanes, max_lanes, step, length, waiting, lane_count)
  prove are_loaded_to(waiting ^ lanes, step, more, lane_count)
  prove every span in more { span.start <= step }
  prove every at in 0..buckets.size {
    every lane in 0..max_lanes {
      has_start(more, at, lane)
        == (has_start(spans, at, lane) or (at == step and has_bit(lanes, lane)))
    }
  } by {
    new_starts(spans, lanes, max_lanes, step, length, at, lane)
  }
}

proof fn moving_on(buckets: [u64], step: Int, spans: [Span], lane_count: Int) {
  require step >= 0, is_queue(buckets, step, 0, spans, lane_count)
  claim if step + 1 < buckets.size {
    is_queue(buckets, step + 1, buckets[step + 1], spans, lane_count)
  }
}

proof fn least_load_is_below_mean(buckets: [u64], step: Int, spans: [Span], lane_count: Int) {
  require is_queue(buckets, step, 0, spans, lane_count)
  claim (step + 1) * lane_count <= items_of(spans)

  loads = range_list(0, lane_count).map(lane => load_of(spans, lane))
  rules.spans_are_stacked(spans, lane_count)
  rules.lanes_add_up(loads, spans)
}

pub proof fn masks_are_right<n>(lanes: Lanes<n>, step: Size) {
  require 1 <= n <= max_lanes, step < lanes.steps
  claim every lane in 0..max_lanes {
    has_bit(lanes.starts(step), lane) == has_start(lanes.spans, step, lane)
      and has_bit(lanes.valid(step), lane) == rules.has_item(lanes.spans, step, lane)
      and has_bit(lanes.ends(step), lane) == rules.has_end(lanes.spans, step, lane)
  } by {
    rules.ends_are_followed(lanes.spans, n, step, lane)
    rules.items_fill_load(lanes.spans, n, step + 1, lane)
  }
}
