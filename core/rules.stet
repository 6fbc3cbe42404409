// States the rules of SPEC.md, NOTES.md and README.md, for claims to use. None of this is compiled,
// and it shares nothing with the code that it describes.

pub spec fn lengths_of<T: Exact>(sequences: [[T]]) -> [Int] {
  claim result.size == sequences.size
  claim every i in 0..result.size { result[i] == sequences[i].size }

  sequences.map(sequence => sequence.size)
}

// Sequence a is longer than b, or as long and earlier in the caller's list.
pub spec fn goes_before(lengths: [Int], a: Int, b: Int) -> Bool {
  require 0 <= a < lengths.size, 0 <= b < lengths.size

  lengths[a] > lengths[b] or (lengths[a] == lengths[b] and a < b)
}

// These are indexes of sequences, and each goes before all of the later ones.
pub spec fn are_in_order(order: [Int], lengths: [Int]) -> Bool {
  (every sequence in order { 0 <= sequence < lengths.size }) and every j in 0..order.size {
    every i in 0..j { goes_before(lengths, order[i], order[j]) }
  }
}

// The order has every sequence once, longest first.
pub spec fn is_longest_first(order: [Int], lengths: [Int]) -> Bool {
  are_in_order(order, lengths)
    and order.size == lengths.size
    and every sequence in 0..lengths.size { order.has(sequence) }
}

// The number of items in these sequences.
pub spec fn items_in(sequences: [Int], lengths: [Int]) -> Int {
  sequences.sum(sequence => lengths.get(sequence) else 0)
}

// The steps `start..start + length` of one lane, which hold one sequence.
pub spec data Span { lane: Int, start: Int, length: Int }

// Taken in this order, each sequence that isn't empty has one span, of its own length.
pub spec fn are_whole(spans: [Span], order: [Int], lengths: [Int]) -> Bool {
  spans.size <= order.size and every turn, sequence in order {
    lengths.get(sequence) == if turn < spans.size { spans[turn].length } else { 0 }
  }
}

// An empty sequence has no place, so it gets a span with no steps.
pub spec fn span_of(spans: [Span], order: [Int], sequence: Int) -> Span {
  opaque

  if order.find(sequence) is some(turn) and turn < spans.size {
    spans[turn]
  } else {
    Span { lane: 0, start: 0, length: 0 }
  }
}

// The batches have this item at the span's step i.
pub spec fn is_at<T: Exact, n>(item: T, batches: [[T; n]], span: Span, i: Int) -> Bool {
  0 <= span.start + i < batches.size
    and 0 <= span.lane < n
    and identical(batches[span.start + i][span.lane], item)
}

// The number of items that these spans put in a lane.
pub spec fn load_of(spans: [Span], lane: Int) -> Int {
  spans.sum(span => if span.lane == lane { span.length } else { 0 })
}

pub spec fn items_of(spans: [Span]) -> Int { spans.sum(span => span.length) }

// The span is at the end of the least loaded lane, and of the lowest one if several tie.
pub spec fn is_least_loaded(earlier: [Span], span: Span, lane_count: Int) -> Bool {
  0 <= span.lane < lane_count
    and span.length > 0
    and span.start == load_of(earlier, span.lane)
    and every lane in 0..lane_count {
      span.start < load_of(earlier, lane)
        or (span.start == load_of(earlier, lane) and span.lane <= lane)
    }
}

// Each span went to the lane that was least loaded when its turn came.
pub spec fn are_least_loaded(spans: [Span], lane_count: Int) -> Bool {
  opaque

  every turn in 0..spans.size { is_least_loaded(spans[..turn], spans[turn], lane_count) }
}

// A sequence's first item is here.
pub spec fn has_start(spans: [Span], step: Int, lane: Int) -> Bool {
  any span in spans { span.lane == lane and span.start == step }
}

// A sequence's last item is here.
pub spec fn has_end(spans: [Span], step: Int, lane: Int) -> Bool {
  any span in spans { span.lane == lane and span.start + span.length - 1 == step }
}

// One of a sequence's items is here, and not padding.
pub spec fn has_item(spans: [Span], step: Int, lane: Int) -> Bool {
  any span in spans {
    span.lane == lane and span.start <= step < span.start + span.length
  }
}

// Following that rule does no harm: no two sequences share an entry, and a lane has no gaps.
pub proof fn spans_are_stacked(spans: [Span], lane_count: Int) {
  require are_least_loaded(spans, lane_count)
  claim every span in spans {
    0 <= span.lane < lane_count
      and 0 <= span.start
      and 0 < span.length
      and span.start + span.length <= load_of(spans, span.lane)
  }

  claim every lane in 0..lane_count { load_of(spans, lane) >= 0 }
  claim every j in 0..spans.size {
    every i in 0..j {
      spans[i].lane != spans[j].lane or spans[i].start + spans[i].length <= spans[j].start
    }
  }

  if spans.size > 0 { spans_are_stacked(spans[..spans.size - 1], lane_count) }
}

pub proof fn items_fill_load(spans: [Span], lane_count: Int, step: Int, lane: Int) {
  require are_least_loaded(spans, lane_count)
  claim has_item(spans, step, lane) == (0 <= lane < lane_count and 0 <= step < load_of(spans, lane))

  if spans.size > 0 {
    items_fill_load(spans[..spans.size - 1], lane_count, step, lane)
  }
}

// A lane has no gaps, so an item is a last one just when a start or padding follows it.
pub proof fn ends_are_followed(spans: [Span], lane_count: Int, step: Int, lane: Int) {
  require are_least_loaded(spans, lane_count)
  claim has_end(spans, step, lane)
    == (has_item(spans, step, lane)
      and (has_start(spans, step + 1, lane) or not has_item(spans, step + 1, lane)))

  spans_are_stacked(spans, lane_count)
}

pub proof fn loads_add_up(loads: [Int], spans: [Span], order: [Int], lengths: [Int]) {
  require are_least_loaded(spans, loads.size),
    are_whole(spans, order, lengths),
    is_longest_first(order, lengths)
  require every lane, load in loads { load == load_of(spans, lane) }
  claim loads.sum() == lengths.sum()

  spans_are_stacked(spans, loads.size)
  lanes_add_up(loads, spans)
  each_comes_once(order, lengths, 0, lengths.size)
  prove every turn in 0..order.size + 1 {
    items_in(order[..turn], lengths) == spans[..min(turn, spans.size)].sum(span => span.length)
  }
}

pub proof fn lanes_add_up(loads: [Int], spans: [Span]) {
  require every lane, load in loads { load == load_of(spans, lane) }
  claim loads.sum() == spans.sum(span => if 0 <= span.lane < loads.size { span.length } else { 0 })

  if loads.size > 0 { lanes_add_up(loads[..loads.size - 1], spans) }
}

pub proof fn each_comes_once(order: [Int], lengths: [Int], from: Int, to: Int) {
  require 0 <= from,
    to <= lengths.size,
    order.size == to - from,
    order.all_distinct(sequence => sequence)
  require every sequence in order { from <= sequence < to }
  decreases order.size
  claim every sequence in from..to { order.has(sequence) }
  claim items_in(order, lengths) == lengths[from..to].sum()

  pigeonhole_in_range(order, sequence => sequence, from, to)
  if order.find_where(sequence => sequence == to - 1) is some(at) {
    each_comes_once(order.without(at), lengths, from, to - 1)
  }
}
