// Goes through the batches in order, weaving a few at a time into one buffer.

import ./loading { max_lanes }
import ./placing { Access, Schedule }
import ./rules { has_end, has_item, has_start, lengths_of }
import ./weaving { is_woven, weave_steps }

// One step's batch, with its masks. Bit k of a mask stands for lane k.
pub data Step<n, T: Plain> { number: Size, batch: [T; n], starts: u64, valid: u64, ends: u64 }

// It's the step with this number, and has that step's batch and masks.
pub spec fn is_step<n, T: Plain>(
  step: Step<n, T>,
  number: Int,
  sequences: [[T]],
  schedule: Schedule<n>,
  padding: T,
) -> Bool {
  opaque

  spans = schedule.lanes.spans
  step.number == number
    and is_woven(step.batch, number, sequences, schedule, padding)
    and every lane in 0..max_lanes {
      has_bit(step.starts, lane) == has_start(spans, number, lane)
        and has_bit(step.valid, lane) == has_item(spans, number, lane)
        and has_bit(step.ends, lane) == has_end(spans, number, lane)
    }
}

// A buffer of this many items stays in a core's cache. A smaller one would be slower, since the
// pieces that cross its edge are copied twice.
pub const buffer_items = 1 << 17

// Sorting scatters the sequences, so what's needed for each is prefetched this many turns early.
pub const turns_ahead = 64

pub type Walk<n, T: Plain> {
  internal readonly sequences: [[T]],
  internal readonly schedule: read Schedule<n>,
  internal readonly padding: T,
  access: Access,
  // The number of the next step.
  pub readonly position: Size = 0,
  // It begins with the batches of the steps `first..end`.
  buffer: List<[T; n]>,
  first: Size = 0,
  internal readonly end: Size = 0,
} where 1 <= n <= max_lanes
  claim lengths_of(@sequences) == @schedule.sorted.lengths
  claim @first <= @position <= @end <= @schedule.lanes.steps
  claim @end - @first <= @buffer.size and (@buffer.size > 0 or @schedule.lanes.steps == 0)
  claim every i in 0..@end - @first {
    is_woven(@buffer[i], @first + i, @sequences, @schedule, @padding)
  }

pub spec fn is_over<n, T: Plain>(
  walk: Walk<n, T>,
  sequences: [[T]],
  schedule: Schedule<n>,
  padding: T,
) -> Bool {
  identical(walk.sequences, sequences)
    and identical(walk.schedule, schedule)
    and identical(walk.padding, padding)
}

// Makes a walk that weaves `buffer_steps` batches at a time, a choice that affects only speed. It
// returns none if the sequences don't fit.
pub fn walk<n, T: Plain>(
  sequences: [[T]],
  schedule: Schedule<n>,
  padding: T,
  access: Access,
  buffer_steps: Size,
) -> Walk<n, T>? {
  require 1 <= n <= max_lanes, buffer_steps > 0
  claim never panics
  claim (result is not none) == (lengths_of(sequences) == schedule.sorted.lengths)
  claim if result is some(begun) {
    begun.position == 0 and is_over(begun, sequences, schedule, padding)
  }

  if not schedule.sorted.matches(sequences, :all_sequences) { return none }
  if access is :cached { weaving.prefetch_all(sequences, schedule) }
  buffer = List.filled(min(buffer_steps, schedule.lanes.steps), [padding; n])
  Walk { sequences, schedule, padding, access, buffer }
}

pub Walk<n, T: Plain> is Iterator {
  inline fn next(edit self) -> Step<n, T>? {
    claim never panics
    claim is_over(self, old @sequences, old @schedule, old @padding)

    // It gives each step once and in order, and none after the last.
    claim if result is some(step) {
      is_step(step, old @position, @sequences, @schedule, @padding)
        and @position == old @position + 1
    } else {
      @position == old @position and @position == @schedule.lanes.steps
    }

    if @position == @end {
      if @position == @schedule.lanes.steps { return none }
      @refill()
    }

    @next_in_buffer()
  }
}

internal inline fn Walk.next_in_buffer<n, T: Plain>(edit self) -> Step<n, T> {
  proved require @position < @end
  claim never panics
  claim is_over(self, old @sequences, old @schedule, old @padding)
  claim is_step(result, old @position, @sequences, @schedule, @padding)
  claim @position == old @position + 1 and @end == old @end

  number = @position
  @position += 1
  lanes = @schedule.lanes
  proof loading.masks_are_right(lanes, number)
  Step {
    number,
    batch: @buffer[number - @first],
    starts: lanes.starts(number),
    valid: lanes.valid(number),
    ends: lanes.ends(number),
  }
}

internal fn Walk.refill<n, T: Plain>(edit self) {
  require @position == @end, @end < @schedule.lanes.steps, @buffer.size > 0
  claim never panics
  claim is_over(self, old @sequences, old @schedule, old @padding)
  claim @position == old @position and @position < @end

  count = min(@buffer.size, @schedule.lanes.steps - @end)
  edit batches = @buffer[..count]

  // A walk has to keep to the order of the steps, so it can't prefetch a section at a time.
  is_fitting = if @access is :by_section {
    weave_steps<T, n, turns_ahead>(@sequences, @schedule, @access, @end, edit batches, @padding)
  } else {
    weave_steps<T, n, 0>(@sequences, @schedule, @access, @end, edit batches, @padding)
  }

  if not is_fitting { panic("the sequences fit the plan") }
  (@first, @end) = (@end, @end + count)
}
