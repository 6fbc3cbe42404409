// Goes through the batches in order, weaving a few at a time into one buffer.

import ./loading { max_lanes }
import ./placing { Access, Schedule }
import ./weaving

// One step's batch, with its masks. Bit k of a mask stands for lane k.
pub data Step<n, T: Plain> { number: Size, batch: [T; n], starts: u64, valid: u64, ends: u64 }

// A buffer of this many items stays in a core's cache. A smaller one would be slower, since the
// pieces that cross its edge are copied twice.
pub const buffer_items = 1 << 17

pub type Walk<n, T: Plain> {
  internal readonly sequences: [[T]],
  internal readonly schedule: read Schedule<n>,
  internal readonly padding: T,
  access: Access,
  // The number of the next step.
  internal readonly position: Size = 0,
  // It begins with the batches of the steps `first..end`.
  buffer: List<[T; n]>,
  first: Size = 0,
  end: Size = 0,
} where 1 <= n <= max_lanes

// Makes a walk that weaves `buffer_steps` batches at a time. The choice affects only speed.
pub fn walk<n, T: Plain>(
  sequences: [[T]],
  schedule: Schedule<n>,
  padding: T,
  access: Access,
  buffer_steps: Size,
) -> Walk<n, T> {
  require 1 <= n <= max_lanes, buffer_steps > 0

  if access is :cached { weaving.prefetch_all(sequences, schedule) }
  buffer = List.filled(min(buffer_steps, schedule.lanes.steps), [padding; n])
  Walk { sequences, schedule, padding, access, buffer }
}

pub Walk<n, T: Plain> is Iterator {
  inline fn next(edit self) -> Step<n, T>? {
    number = @position
    if number == @end {
      if number == @schedule.lanes.steps { return none }
      @refill()
    }

    @position += 1
    lanes = @schedule.lanes
    Step {
      number,
      batch: @buffer[number - @first],
      starts: lanes.starts(number),
      valid: lanes.valid(number),
      ends: lanes.ends(number),
    }
  }
}

fn Walk.refill<n, T: Plain>(edit self) {
  count = min(@buffer.size, @schedule.lanes.steps - @end)
  edit batches = @buffer[..count]
  if not weaving.weave_steps(@sequences, @schedule, @access, @end, edit batches, @padding) {
    panic("the sequences fit the plan")
  }

  (@first, @end) = (@end, @end + count)
}
