// Moves items between sequences and batches. They pass through a window that has each lane's items
// in a row, so that a sequence moves by plain copies, and the transposes stay in the cache.

import ./copying
import ./loading { Lanes, max_lanes }
import ./placing { Schedule, block_steps, lane_of, step_of }
import ./tiles { Stride, tile_steps }

// Up to about this many items stay in the cache, so they needn't be prefetched a group at a time.
const cached_items = 300_000

// Holds up to `stride` steps in a row, with an item at `lane * stride + step - origin`. As the
// steps go on, each row slides over what the next row has finished with, so nothing has to wrap or
// move.
type Window<T: Plain> { cells: List<T>, stride: Stride, origin: Int }

// Makes a window that's wide enough for any of the schedule's groups, and can slide `steps` steps.
fn Window.new<T: Plain, n>(
  schedule: Schedule<n>,
  origin: Int,
  steps: Size,
  filler: T,
) -> Window<T> {
  // Rows that are a power of two apart would compete for the same cache sets.
  stride = ((schedule.reach.ceil_div(tile_steps) + 2) | 1) * tile_steps
  Window { cells: List.filled(n * stride + steps, filler), stride, origin }
}

// Returns batches that hold each sequence at its placement, and padding after each lane's load.
pub fn weave<T: Plain, n>(sequences: [[T]], schedule: Schedule<n>, padding: T) -> List<[T; n]> {
  var batches = List.filled(schedule.lanes.steps, [padding; n])
  weave_steps(sequences, schedule, 0, edit batches, padding)
  batches
}

simd fn weave_steps<T: Plain, n>(
  sequences: [[T]],
  schedule: Schedule<n>,
  first: Size,
  edit batches: [[T; n]],
  padding: T,
) {
  var window = Window.new(schedule, first - block_steps, batches.size + block_steps, padding)
  var done = first
  edit cells = window.cells[..]
  stride = window.stride
  is_large = schedule.lanes.steps * n > cached_items
  if not is_large {
    for sequence in sequences {
      sequence.prefetch(0)
      sequence.prefetch(sequence.size / 2)
    }
  }

  for g, group in schedule.groups {
    if is_large {
      if schedule.groups.get(g + 2) is some(far) {
        for sequence in schedule.sequences_in(far) { sequences.prefetch(sequence) }
      }

      if schedule.groups.get(g + 1) is some(near) {
        for sequence in schedule.sequences_in(near) {
          prefetch_all(sequences[sequence][near.offset..near.offset + near.size])
        }
      }
    }

    ready = group.first_step - group.first_step % tile_steps
    if group.end_step > done + stride - tile_steps {
      tiles.to_batches(
        cells[done - window.origin..],
        stride,
        edit batches[done - first..ready - first],
      )
      done = ready
    }

    copying.to_rows(
      sequences,
      group,
      schedule.sequences_in(group),
      schedule.spots_in(group),
      edit cells[group.origin - window.origin..],
      stride,
    )
  }

  done = max(done - tile_steps, first)
  tiles.to_batches(cells[done - window.origin..], stride, edit batches[done - first..])
  pad(schedule.lanes, first, edit batches, padding)
}

simd fn pad<T: Plain, n>(lanes: Lanes<n>, first: Size, edit batches: [[T; n]], padding: T) {
  require 1 <= n <= max_lanes

  for step in max(lanes.last_start, first)..first + batches.size {
    valid = lanes.valid(step)
    var batch = batches[step - first]
    for k in 0..n {
      batch[k] = if (valid & (u64(1) << k)) != 0 { batch[k] } else { padding }
    }

    batches[step - first] = batch
  }
}

// Undoes `weave`, into one list in which sequence i is at `offsets[i]..offsets[i + 1]`.
pub simd fn separate<T: Plain, n>(
  batches: [[T; n]],
  schedule: Schedule<n>,
  offsets: [Size],
) -> List<T> {
  require n > 0, offsets.size > 0

  if batches.is_empty() { return [] }
  filler = batches[0][0]  // Any T would do, since each one is overwritten.
  var items = List.filled(offsets[offsets.size - 1], filler)
  slide = block_steps + min(batches.size, 16 * schedule.reach)
  var window = Window.new(schedule, 0, slide, filler), done: Size = 0
  edit cells = window.cells[..]
  stride = window.stride
  is_large = schedule.lanes.steps * n > cached_items
  for g, group in schedule.groups {
    if is_large {
      if schedule.groups.get(g + 2) is some(far) {
        for sequence in schedule.sequences_in(far) { offsets.prefetch(sequence) }
      }

      if schedule.groups.get(g + 1) is some(near) {
        for sequence in schedule.sequences_in(near) {
          prefetch_all(items[offsets[sequence] + near.offset..][..near.size])
        }
      }
    }

    if group.end_step > done {
      first = group.first_step - group.first_step % tile_steps
      end = min(first + stride - tile_steps, batches.size)
      if first > done or end > window.origin + stride + slide {
        (window.origin, done) = (first - block_steps, first)
      }

      done = max(min(done, end - tile_steps), 0)
      lanes = schedule.lanes.valid(done).bit_width()
      tiles.to_rows(batches[done..end], lanes, edit cells[done - window.origin..], stride)
      done = end
    }

    copying.from_rows(
      cells[group.origin - window.origin..],
      stride,
      group,
      schedule.sequences_in(group),
      schedule.spots_in(group),
      offsets,
      edit items,
    )
  }

  items
}

pub fn last_results<T: Plain, n>(
  batches: [[T; n]],
  schedule: Schedule<n>,
  count: Size,
  if_empty: T,
) -> List<T> {
  var lasts = List.filled(count, if_empty)
  for group in schedule.groups {
    if group.offset > 0 { continue }
    spots = schedule.spots_in(group)
    ends = batches[group.origin + group.length - 1..]
    for i, sequence in schedule.sequences_in(group) {
      lasts[sequence] = ends[step_of(spots[i])][lane_of(spots[i])]
    }
  }

  lasts
}

inline fn prefetch_all<T: Plain>(items: [T]) {
  for i in 0..items.size by 16 { items.prefetch(i) }
  items.prefetch(items.size - 1)
}
