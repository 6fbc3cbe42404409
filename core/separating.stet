// Moves results from batches back to their sequences. Each core takes whole sections.

part proofs/offsets, proofs/separating

import parallel
import ./copying { copy_by, prefetch_range }
import ./lists
import ./loading { max_lanes }
import ./placing { Access, Group, Schedule }
import ./rules { is_at }
import ./sorting { Member, Sorted }
import ./spots { Spot, block_steps, cell_of, lane_of, step_of }
import ./tiles { Stride, tile_steps }
import ./window { Window }

// The numbers here were tuned by timing, mostly on 32-bit results, and affect only speed.

// A cache line holds this many, so one prefetch for each is enough.
const results_per_line = 16
const offsets_per_line = 8

// The most results that one copy moves. It's fewer than weaving's, since results are usually wider
// than their items, and this many already fill a cache line.
const max_copy = 16

// A window can slide this many times its reach before it has to start again, and transpose some
// batches a second time. A longer slide would take more of the cache.
const reaches_per_slide = 16

// A window begins up to a block before a group, and needs room for that block and the group's own.
const min_slide = 2 * block_steps

// In a group of sequences that are no longer than this, most batches hold a last result.
const max_dense_length = 16

// The number of items in the sequences before this one.
pub spec fn offset_of(sorted: Sorted, sequence: Int) -> Int {
  decreases sequence

  if sequence <= 0 {
    0
  } else {
    offset_of(sorted, sequence - 1) + (sorted.lengths.get(sequence - 1) else 0)
  }
}

// Undoes `weave`. It returns all of the items, and where each sequence begins and the last one
// ends.
pub fn separate<T: Plain, n>(
  batches: [[T; n]],
  schedule: Schedule<n>,
  access: Access,
) -> (List<T>, List<Size>) {
  require 1 <= n <= max_lanes, batches.size == schedule.lanes.steps
  claim never panics
  claim result.1.size == schedule.sorted.lengths.size + 1 and result.1.last() == result.0.size
  claim every sequence, offset in result.1 { offset == offset_of(schedule.sorted, sequence) }
  claim are_separated(result.0, batches, schedule)

  sorted = schedule.sorted
  bounds = bounds_of_sections(sorted)
  var offsets = List.filled(sorted.members.size + 1, Size(0))
  if batches.is_empty() {
    prove every sequence, length in sorted.lengths { length == 0 } by {
      placing.span_is_within_lane(schedule, sequence)
    }

    return ([], offsets)
  }

  write_offsets(sorted, bounds, edit offsets)

  filler = batches[0][0]  // Any T would do, since each one is overwritten.
  var items = lists.filled(bounds[sorted.sections.size], filler)
  separate_sections(batches, schedule, access, bounds, offsets, edit items)
  (items, offsets)
}

// Returns the offset at which each section begins, and then where the last one ends.
fn bounds_of_sections(sorted: Sorted) -> List<Int> {
  proved require sorted.lengths.sum() <= loading.max_items
  claim never panics
  claim are_bounds(result, sorted)

  proof offsets_add_up(sorted, 0, sorted.lengths.size)
  var bounds: List<Int> = [0], total = 0
  for section, runs in sorted.sections {
    invariant bounds.size == section + 1 and total == bounds[section] and total <= loading.max_items
    invariant every k, bound in bounds { bound == offset_of(sorted, sorted.bound(k)) }

    proof {
      sorting.section_is_covered(sorted, section)
      offsets_add_up(sorted, sorted.bound(section), sorted.bound(section + 1))
      offsets_add_up(sorted, sorted.bound(section + 1), sorted.lengths.size)
    }

    total += runs.sum(run => run.length * run.count)
    bounds.push(total)
  }

  bounds
}

// The first offset has to be 0 already.
fn write_offsets(sorted: Sorted, bounds: [Int], edit offsets: [Size]) {
  require offsets.size == sorted.members.size + 1
  proved require are_bounds(bounds, sorted) and offsets[0] == 0
  claim never panics
  claim every sequence, offset in offsets { offset == offset_of(sorted, sequence) }

  offsets[1..].parallel_chunks(sorted.section_size, (first, edit ends) => {
    section = first / sorted.section_size
    write_ends(sorted, section, bounds[section], edit ends)
  })
}

fn separate_sections<T: Plain, n>(
  batches: [[T; n]],
  schedule: Schedule<n>,
  access: Access,
  bounds: [Int],
  offsets: [Size],
  edit items: [T],
) {
  require 1 <= n <= max_lanes
  proved require batches.size > 0 and batches.size == schedule.lanes.steps
  proved require are_bounds(bounds, schedule.sorted) and bounds.last() == items.size
  proved require are_offsets(offsets, schedule.sorted, 0)
    and offsets.size == schedule.sorted.lengths.size + 1
  claim never panics
  claim are_separated(items, batches, schedule)

  parallel.parts(edit items, bounds, (section, edit own) => {
    own_offsets = schedule.sorted.from_section(offsets, section)
    separate_section(batches, schedule, access, section, own_offsets, edit own)
    prove every k, item in own { is_result(item, bounds[section] + k, batches, schedule) } by {
      section_has_result(own, batches, schedule, section, k)
    }
  })

  proof sections_join(items, batches, schedule)
}

// The items have what the batches hold in each sequence's span, end to end in the caller's order.
spec fn are_separated<T: Exact, n>(items: [T], batches: [[T; n]], schedule: Schedule<n>) -> Bool {
  every sequence, length in schedule.sorted.lengths {
    every item in 0..length {
      at = offset_of(schedule.sorted, sequence) + item
      0 <= at < items.size and is_at(items[at], batches, schedule.span_of(sequence), item)
    }
  }
}

// Writes the offset at which each of a section's sequences ends.
fn write_ends(sorted: Sorted, section: Size, start: Size, edit ends: [Size]) {
  spec first = section * sorted.section_size

  proved require section < sorted.sections.size and first + ends.size == sorted.bound(section + 1)
  proved require start == offset_of(sorted, first)
  proved require offset_of(sorted, first + ends.size) <= 1 << 48
  claim never panics
  claim every i, end in ends { end == offset_of(sorted, first + i + 1) }

  // What the short lengths leave out.
  spec excess = sorted.lengths[first..first + ends.size].map(
    length => max(length - sorting.max_short_length, 0)
  )
  var has_long = false
  for index, run in sorted.sections[section] {
    invariant has_long or index == 0
    invariant every k in 0..index {
      every i, end in ends {
        if sorted.sequences_of(sorted.sections[section][k]).has(first + i) { end == excess[i] }
      }
    }

    if run.length < sorting.max_short_length { break }
    has_long = true
    spec before = ends
    for at, member in sorted.members_of(run) {
      invariant every i, end in ends {
        end == excess[i]
          or (end == before[i] and every k in 0..at { sorted.sequences_of(run)[k] != first + i })
      }

      ends[member] = run.length - sorting.max_short_length
    }
  }

  proof sorting.section_is_covered(sorted, section)
  prove every i, end in ends {
    sorted.lengths[first + i] < sorting.max_short_length or (has_long and end == excess[i])
  }

  spec written = ends
  var total = start
  short_lengths = sorted.from_section(sorted.short_lengths, section)[..ends.size]
  for i, edit end in ends {
    invariant total == offset_of(sorted, first + i)
    invariant every k in 0..ends.size {
      if k < i { ends[k] == offset_of(sorted, first + k + 1) } else { ends[k] == written[k] }
    }

    proof offsets_add_up(sorted, first + i + 1, first + ends.size)

    // Reading a new page before writing it would cost a second fault.
    if has_long {
      total += end * Int(short_lengths[i] == sorting.max_short_length)
    }

    total += short_lengths[i]
    end = total
  }
}

// The offsets and the items both begin at the section's first sequence.
fn separate_section<T: Plain, n>(
  batches: [[T; n]],
  schedule: Schedule<n>,
  access: Access,
  section: Size,
  offsets: [Size],
  edit items: [T],
) {
  spec loads = schedule.lanes.loads

  require 1 <= n <= max_lanes, batches.size > 0, offsets.size > 0
  proved require batches.size == schedule.lanes.steps
    and fit_section(offsets, items.size, schedule.sorted, section)
  claim never panics
  claim has_section(items, batches, schedule, section)

  slide = min_slide + min(batches.size, reaches_per_slide * Int(schedule.reach))
  var window = Window.new(n, schedule.reach, 0, slide, batches[0][0]), done: Size = 0
  stride = window.stride
  indexes = schedule.section_groups[section]
  if access is :by_section {
    for i in 0..items.size by results_per_line { items.prefetch(i) }
    for i in 0..schedule.sorted.section_size by offsets_per_line { offsets.prefetch(i) }
  }

  spec var from = 0
  for i, index in indexes {
    invariant window.stride == stride and done <= batches.size
    invariant window.cells.size == n * stride + slide and done <= window.origin + stride + slide
    invariant -block_steps <= window.origin <= max(from - block_steps, 0)
    invariant from == if i == 0 { 0 } else { schedule.groups[indexes[i - 1]].first_step }
    invariant are_in_window(window.cells, stride, window.origin, batches, loads, from, done)
    invariant has_groups(items, batches, schedule, section, i)

    if access is :by_group { prefetch_after(i, indexes, schedule, offsets, items) }
    group = schedule.groups[index]
    prove schedule.groups.has(group)
      and group.section == section
      and from <= group.first_step
      and group.steps <= schedule.reach
    proof placing.group_is_within(schedule, group)
    proof group_is_within_items(schedule, group, offsets, items.size)
    spec from = group.first_step
    if group.end_step() > done {
      first = group.first_step - group.first_step % tile_steps
      end = min(group.end_step().round_up(tile_steps), batches.size)

      // The window starts again after other sections' steps, or when it can slide no further.
      if first > done or end > window.origin + stride + slide {
        (window.origin, done) = (first - block_steps, first)
      }

      done = max(min(done, end - tile_steps), 0)  // A whole tile is faster than part of one.
      lanes = schedule.lanes.valid(done).bit_width()
      prove every lane in lanes..n { not has_bit(schedule.lanes.valid(done), lane) }
      spec cells = window.cells
      tiles.to_rows(batches[done..end], lanes, edit window.rows(done), stride)
      proof window_grows(
        window.cells, cells, stride, window.origin, batches, loads, from, done, end, lanes,
      )
      done = end
    }

    rows = window.rows(group.origin())
    (members, spots) = (schedule.members_of(group), schedule.spots_of(group))
    proof window_has_group(window.cells, stride, window.origin, batches, schedule, group, done)
    spec before = items
    copy_group(rows, stride, group.size, members, spots, offsets, edit items[group.offset..])
    proof one_more_group(items, before, rows, stride, offsets, batches, schedule, section, i)
  }

  proof section_is_done(items, batches, schedule, section)
}

// Prefetches the offsets of the group after next, and then the items of the next.
fn prefetch_after<T: Plain, n>(
  i: Size,
  indexes: [Size],
  schedule: Schedule<n>,
  offsets: [Size],
  items: [T],
) {
  proved require every index in indexes {
    index < schedule.groups.size
      and fit_section(offsets, items.size, schedule.sorted, schedule.groups[index].section)
  }

  claim never panics

  if indexes.get(i + 2) is some(far) {
    proof group_is_within_items(schedule, schedule.groups[far], offsets, items.size)
    for member in schedule.members_of(schedule.groups[far]) { offsets.prefetch(member) }
  }

  if indexes.get(i + 1) is some(index) {
    near = schedule.groups[index]
    proof group_is_within_items(schedule, near, offsets, items.size)
    for member in schedule.members_of(near) {
      prefetch_range(items, offsets[member] - offsets[0] + near.offset, near.size, results_per_line)
    }
  }
}

inline fn copy_group<T: Plain>(
  rows: [T],
  stride: Stride,
  size: u16,
  members: [Member],
  spots: [Spot],
  offsets: [Size],
  edit items: [T],
) {
  proved require size > 0 and members.size == spots.size and offsets.size > 0
  proved require are_in_bounds(rows.size, stride, size, members, spots, offsets, items.size)
  claim never panics
  claim has_pieces(items, old items, rows, stride, size, members, spots, offsets, spots.size)

  // Below `max_copy`, two copies of one width cover a piece.
  match size {
    0..=1 => copy_group_by<T, 1>(rows, stride, size, members, spots, offsets, edit items)
    2..=3 => copy_group_by<T, 2>(rows, stride, size, members, spots, offsets, edit items)
    4..=7 => copy_group_by<T, 4>(rows, stride, size, members, spots, offsets, edit items)
    8..=16 => copy_group_by<T, 8>(rows, stride, size, members, spots, offsets, edit items)
    else => copy_group_by<T, max_copy>(rows, stride, size, members, spots, offsets, edit items)
  }
}

simd fn copy_group_by<T: Plain, width>(
  rows: [T],
  stride: Stride,
  size: u16,
  members: [Member],
  spots: [Spot],
  offsets: [Size],
  edit items: [T],
) {
  require 0 < width <= size, width == max_copy or size <= 2 * width
  require members.size == spots.size, offsets.size > 0
  proved require are_in_bounds(rows.size, stride, size, members, spots, offsets, items.size)
  claim never panics
  claim has_pieces(items, old items, rows, stride, size, members, spots, offsets, spots.size)

  start = offsets[0]
  for i, spot in spots {
    (at, to) = (lane_of(spot) * stride + step_of(spot), offsets[members[i]] - start)
    copy_by<T, width, max_copy>(rows[at..at + size], edit items[to..to + size], size)
  }
}

// Returns the item of the batches that's at the end of each sequence.
pub fn last_results<T: Plain, n>(
  batches: [[T; n]],
  schedule: Schedule<n>,
  access: Access,
  if_empty: T,
) -> List<T> {
  require batches.size == schedule.lanes.steps
  claim never panics
  claim result.size == schedule.sorted.lengths.size
    and every sequence, last in result { is_last(last, batches, schedule, sequence, if_empty) }

  var lasts = List.filled(schedule.sorted.members.size, if_empty)
  lasts.parallel_chunks(schedule.sorted.section_size, (first, edit own) => {
    invariant every sequence, last in lasts {
      if sequence < first {
        is_last(last, batches, schedule, sequence, if_empty)
      } else {
        identical(last, if_empty)
      }
    }

    write_lasts(batches, schedule, access, first / schedule.sorted.section_size, edit own)
  })

  lasts
}

spec fn is_last<T: Exact, n>(
  last: T,
  batches: [[T; n]],
  schedule: Schedule<n>,
  sequence: Int,
  if_empty: T,
) -> Bool {
  length = schedule.sorted.lengths.get(sequence) else return false
  if length == 0 {
    identical(last, if_empty)
  } else {
    is_at(last, batches, schedule.span_of(sequence), length - 1)
  }
}

fn write_lasts<T: Plain, n>(
  batches: [[T; n]],
  schedule: Schedule<n>,
  access: Access,
  section: Size,
  edit lasts: [T],
) {
  spec first = section * schedule.sorted.section_size
  spec lengths = schedule.sorted.lengths

  proved require section < schedule.sorted.sections.size
    and first + lasts.size == schedule.sorted.bound(section + 1)
  proved require batches.size == schedule.lanes.steps
  claim never panics
  claim every sequence in first..first + lasts.size {
    is_last(lasts[sequence - first], batches, schedule, sequence, (old lasts)[sequence - first])
  }

  spec before = lasts
  indexes = schedule.section_groups[section]
  for position, index in indexes {
    invariant every member, last in lasts {
      if lengths[first + member] == 0 or schedule.has_moved(section, position, member, 0) {
        is_last(last, batches, schedule, first + member, before[member])
      }
    }

    if access is not :cached and indexes.get(position + 1) is some(next) {
      near = schedule.groups[next]
      if near.length <= max_dense_length {
        for step in near.first_step + near.size - 1..near.end_step() { batches.prefetch(step) }
      }
    }

    group = schedule.groups[index]
    if group.offset > 0 { continue }
    proof placing.group_has_pieces(schedule, group)
    proof placing.group_is_within(schedule, group)
    members = schedule.members_of(group)
    ends = batches[group.origin() + group.length - 1..]
    for i, spot in schedule.spots_of(group) {
      invariant every member, last in lasts {
        if lengths[first + member] == 0
            or schedule.has_moved(section, position, member, 0)
            or any k in 0..i { members[k] == member } {
          is_last(last, batches, schedule, first + member, before[member])
        }
      }

      lasts[members[i]] = ends[step_of(spot)][lane_of(spot)]
    }
  }

  prove every member in 0..lasts.size {
    if lengths[first + member] != 0 { schedule.has_moved(section, indexes.size, member, 0) }
  } by {
    placing.section_moves(schedule, section, member, 0)
  }
}
