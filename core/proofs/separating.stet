// Why each result passes through the window to its own sequence.

part of separating

// The items, which begin at the sequence `first`, have this result of this sequence.
spec fn has_result<T: Exact, n>(
  items: [T],
  first: Int,
  batches: [[T; n]],
  schedule: Schedule<n>,
  sequence: Int,
  item: Int,
) -> Bool {
  opaque

  at = offset_of(schedule.sorted, sequence) - offset_of(schedule.sorted, first) + item
  0 <= at < items.size and is_at(items[at], batches, schedule.span_of(sequence), item)
}

// The window has the batches' items from the steps `from..to`. It may lack their padding.
spec fn are_in_window<T: Exact, n>(
  cells: [T],
  stride: Int,
  origin: Int,
  batches: [[T; n]],
  loads: [Size; n],
  from: Int,
  to: Int,
) -> Bool {
  opaque

  0 <= from and to <= batches.size and every step in from..to {
    every lane in 0..n {
      cell = lane * stride + step - origin
      if step < loads[lane] {
        0 <= cell < cells.size and identical(cells[cell], batches[step][lane])
      }
    }
  }
}

// Transposing the steps `done..end` leaves the earlier ones that are within a stride of the end.
proof fn window_grows<T: Exact, n>(
  cells: [T],
  before: [T],
  stride: Stride,
  origin: Int,
  batches: [[T; n]],
  loads: [Size; n],
  from: Int,
  done: Size,
  end: Size,
  lanes: Size,
) {
  spec at = done - origin

  require are_in_window(before, stride, origin, batches, loads, from, done)
  require done <= end <= batches.size,
    end <= from + stride,
    lanes <= n,
    every lane in lanes..n { loads[lane] <= done }
  require 0 <= at <= cells.size,
    cells.size == before.size,
    every cell in 0..at { identical(cells[cell], before[cell]) }
  require tiles.are_transposed(batches[done..end], lanes, cells[at..], stride)
  require tiles.are_same_from(cells[at..], before[at..], stride, n, end - done)

  claim are_in_window(cells, stride, origin, batches, loads, from, end)

  prove every step in from..done {
    every lane in 0..n {
      cell = lane * stride + step - origin
      if 0 <= cell < cells.size { identical(cells[cell], before[cell]) }
    }
  } by {
    if lane > 0 {
      cell_is_same(cells[at..], before[at..], stride, n, end - done, lane - 1, stride + step - done)
    }
  }
}

proof fn cell_is_same<T: Exact>(
  rows: [T],
  before: [T],
  stride: Stride,
  lanes: Size,
  first: Size,
  lane: Int,
  step: Int,
) {
  require tiles.are_same_from(rows, before, stride, lanes, first),
    0 <= lane < lanes,
    first <= step < stride,
    lane * stride + step < rows.size
  claim identical(rows[lane * stride + step], before[lane * stride + step])
}

spec fn are_in_bounds(
  cell_count: Int,
  stride: Stride,
  size: Int,
  members: [Member],
  spots: [Spot],
  offsets: [Size],
  item_count: Int,
) -> Bool {
  (every spot in spots { cell_of(spot, stride) + size <= cell_count }) and every member in members {
    member < offsets.size and 0 <= offsets[member] - offsets[0] <= item_count - size
  }
}

// The items have the first `count` pieces from the rows, and are otherwise as they were.
spec fn has_pieces<T: Exact>(
  items: [T],
  before: [T],
  rows: [T],
  stride: Stride,
  size: Int,
  members: [Member],
  spots: [Spot],
  offsets: [Size],
  count: Int,
) -> Bool {
  opaque

  items.size == before.size
    and count <= spots.size
    and count <= members.size
    and (every i in 0..count {
      members[i] < offsets.size
        and 0 <= offsets[members[i]] - offsets[0] <= items.size - size
        and cell_of(spots[i], stride) + size <= rows.size
    })
    and every at in 0..items.size {
      (any i in 0..count {
        item = at + offsets[0] - offsets[members[i]]
        0 <= item < size and identical(items[at], rows[cell_of(spots[i], stride) + item])
      })
        or (identical(items[at], before[at])
          and every i in 0..count { not (0 <= at + offsets[0] - offsets[members[i]] < size) })
    }
}

// These are the offsets from the sequence `first` on.
spec fn are_offsets(offsets: [Size], sorted: Sorted, first: Int) -> Bool {
  every i, offset in offsets { offset == offset_of(sorted, first + i) }
}

proof fn results_are_apart(sorted: Sorted, a: Int, b: Int) {
  require 0 <= a < sorted.lengths.size, 0 <= b < sorted.lengths.size
  claim a == b
    or offset_of(sorted, a) + sorted.lengths[a] <= offset_of(sorted, b)
    or offset_of(sorted, b) + sorted.lengths[b] <= offset_of(sorted, a)
}

// The rows have each of the group's pieces at its spot.
spec fn are_in_rows<T: Exact, n>(
  rows: [T],
  stride: Stride,
  batches: [[T; n]],
  schedule: Schedule<n>,
  group: Group,
) -> Bool {
  opaque

  every i, spot in schedule.spots_of(group) {
    every cell in cell_of(spot, stride)..min(cell_of(spot, stride) + group.size, rows.size) {
      is_at(
        rows[cell],
        batches,
        schedule.span_of(schedule.sequence_in(group, i)),
        group.offset + cell - cell_of(spot, stride),
      )
    }
  }
}

proof fn window_has_group<T: Exact, n>(
  cells: [T],
  stride: Stride,
  origin: Int,
  batches: [[T; n]],
  schedule: Schedule<n>,
  group: Group,
  done: Int,
) {
  spec rows = cells[group.origin() - origin..]

  require schedule.groups.has(group),
    0 <= group.origin() - origin <= cells.size,
    min(group.end_step(), schedule.lanes.steps) <= done
  require are_in_window(
    cells, stride, origin, batches, schedule.lanes.loads, group.first_step, done,
  )

  claim are_in_rows(rows, stride, batches, schedule, group)

  placing.group_has_pieces(schedule, group)
  prove every i, spot in schedule.spots_of(group) {
    every cell in cell_of(spot, stride)..min(cell_of(spot, stride) + group.size, rows.size) {
      is_at(
        rows[cell],
        batches,
        schedule.span_of(schedule.sequence_in(group, i)),
        group.offset + cell - cell_of(spot, stride),
      )
    }
  } by {
    placing.span_is_within_lane(schedule, schedule.sequence_in(group, i))
  }
}

// The items are what `copy_group` makes of those before.
spec fn is_copied<T: Exact, n>(
  items: [T],
  before: [T],
  rows: [T],
  stride: Stride,
  offsets: [Size],
  schedule: Schedule<n>,
  group: Group,
) -> Bool {
  (members, own, from) = (schedule.members_of(group), schedule.spots_of(group), group.offset)
  from <= items.size
    and items.size == before.size
    and (every k in 0..from { identical(items[k], before[k]) })
    and has_pieces(
      items[from..],
      before[from..],
      rows,
      stride,
      group.size,
      members,
      own,
      offsets,
      group.count,
    )
}

// Copying a group adds its own results, and keeps those that were there.
proof fn copy_sets_result<T: Exact, n>(
  items: [T],
  before: [T],
  rows: [T],
  stride: Stride,
  offsets: [Size],
  batches: [[T; n]],
  schedule: Schedule<n>,
  group: Group,
  sequence: Int,
  item: Int,
) {
  spec sorted = schedule.sorted
  spec first = group.section * sorted.section_size

  require schedule.groups.has(group),
    are_offsets(offsets, sorted, first),
    are_in_rows(rows, stride, batches, schedule, group)
  require is_copied(items, before, rows, stride, offsets, schedule, group)
  require 0 <= sequence < sorted.lengths.size, 0 <= item < sorted.lengths[sequence]
  require schedule.moves(group, sequence, item)
    or has_result(before, first, batches, schedule, sequence, item)

  claim has_result(items, first, batches, schedule, sequence, item)

  placing.group_has_pieces(schedule, group)
  (members, own) = (schedule.members_of(group), schedule.spots_of(group))
  at = offset_of(sorted, sequence) - offset_of(sorted, first) + item - group.offset
  prove every i in 0..group.count {
    piece_item = at + offsets[0] - offsets[members[i]]
    if schedule.sequence_in(group, i) == sequence {
      piece_item == item - group.offset
    } else {
      not (0 <= piece_item < group.size)
    }
  } by {
    results_are_apart(sorted, sequence, schedule.sequence_in(group, i))
  }
}

// The items, which begin at the section's first sequence, have all of its results.
spec fn has_section<T: Exact, n>(
  items: [T],
  batches: [[T; n]],
  schedule: Schedule<n>,
  section: Size,
) -> Bool {
  opaque

  first = section * schedule.sorted.section_size
  every sequence in first..schedule.sorted.bound(section + 1) {
    every item in 0..schedule.sorted.lengths[sequence] {
      has_result(items, first, batches, schedule, sequence, item)
    }
  }
}

// The items have the results of the section's first `count` groups.
spec fn has_groups<T: Exact, n>(
  items: [T],
  batches: [[T; n]],
  schedule: Schedule<n>,
  section: Size,
  count: Int,
) -> Bool {
  opaque

  first = section * schedule.sorted.section_size
  section < schedule.section_groups.size
    and count <= schedule.section_groups[section].size
    and every sequence in first..schedule.sorted.bound(section + 1) {
      every item in 0..schedule.sorted.lengths[sequence] {
        if schedule.has_moved(section, count, sequence - first, item) {
          has_result(items, first, batches, schedule, sequence, item)
        }
      }
    }
}

proof fn one_more_group<T: Exact, n>(
  items: [T],
  before: [T],
  rows: [T],
  stride: Stride,
  offsets: [Size],
  batches: [[T; n]],
  schedule: Schedule<n>,
  section: Size,
  count: Size,
) {
  spec first = section * schedule.sorted.section_size
  spec group = schedule.groups[schedule.section_groups[section][count]]

  require section < schedule.section_groups.size, count < schedule.section_groups[section].size
  require has_groups(before, batches, schedule, section, count),
    are_offsets(offsets, schedule.sorted, first)
  require are_in_rows(rows, stride, batches, schedule, group),
    is_copied(items, before, rows, stride, offsets, schedule, group)

  claim has_groups(items, batches, schedule, section, count + 1)

  prove every sequence in first..schedule.sorted.bound(section + 1) {
    every item in 0..schedule.sorted.lengths[sequence] {
      if schedule.has_moved(section, count + 1, sequence - first, item) {
        has_result(items, first, batches, schedule, sequence, item)
      }
    }
  } by {
    copy_sets_result(items, before, rows, stride, offsets, batches, schedule, group, sequence, item)
  }
}

proof fn section_is_done<T: Exact, n>(
  items: [T],
  batches: [[T; n]],
  schedule: Schedule<n>,
  section: Size,
) {
  require section < schedule.section_groups.size,
    has_groups(items, batches, schedule, section, schedule.section_groups[section].size)
  claim has_section(items, batches, schedule, section)

  first = section * schedule.sorted.section_size
  prove every sequence in first..schedule.sorted.bound(section + 1) {
    every item in 0..schedule.sorted.lengths[sequence] {
      has_result(items, first, batches, schedule, sequence, item)
    }
  } by {
    placing.section_moves(schedule, section, sequence - first, item)
  }
}

// This is the result that belongs at this index of all the items.
spec fn is_result<T: Exact, n>(
  value: T,
  at: Int,
  batches: [[T; n]],
  schedule: Schedule<n>,
) -> Bool {
  opaque

  every sequence, length in schedule.sorted.lengths {
    item = at - offset_of(schedule.sorted, sequence)
    if 0 <= item < length { is_at(value, batches, schedule.span_of(sequence), item) }
  }
}

proof fn section_has_result<T: Exact, n>(
  items: [T],
  batches: [[T; n]],
  schedule: Schedule<n>,
  section: Size,
  k: Int,
) {
  spec sorted = schedule.sorted
  spec first = section * sorted.section_size
  spec end = sorted.bound(section + 1)
  spec at = offset_of(sorted, first) + k

  require first <= end,
    has_section(items, batches, schedule, section),
    0 <= k < items.size,
    at < offset_of(sorted, end)

  claim is_result(items[k], at, batches, schedule)

  prove every sequence, length in sorted.lengths {
    if 0 <= at - offset_of(sorted, sequence) < length {
      is_at(items[k], batches, schedule.span_of(sequence), at - offset_of(sorted, sequence))
    }
  } by {
    if sequence < first { offsets_add_up(sorted, sequence + 1, first) }
    prove has_result(items, first, batches, schedule, sequence, at - offset_of(sorted, sequence))
  }
}

proof fn sections_join<T: Exact, n>(items: [T], batches: [[T; n]], schedule: Schedule<n>) {
  spec sorted = schedule.sorted

  require items.size == offset_of(sorted, sorted.lengths.size),
    every at, value in items { is_result(value, at, batches, schedule) }

  claim are_separated(items, batches, schedule)

  prove every sequence, length in sorted.lengths {
    every item in 0..length {
      at = offset_of(sorted, sequence) + item
      0 <= at < items.size and is_at(items[at], batches, schedule.span_of(sequence), item)
    }
  } by {
    offsets_add_up(sorted, sequence + 1, sorted.lengths.size)
  }
}
