// Why each item passes through the window to its own entry.

part of weaving

// This is the item that belongs at this entry, and its sequence has the planned length.
spec fn is_item<T: Exact, n>(
  item: T,
  sequences: [[T]],
  schedule: Schedule<n>,
  step: Int,
  lane: Int,
) -> Bool {
  opaque

  any index, sequence in sequences {
    span = schedule.span_of(index)
    span.lane == lane
      and span.length == sequence.size
      and 0 <= step - span.start < span.length
      and identical(item, sequence[step - span.start])
  }
}

spec fn has_items<T: Exact, n>(
  batch: [T; n],
  step: Int,
  sequences: [[T]],
  schedule: Schedule<n>,
) -> Bool {
  opaque

  every lane in 0..n {
    step >= schedule.lanes.loads[lane] or is_item(batch[lane], sequences, schedule, step, lane)
  }
}

// This is the right batch for this step.
pub spec fn is_woven<T: Exact, n>(
  batch: [T; n],
  step: Int,
  sequences: [[T]],
  schedule: Schedule<n>,
  padding: T,
) -> Bool {
  opaque

  every lane in 0..n {
    if step < schedule.lanes.loads[lane] {
      is_item(batch[lane], sequences, schedule, step, lane)
    } else {
      identical(batch[lane], padding)
    }
  }
}

spec fn is_padded<T: Exact, n>(
  batch: [T; n],
  before: [T; n],
  step: Int,
  loads: [Size; n],
  padding: T,
) -> Bool {
  opaque

  every lane in 0..n {
    identical(batch[lane], if step < loads[lane] { before[lane] } else { padding })
  }
}

spec fn is_within(stretch: Stretch, first: Int, end: Int, sorted: sorting.Sorted) -> Bool {
  first <= stretch.first <= stretch.end <= end
    and stretch.section * sorted.section_size <= sorted.members.size
}

spec fn are_in_bounds(
  sequence_count: Int,
  group: Group,
  members: [Member],
  spots: [Spot],
  cell_count: Int,
  stride: Stride,
) -> Bool {
  (every member in members { member < sequence_count })
    and every spot in spots { cell_of(spot, stride) + group.size <= cell_count }
}

// One of the first `count` stretches has this step.
spec fn has_step(stretches: [Stretch], count: Int, step: Int) -> Bool {
  opaque

  require count <= stretches.size

  any k in 0..count { stretches[k].first <= step < stretches[k].end }
}

// One of the group's pieces has this entry.
spec fn covers<n>(schedule: Schedule<n>, group: Group, step: Int, lane: Int) -> Bool {
  opaque

  any i in 0..group.count {
    span = schedule.span_of(schedule.sequence_in(group, i))
    span.lane == lane and group.offset <= step - span.start < group.offset + group.size
  }
}

proof fn covered_is_within<n>(schedule: Schedule<n>, group: Group, step: Int, lane: Int) {
  require schedule.groups.has(group)
  claim if covers(schedule, group, step, lane) { group.first_step <= step < group.end_step() }

  placing.group_has_pieces(schedule, group)
}

proof fn item_is_covered<n>(schedule: Schedule<n>, step: Int, lane: Int) {
  require 0 <= lane < n, 0 <= step < schedule.lanes.loads[lane]
  claim any group in schedule.groups {
    covers(schedule, group, step, lane) and group.first_step <= step < group.end_step()
  }

  spans = schedule.lanes.spans
  rules.items_fill_load(spans, n, step, lane)
  if spans.find_where(span => span.lane == lane and 0 <= step - span.start < span.length)
      is some(turn) {
    (sequence, item) = (schedule.order[turn], step - spans[turn].start)
    placing.span_of_turn(schedule, turn)
    placing.some_group_moves(schedule, sequence, item)
    if schedule.groups.first_where(group => schedule.moves(group, sequence, item)) is some(mover) {
      covered_is_within(schedule, mover, step, lane)
    }
  }
}

// The rows have the group's first `count` pieces, and are otherwise as they were.
spec fn has_pieces<T: Exact>(
  rows: [T],
  before: [T],
  section: [[T]],
  group: Group,
  members: [Member],
  spots: [Spot],
  stride: Int,
  count: Int,
) -> Bool {
  opaque

  rows.size == before.size
    and count <= spots.size
    and count <= members.size
    and group.offset + group.size <= group.length
    and (every i in 0..count {
      members[i] < section.size
        and section[members[i]].size == group.length
        and cell_of(spots[i], stride) + group.size <= rows.size
    })
    and every cell in 0..rows.size {
      (any i in 0..count {
        item = cell - cell_of(spots[i], stride)
        0 <= item < group.size and identical(rows[cell], section[members[i]][group.offset + item])
      })
        or (identical(rows[cell], before[cell])
          and every i in 0..count { not (0 <= cell - cell_of(spots[i], stride) < group.size) })
    }
}

spec fn is_in_window<T: Exact, n>(
  cells: [T],
  stride: Int,
  origin: Int,
  sequences: [[T]],
  schedule: Schedule<n>,
  step: Int,
  lane: Int,
) -> Bool {
  opaque

  cell = lane * stride + step - origin
  0 <= cell < cells.size and is_item(cells[cell], sequences, schedule, step, lane)
}

// The window has the items of these groups, from the step `done` on.
spec fn are_in_window<T: Exact, n>(
  cells: [T],
  stride: Int,
  origin: Int,
  sequences: [[T]],
  schedule: Schedule<n>,
  group: Group,
  done: Int,
) -> Bool {
  opaque

  every step in done..group.end_step() {
    every lane in 0..n {
      if covers(schedule, group, step, lane) {
        is_in_window(cells, stride, origin, sequences, schedule, step, lane)
      }
    }
  }
}

// The cells are what `copy_group` makes of those before.
spec fn is_copied<T: Exact, n>(
  cells: [T],
  before: [T],
  stride: Int,
  origin: Int,
  sequences: [[T]],
  schedule: Schedule<n>,
  group: Group,
) -> Bool {
  (from, first) = (group.origin() - origin, group.section * schedule.sorted.section_size)
  0 <= from <= cells.size
    and cells.size == before.size
    and first <= sequences.size
    and (every cell in 0..from { identical(cells[cell], before[cell]) })
    and has_pieces(
      cells[from..],
      before[from..],
      sequences[first..],
      group,
      schedule.members_of(group),
      schedule.spots_of(group),
      stride,
      group.count,
    )
}

// Entries that are less than a stride apart never share a cell, so a copy can't spoil one nearby.
proof fn copy_sets_entry<T: Exact, n>(
  cells: [T],
  before: [T],
  stride: Stride,
  origin: Int,
  sequences: [[T]],
  schedule: Schedule<n>,
  group: Group,
  step: Int,
  lane: Int,
) {
  require schedule.groups.has(group),
    is_copied(cells, before, stride, origin, sequences, schedule, group)
  require lane >= 0, group.end_step() - stride <= step < group.first_step + stride
  require covers(schedule, group, step, lane)
    or is_in_window(before, stride, origin, sequences, schedule, step, lane)
  claim is_in_window(cells, stride, origin, sequences, schedule, step, lane)

  placing.group_has_pieces(schedule, group)
}

// Copying a group adds its own items, and keeps those of an earlier one that are still needed.
proof fn copy_keeps_group<T: Exact, n>(
  cells: [T],
  before: [T],
  stride: Stride,
  origin: Int,
  sequences: [[T]],
  schedule: Schedule<n>,
  group: Group,
  other: Group,
  done: Int,
) {
  require schedule.groups.has(group),
    is_copied(cells, before, stride, origin, sequences, schedule, group)
  require group.end_step() <= done + stride, other.end_step() <= group.first_step + stride
  require other == group or are_in_window(before, stride, origin, sequences, schedule, other, done)
  claim are_in_window(cells, stride, origin, sequences, schedule, other, done)

  prove every step in done..other.end_step() {
    every lane in 0..n {
      if covers(schedule, other, step, lane) {
        is_in_window(cells, stride, origin, sequences, schedule, step, lane)
      }
    }
  } by {
    copy_sets_entry(cells, before, stride, origin, sequences, schedule, group, step, lane)
  }
}

// A batch is complete once every group that reaches its step has been copied.
proof fn batch_is_complete<T: Exact, n>(
  batch: [T; n],
  step: Int,
  cells: [T],
  stride: Int,
  origin: Int,
  sequences: [[T]],
  schedule: Schedule<n>,
  done: Int,
) {
  require 0 <= done <= step
  require every group in schedule.groups {
    if group.first_step <= step < group.end_step() {
      are_in_window(cells, stride, origin, sequences, schedule, group, done)
    }
  }

  require every lane in 0..n {
    cells.get(lane * stride + step - origin) is some(item) and identical(item, batch[lane])
  }

  claim has_items(batch, step, sequences, schedule)

  prove every lane in 0..n {
    if step < schedule.lanes.loads[lane] { is_item(batch[lane], sequences, schedule, step, lane) }
  } by {
    item_is_covered(schedule, step, lane)
  }
}

proof fn item_is_woven<T: Exact, n>(
  batches: [[T; n]],
  sequences: [[T]],
  schedule: Schedule<n>,
  padding: T,
  index: Int,
  item: Int,
) {
  spec span = schedule.span_of(index)

  require batches.size == schedule.lanes.steps,
    every step, batch in batches { is_woven(batch, step, sequences, schedule, padding) }
  require 0 <= index < schedule.sorted.lengths.size, 0 <= item < schedule.sorted.lengths[index]

  claim index < sequences.size
    and sequences[index].size == schedule.sorted.lengths[index]
    and is_at(sequences[index][item], batches, span, item)

  placing.span_is_within_lane(schedule, index)
  step = span.start + item
  unfold is_woven(batches[step], step, sequences, schedule, padding)
  prove every other in 0..sequences.size {
    near = schedule.span_of(other)
    other == index or near.lane != span.lane or not (0 <= step - near.start < near.length)
  } by {
    placing.spans_are_apart(schedule, index, other)
  }
}

proof fn sequences_are_woven<T: Exact, n>(
  batches: [[T; n]],
  sequences: [[T]],
  schedule: Schedule<n>,
  padding: T,
) {
  require batches.size == schedule.lanes.steps,
    every step, batch in batches { is_woven(batch, step, sequences, schedule, padding) }
  claim has_sequences(batches, sequences, schedule)

  prove every index, length in schedule.sorted.lengths {
    length == 0 or (index < sequences.size and sequences[index].size == length)
  } by {
    item_is_woven(batches, sequences, schedule, padding, index, 0)
  }

  prove every index, length in schedule.sorted.lengths {
    every i in 0..length {
      is_at(sequences[index][i], batches, schedule.span_of(index), i)
    }
  } by {
    item_is_woven(batches, sequences, schedule, padding, index, i)
  }
}
