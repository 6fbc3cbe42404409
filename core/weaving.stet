// Moves items from sequences to batches. Each core takes a range of steps.

part proofs/weaving

import parallel
import ./copying { copy_by, prefetch_range }
import ./loading { Lanes, max_lanes }
import ./placing { Access, Group, Schedule }
import ./rules { is_at, lengths_of }
import ./sorting { Member }
import ./spots { Spot, block_steps, cell_of, lane_of, step_of }
import ./tiles { Stride, tile_steps }
import ./window { Window }

// The numbers here were tuned by timing, mostly on bytes, and affect only speed.

// A core takes this many steps at a time. A piece that crosses a part's edge is copied twice, so a
// part is many times as long as a piece.
const usual_part_steps = 1 << 14

// The most items that one copy moves. That many bytes fill a vector.
const max_copy = 32

// Sequences that are taken by section are so short that about this many share a cache line.
const short_sequences_per_line = 4

// The sequences that cross a cut between stretches are copied twice. So a stretch is only worth one
// if it's this many times as long as they are.
const min_lengths_per_stretch = 8

// The number of items from one prefetch to the next. Callers choose enough lanes to fill a vector,
// so it's about half a cache line, and with fewer lanes it's a line of Ints. Asking twice for each
// line is faster, probably because a busy processor drops some prefetches.
fn items_per_prefetch<n>() -> Size { max(n / 2, 8) }

// A sequence's items can't be prefetched until its slice has arrived. So if that's asked for
// `ahead` turns early, they're asked for a little over halfway through the wait.
inline fn turns_ahead_for_items<ahead>() -> Size { ahead * 3 / 8 }

// Returns batches that hold each sequence at its placement, and padding after each lane's load. It
// returns none if a sequence that's placed has another length, and each helper that meets one
// returns false. They don't panic, since a claim can't allow that inside a parallel loop.
pub fn weave<T: Plain, n>(
  sequences: [[T]],
  schedule: Schedule<n>,
  padding: T,
  access: Access,
  part_steps: Size = usual_part_steps,
) -> List<[T; n]>? {
  require 1 <= n <= max_lanes, part_steps > 0, sequences.size == schedule.sorted.members.size
  claim never panics
  claim result is not none or lengths_of(sequences) != schedule.sorted.lengths
  claim if result is some(woven) {
    woven.size == schedule.lanes.steps and has_sequences(woven, sequences, schedule)
  }

  claim if result is some(woven) {
    every step, batch in woven {
      every lane in 0..n {
        step < schedule.lanes.loads[lane] or identical(batch[lane], padding)
      }
    }
  }

  var batches = List.filled(schedule.lanes.steps, [padding; n])
  is_fitting = match access {
    :cached => {
      prefetch_all(sequences, schedule)
      weave_steps<T, n, 0>(sequences, schedule, access, 0, edit batches, padding)
    }
    :by_group => share_by_steps(sequences, schedule, part_steps, edit batches, padding)
    :by_section => share_by_starts(sequences, schedule, edit batches, padding)
  }

  if not is_fitting { return none }
  proof sequences_are_woven(batches, sequences, schedule, padding)
  batches
}

// Writes all of the batches, and gives a core `part_steps` of them at a time.
fn share_by_steps<T: Plain, n>(
  sequences: [[T]],
  schedule: Schedule<n>,
  part_steps: Size,
  edit batches: [[T; n]],
  padding: T,
) -> Bool {
  require 1 <= n <= max_lanes, part_steps > 0
  proved require sequences.size == schedule.sorted.members.size
    and batches.size == schedule.lanes.steps
  claim never panics
  claim result or lengths_of(sequences) != schedule.sorted.lengths
  claim if result {
    every step, batch in batches { is_woven(batch, step, sequences, schedule, padding) }
  }

  var answers = List.filled(batches.size.ceil_div(part_steps), true)
  parallel.each_index(answers.size, k => {
    invariant answers[..k].has(false) or every step in 0..min(k * part_steps, batches.size) {
      is_woven(batches[step], step, sequences, schedule, padding)
    }

    edit part = batches.chunk_up_to(k, part_steps)
    answers[k] =
      weave_steps<T, n, 0>(sequences, schedule, :by_group, k * part_steps, edit part, padding)
  })

  not answers.has(false)
}

// Writes all of the batches, in parts that each have about as many sequences.
fn share_by_starts<T: Plain, n>(
  sequences: [[T]],
  schedule: Schedule<n>,
  edit batches: [[T; n]],
  padding: T,
) -> Bool {
  require 1 <= n <= max_lanes
  proved require sequences.size == schedule.sorted.members.size
    and batches.size == schedule.lanes.steps
  claim never panics
  claim result or lengths_of(sequences) != schedule.sorted.lengths
  claim if result {
    every step, batch in batches { is_woven(batch, step, sequences, schedule, padding) }
  }

  bounds = bounds_of_equal_parts(schedule)
  answers = parallel.map_parts(edit batches, bounds, (k, edit part) => {
    weave_by_section(sequences, schedule, bounds[k], edit part, padding)
  })

  prove every k, is_fitting in answers {
    if is_fitting {
      every step in bounds[k]..bounds[k + 1] {
        is_woven(batches[step], step, sequences, schedule, padding)
      }
    }
  }

  not answers.has(false)
}

// Each sequence that was placed has the planned length, and is in its span.
spec fn has_sequences<T: Exact, n>(
  batches: [[T; n]],
  sequences: [[T]],
  schedule: Schedule<n>,
) -> Bool {
  every index, length in schedule.sorted.lengths {
    length == 0
      or (index < sequences.size
        and sequences[index].size == length
        and every i, item in sequences[index] { is_at(item, batches, schedule.span_of(index), i) })
  }
}

// Divides the steps into parts in which about the same number of sequences start.
fn bounds_of_equal_parts<n>(schedule: Schedule<n>) -> List<Int> {
  claim never panics
  claim result.first() == 0 and result.last() == schedule.lanes.steps
  claim every k, bound in result {
    0 <= bound <= schedule.lanes.steps and every j in 0..k { result[j] <= bound }
  }

  var bounds: List<Int> = [0]
  for index, group in schedule.groups {
    invariant every later in index..schedule.groups.size {
      bounds[bounds.size - 1] <= schedule.groups[later].first_step
    }

    proof placing.group_is_within(schedule, group)
    if group.first_spot * sorting.shares >= schedule.placed_count() * bounds.size {
      bounds.push(group.first_step)
    }
  }

  bounds.push(schedule.lanes.steps)
  bounds
}

// Steps that mostly hold one section's sequences.
data Stretch { section: Size, first: Size, end: Size }

// Does what `weave_steps` does, but reads each section from memory once, and not once for each
// length.
fn weave_by_section<T: Plain, n>(
  sequences: [[T]],
  schedule: Schedule<n>,
  first: Size,
  edit batches: [[T; n]],
  padding: T,
) -> Bool {
  require 1 <= n <= max_lanes
  proved require sequences.size == schedule.sorted.members.size
    and first + batches.size <= schedule.lanes.steps
  claim never panics
  claim result or lengths_of(sequences) != schedule.sorted.lengths
  claim if result {
    every i, batch in batches { is_woven(batch, first + i, sequences, schedule, padding) }
  }

  var stretches = stretches_in(schedule, first, first + batches.size), loaded: Size? = none
  stretches.sort_by_int(stretch => stretch.section)
  prove every step in first..first + batches.size { has_step(stretches, stretches.size, step) }
  for index, stretch in stretches {
    invariant every i, batch in batches {
      if has_step(stretches, index, first + i) {
        is_woven(batch, first + i, sequences, schedule, padding)
      }
    }

    if loaded != stretch.section {
      section = schedule.sorted.from_section(sequences, stretch.section)
        .first_items(schedule.sorted.section_size)
      for i in 0..section.size by short_sequences_per_line { section[i].prefetch(0) }
      loaded = stretch.section
    }

    edit part = batches[stretch.first - first..stretch.end - first]
    if not weave_steps<T, n, 0>(
      sequences,
      schedule,
      :by_section,
      stretch.first,
      edit part,
      padding,
    ) {
      return false
    }

    prove every i in stretch.first - first..stretch.end - first {
      is_woven(batches[i], first + i, sequences, schedule, padding)
    }
  }

  true
}

fn stretches_in<n>(schedule: Schedule<n>, first: Size, end: Size) -> List<Stretch> {
  proved require first <= end
  claim never panics
  claim every step in first..end { has_step(result, result.size, step) }
  claim every stretch in result { is_within(stretch, first, end, schedule.sorted) }

  var stretches = List<Stretch>(), start = first, section: Size = 0
  for group in schedule.groups_in(first, end) {
    proof placing.group_is_within(schedule, group)

    if group.section != section
        and group.first_step - start >= min_lengths_per_stretch * group.length {
      stretches.push(Stretch { section, first: start, end: group.first_step })
      start = group.first_step
    }

    section = group.section
  }

  stretches.push(Stretch { section, first: start, end })
  stretches
}

// Writes the batches from step `first` on. Unless `ahead` is 0, each sequence is prefetched that
// many turns before its copy. It's a type parameter, since even a test for it would slow `weave`
// down.
internal fn weave_steps<T: Plain, n, ahead>(
  sequences: [[T]],
  schedule: Schedule<n>,
  access: Access,
  first: Size,
  edit batches: [[T; n]],
  padding: T,
) -> Bool {
  require 1 <= n <= max_lanes
  proved require sequences.size == schedule.sorted.members.size
    and first + batches.size <= schedule.lanes.steps
  claim never panics
  claim result or lengths_of(sequences) != schedule.sorted.lengths
  claim if result {
    every i, batch in batches { is_woven(batch, first + i, sequences, schedule, padding) }
  }

  // Groups that began before these steps may reach into them.
  earliest = max(first - schedule.reach, 0)
  end = first + batches.size
  groups = schedule.groups_in(earliest, end)

  origin = earliest - earliest % block_steps
  var window = Window.new(n, schedule.reach, origin, end - origin, padding), done = first
  stride = window.stride
  for index, group in groups {
    invariant first <= done <= end and window.stride == stride and window.origin == origin
    invariant window.cells.size == n * stride + end - origin
    invariant every k in 0..index { groups[k].end_step() <= done + stride }
    invariant every i in 0..done - first { has_items(batches[i], first + i, sequences, schedule) }
    invariant every k in 0..index {
      are_in_window(window.cells, stride, origin, sequences, schedule, groups[k], done)
    }

    prove schedule.groups.has(group) and group.steps <= schedule.reach
    proof placing.group_is_within(schedule, group)
    if access is :by_group { prefetch_after(index, groups, sequences, schedule) }
    if group.end_step() <= first { continue }
    if group.end_step() > done + stride {
      ready = group.first_step - (group.first_step - done) % tile_steps
      tiles.to_batches(window.rows(done), stride, edit batches[done - first..ready - first])
      prove every i in done - first..ready - first {
        has_items(batches[i], first + i, sequences, schedule)
      } by {
        batch_is_complete(
          batches[i],
          first + i,
          window.cells,
          stride,
          origin,
          sequences,
          schedule,
          done,
        )
      }

      done = ready
    }

    section = schedule.sorted.from_section(sequences, group.section)
    (members, spots) = (schedule.members_of(group), schedule.spots_of(group))
    upcoming = if ahead > 0 { schedule.sorted.members[group.first_member..] } else { members }
    spec before = window.cells
    edit rows = window.rows(group.origin())
    if not copy_group<T, ahead>(section, group, members, spots, upcoming, edit rows, stride) {
      return false
    }

    prove is_copied(window.cells, before, stride, origin, sequences, schedule, group)
    prove every k in 0..index + 1 {
      are_in_window(window.cells, stride, origin, sequences, schedule, groups[k], done)
    } by {
      copy_keeps_group(
        window.cells,
        before,
        stride,
        origin,
        sequences,
        schedule,
        group,
        groups[k],
        done,
      )
    }
  }

  tiles.to_batches(window.rows(done), stride, edit batches[done - first..])
  prove every i in done - first..batches.size {
    has_items(batches[i], first + i, sequences, schedule)
  } by {
    batch_is_complete(
      batches[i],
      first + i,
      window.cells,
      stride,
      origin,
      sequences,
      schedule,
      done,
    )
  }

  pad(schedule.lanes, first, edit batches, padding)
  true
}

// Loads a small input into the cache, mostly in its original order, which is usually its order in
// memory.
internal fn prefetch_all<T: Plain, n>(sequences: [[T]], schedule: Schedule<n>) {
  proved require sequences.size == schedule.sorted.members.size
  claim never panics

  (gap, length) = (items_per_prefetch<n>(), schedule.usual_length())

  // Sequences far longer than the usual are few, so each of their pieces is asked for exactly.
  far_longer = 2 * max(length, gap)
  for group in schedule.groups {
    if group.length > far_longer { prefetch_items(sequences, schedule, group) }
  }

  // Planning has already asked for each sequence's first items.
  if length < gap { return }

  // The rest all get the same count, since a wasted prefetch costs less than a mispredicted branch.
  // But empty ones get none, as there can be any number of those without lowering the usual length.
  covered = length * 3 / 2  // This takes in most of those that are above the mean.
  count = covered / gap + 1
  for sequence in sequences {
    if sequence.is_empty() { continue }
    for i in 0..count { sequence.prefetch(i * gap) }
  }
}

// Sorting scatters the sequences, so each would cost two cache misses: one to learn where its items
// are, and one for the items. The first is prefetched far ahead, and the second nearer.
fn prefetch_after<T: Plain, n>(
  index: Size,
  groups: [Group],
  sequences: [[T]],
  schedule: Schedule<n>,
) {
  proved require sequences.size == schedule.sorted.members.size
  proved require every group in groups { schedule.groups.has(group) }
  claim never panics

  if groups.get(index + 2) is some(far) {
    proof placing.group_is_within(schedule, far)
    section = schedule.sorted.from_section(sequences, far.section)
    for member in schedule.members_of(far) { section.prefetch(member) }
  }

  if groups.get(index + 1) is some(near) { prefetch_items(sequences, schedule, near) }
}

fn prefetch_items<T: Plain, n>(sequences: [[T]], schedule: Schedule<n>, group: Group) {
  proved require sequences.size == schedule.sorted.members.size and schedule.groups.has(group)
  claim never panics

  proof placing.group_is_within(schedule, group)
  section = schedule.sorted.from_section(sequences, group.section)
  for member in schedule.members_of(group) {
    prefetch_range(section[member], group.offset, group.size, items_per_prefetch<n>())
  }
}

// `upcoming` is only for prefetching. It begins with the members, and may go on past them.
inline fn copy_group<T: Plain, ahead>(
  section: [[T]],
  group: Group,
  members: [Member],
  spots: [Spot],
  upcoming: [Member],
  edit rows: [T],
  stride: Stride,
) -> Bool {
  proved require members.size == spots.size
  proved require are_in_bounds(section.size, group, members, spots, rows.size, stride)
  claim never panics
  claim result or any member in members { section.get(member)?.size != group.length }
  claim if result {
    has_pieces(rows, old rows, section, group, members, spots, stride, spots.size)
  }

  // Below `max_copy`, two copies of one width cover a piece.
  match group.size {
    0..=1 => copy_group_by<T, 1, ahead>(section, group, members, spots, upcoming, edit rows, stride)
    2..=3 => copy_group_by<T, 2, ahead>(section, group, members, spots, upcoming, edit rows, stride)
    4..=7 => copy_group_by<T, 4, ahead>(section, group, members, spots, upcoming, edit rows, stride)
    8..=16 =>
      copy_group_by<T, 8, ahead>(section, group, members, spots, upcoming, edit rows, stride)
    17..=32 =>
      copy_group_by<T, 16, ahead>(section, group, members, spots, upcoming, edit rows, stride)
    else =>
      copy_group_by<T, max_copy, ahead>(section, group, members, spots, upcoming, edit rows, stride)
  }
}

simd fn copy_group_by<T: Plain, width, ahead>(
  section: [[T]],
  group: Group,
  members: [Member],
  spots: [Spot],
  upcoming: [Member],
  edit rows: [T],
  stride: Stride,
) -> Bool {
  require 0 < width <= group.size, width == max_copy or group.size <= 2 * width
  require members.size == spots.size
  proved require are_in_bounds(section.size, group, members, spots, rows.size, stride)
  claim never panics
  claim result or any member in members { section.get(member)?.size != group.length }
  claim if result {
    has_pieces(rows, old rows, section, group, members, spots, stride, spots.size)
  }

  (length, offset, size) = (group.length, group.offset, Size(group.size))
  for i, spot in spots {
    if ahead > 0 and i + ahead < upcoming.size {
      section.prefetch(upcoming[i + ahead])
      if section.get(upcoming[i + turns_ahead_for_items<ahead>()]) is some(near) {
        near.prefetch(0)
        near.prefetch(size - 1)
      }
    }

    sequence = section[members[i]]
    if sequence.size != length { return false }
    at = lane_of(spot) * stride + step_of(spot)
    copy_by<T, width, max_copy>(sequence[offset..offset + size], edit rows[at..at + size], size)
  }

  true
}

// Replaces whatever the window held after the end of each lane.
simd fn pad<T: Plain, n>(lanes: Lanes<n>, first: Size, edit batches: [[T; n]], padding: T) {
  require 1 <= n <= max_lanes
  proved require first + batches.size <= lanes.steps
  claim never panics
  claim every i, batch in batches {
    is_padded(batch, (old batches)[i], first + i, lanes.loads, padding)
  }

  // Unless a lane runs out in these steps, one lookup does for them all.
  first_valid = lanes.valid(first)
  is_steady = first_valid == lanes.valid(first + batches.size)
  spec before = batches
  for step in max(lanes.last_start, first)..first + batches.size {
    invariant every i, done in batches {
      if first + i < step {
        is_padded(done, before[i], first + i, lanes.loads, padding)
      } else {
        identical(done, before[i])
      }
    }

    valid = if is_steady { first_valid } else { lanes.valid(step) }
    var batch = batches[step - first]
    for k in 0..n {
      batch[k] = if (valid & (u64(1) << k)) != 0 { batch[k] } else { padding }
    }

    batches[step - first] = batch
  }
}
