// Small sections and parts divide the work as a large input would. Weaving, walking and separating
// are tested together here, since they share a schedule and its batches.
import random
import ../tests/helpers { numbered, uneven_lengths }
import ../tests/plain { plain_steps }
import ./separating
import ./walking

fn expect_same_in_parts<n>(lists: [List<Int>], section_size: Size, part_steps: Size) {
  sequences = lists.map(list => list[..])
  schedule = placing.place<n, Int>(sequences, section_size)
  expect schedule.sorted.matches(sequences, :all_sequences)

  steps = plain_steps<n, Int>(sequences, -1)
  batches = steps.map(step => step.batch)
  for access in Access.all {
    walk = walking.walk(sequences, schedule, -1, access, part_steps) else panic("they fit")
    expect walk.list() == steps
    expect weave(sequences, schedule, -1, access, part_steps) == batches
    (items, offsets) = separating.separate(batches, schedule, access)
    expect List.filled_by(offsets.size - 1, i => items[offsets[i]..offsets[i + 1]]) == sequences
    expect separating.last_results(batches, schedule, access, if_empty: -2)
      == lists.map(list => list.last() else -2)
  }
}

test "the answers are the same however the work is divided among cores" (
  seed: u64,
  count: u8,
  section_size: u8,
  part_steps: u8,
) {
  lists = numbered(uneven_lengths(seed, count))
  expect_same_in_parts<1>(lists, 1 + section_size % 70, 1 + Int(part_steps))
  expect_same_in_parts<4>(lists, 1 + section_size % 70, 1 + Int(part_steps))
  expect_same_in_parts<17>(lists, 1 + section_size % 70, 1 + Int(part_steps))
}

test "one sequence of another length is noticed however the work is divided among cores" (
  seed: u64,
  count: u8,
  section_size: u8,
  part_steps: u8,
) {
  var rng = random.new(seed), lists = numbered(uneven_lengths(seed, count) + [1])
  schedule = placing.place<4, Int>(lists.map(list => list[..]), 1 + section_size % 70)
  var misfit = rng.below(lists.size)
  while lists[misfit].is_empty() { misfit += 1 }  // `Plan.weave` checks the empty ones itself.
  if rng.below(2) == 0 { lists[misfit].push(0) } else { _ = lists[misfit].pop() }

  sequences = lists.map(list => list[..])
  expect not schedule.sorted.matches(sequences, :all_sequences)
  for access in Access.all {
    expect weave(sequences, schedule, -1, access, 1 + Int(part_steps)) is none
  }
}
