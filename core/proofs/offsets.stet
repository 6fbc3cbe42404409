// Where each sequence's results go among all of the items.

part of separating

proof fn offsets_add_up(sorted: Sorted, from: Int, to: Int) {
  require 0 <= from <= to <= sorted.lengths.size
  decreases to - from
  claim offset_of(sorted, to) == offset_of(sorted, from) + sorted.lengths[from..to].sum()
  claim offset_of(sorted, from) <= offset_of(sorted, to)

  if from < to { offsets_add_up(sorted, from, to - 1) }
}

// Each of the group's pieces is within its section's items.
proof fn group_is_within_items<n>(
  schedule: Schedule<n>,
  group: Group,
  offsets: [Size],
  item_count: Int,
) {
  require schedule.groups.has(group),
    fit_section(offsets, item_count, schedule.sorted, group.section)
  claim group.first_member + group.count <= schedule.sorted.members.size
    and group.length <= item_count
    and every member in schedule.members_of(group) {
      member < offsets.size and 0 <= offsets[member] - offsets[0] <= item_count - group.length
    }

  sorted = schedule.sorted
  first = group.section * sorted.section_size
  placing.group_is_within(schedule, group)
  prove every member in schedule.members_of(group) {
    0 <= offsets[member] - offsets[0] <= item_count - group.length
  } by {
    offsets_add_up(sorted, first, first + member)
    offsets_add_up(sorted, first + member + 1, sorted.bound(group.section + 1))
  }

  prove offsets[schedule.members_of(group)[0]] >= offsets[0]
}

// These are the section's offsets, and its number of items.
spec fn fit_section(offsets: [Size], item_count: Int, sorted: Sorted, section: Size) -> Bool {
  (first, end) = (section * sorted.section_size, sorted.bound(section + 1))
  section < sorted.sections.size
    and are_offsets(offsets, sorted, first)
    and end - first < offsets.size
    and item_count == offset_of(sorted, end) - offset_of(sorted, first)
}

spec fn are_bounds(bounds: [Int], sorted: Sorted) -> Bool {
  bounds.size == sorted.sections.size + 1 and every k, bound in bounds {
    bound == offset_of(sorted, sorted.bound(k))
      and 0 <= bound <= loading.max_items
      and every j in 0..k { bounds[j] <= bound }
  }
}
