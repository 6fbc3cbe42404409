// What the code that moves items needs to know of a schedule, in terms of the caller's sequences.

part of placing

// This item of this sequence is in one of the group's pieces.
pub spec fn Schedule.moves<n>(self, group: Group, sequence: Int, item: Int) -> Bool {
  group.offset <= item < group.offset + group.size
    and any i in 0..group.count { @sequence_in(group, i) == sequence }
}

pub spec fn Schedule.sequence_in<n>(self, group: Group, i: Int) -> Int {
  opaque

  @order.get(group.first_spot + i) else -1
}

pub proof fn span_of_turn<n>(schedule: Schedule<n>, turn: Int) {
  require 0 <= turn < schedule.lanes.spans.size
  claim schedule.span_of(schedule.order[turn]) == schedule.lanes.spans[turn]
}

pub proof fn span_is_within_lane<n>(schedule: Schedule<n>, sequence: Int) {
  spec span = schedule.span_of(sequence)

  require 0 <= sequence < schedule.sorted.lengths.size

  claim span.length == schedule.sorted.lengths[sequence]
    and 0 <= span.start
    and 0 <= span.lane < n
    and span.start + span.length <= schedule.lanes.loads[span.lane] <= schedule.lanes.steps

  rules.spans_are_stacked(schedule.lanes.spans, n)
}

pub proof fn group_has_pieces<n>(schedule: Schedule<n>, group: Group) {
  spec sorted = schedule.sorted

  require schedule.groups.has(group)

  claim group.first_member + group.count <= sorted.members.size
    and group.first_spot + group.count <= schedule.placed_count()
    and 0 < group.size <= group.length - group.offset
    and group.size <= group.steps <= schedule.reach
    and every i in 0..group.count {
      (sequence, spot) = (schedule.sequence_in(group, i), schedule.spots_of(group)[i])
      step = group.origin() + step_of(spot)
      schedule.members_of(group)[i] < sorted.section_size
        and sequence == group.section * sorted.section_size + schedule.members_of(group)[i]
        and sequence < sorted.lengths.size
        and sorted.lengths[sequence] == group.length
        and schedule.span_of(sequence)
          == Span { lane: lane_of(spot), start: step - group.offset, length: group.length }
        and group.first_step <= step <= group.end_step() - group.size
    }

  prove every i in 0..group.count {
    schedule.sequence_in(group, i) == schedule.order[group.first_spot + i]
      and schedule.span_of(schedule.sequence_in(group, i))
        == schedule.lanes.spans[group.first_spot + i]
  } by {
    span_of_turn(schedule, group.first_spot + i)
  }
}

pub proof fn some_group_moves<n>(schedule: Schedule<n>, sequence: Int, item: Int) {
  require 0 <= sequence < schedule.sorted.lengths.size,
    0 <= item < schedule.sorted.lengths[sequence]
  claim any group in schedule.groups { schedule.moves(group, sequence, item) }

  if schedule.order.find(sequence) is some(turn) {
    some_piece_has(schedule, turn, item)
    prove every group in schedule.groups {
      schedule.sequence_in(group, turn - group.first_spot) == sequence
    }
  }
}

proof fn some_piece_has<n>(schedule: Schedule<n>, turn: Int, item: Int) {
  require 0 <= turn < schedule.lanes.spans.size, 0 <= item < schedule.lanes.spans[turn].length
  decreases item
  claim any group in schedule.groups {
    group.has_turn(turn) and group.offset <= item < group.offset + group.size
  }

  if item > 0 { some_piece_has(schedule, turn, item - 1) }
}

// One of the section's first `count` groups has this item of this member.
pub spec fn Schedule.has_moved<n>(self, section: Size, count: Int, member: Int, item: Int) -> Bool {
  require section < @section_groups.size, count <= @section_groups[section].size

  any k in 0..count {
    @moves(@groups[@section_groups[section][k]], section * @sorted.section_size + member, item)
  }
}

pub proof fn section_moves<n>(schedule: Schedule<n>, section: Size, member: Int, item: Int) {
  spec sequence = section * schedule.sorted.section_size + member

  require section < schedule.section_groups.size, 0 <= member < schedule.sorted.section_size
  require sequence < schedule.sorted.lengths.size, 0 <= item < schedule.sorted.lengths[sequence]

  claim schedule.has_moved(section, schedule.section_groups[section].size, member, item)

  some_group_moves(schedule, sequence, item)
  if schedule.groups.find_where(group => schedule.moves(group, sequence, item)) is some(index) {
    group_has_pieces(schedule, schedule.groups[index])
  }
}

// No two sequences share an entry.
pub proof fn spans_are_apart<n>(schedule: Schedule<n>, a: Int, b: Int) {
  spec (one, other) = (schedule.span_of(a), schedule.span_of(b))

  claim a == b
    or one.lane != other.lane
    or one.start + one.length <= other.start
    or other.start + other.length <= one.start

  rules.spans_are_stacked(schedule.lanes.spans, n)
}

pub proof fn group_is_within<n>(schedule: Schedule<n>, group: Group) {
  spec sorted = schedule.sorted
  spec first = group.section * sorted.section_size

  require schedule.groups.has(group)

  claim group.first_step + group.length - group.offset <= schedule.lanes.steps
  claim group.count > 0
    and first < sorted.lengths.size
    and group.first_member + group.count <= sorted.members.size
    and group.first_spot + group.count <= schedule.placed_count()
    and (every member in schedule.members_of(group) {
      first + member < sorted.bound(group.section + 1)
        and sorted.lengths[first + member] == group.length
    })
    and every spot in schedule.spots_of(group) {
      step = group.origin() + step_of(spot)
      lane_of(spot) < n
        and step + group.size <= group.end_step()
        and step + group.length - group.offset <= schedule.lanes.steps
    }

  turns = Turns { spans: schedule.lanes.spans, order: schedule.order, sorted }
  groups_are_within(schedule.groups, turns, schedule.lanes)

  group_has_pieces(schedule, group)
  prove every i, spot in schedule.spots_of(group) {
    lane_of(spot) < n
      and group.origin() + step_of(spot) + group.length - group.offset <= schedule.lanes.steps
  } by {
    span_is_within_lane(schedule, schedule.sequence_in(group, i))
  }
}
