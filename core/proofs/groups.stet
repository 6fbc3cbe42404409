// What's true of the groups while they're being listed.

part of placing

spec fn Group.has_more(self) -> Bool { @offset + @size < @length }

spec fn items_left(groups: [Group]) -> Int { groups.sum(group => group.length - group.offset) }

// One of the groups is this one's next piece.
spec fn is_continued(group: Group, groups: [Group]) -> Bool {
  any next in groups {
    next.first_spot == group.first_spot
      and next.count == group.count
      and next.offset == group.offset + group.size
  }
}

// The groups before `continued` have their next pieces, and the others' can still go at the end.
spec fn are_queued(groups: [Group], continued: Int, max_piece: Int) -> Bool {
  opaque

  continued <= groups.size
    and max_piece % block_steps == 0
    and are_by_step(groups)
    and every index, group in groups {
      if group.has_more() {
        group.size == max_piece
          and if index < continued {
            is_continued(group, groups)
          } else {
            every other in groups { other.first_step <= group.first_step + max_piece }
          }
      }
    }
}

// No piece that's still to be added begins before this step.
spec fn are_caught_up(groups: [Group], continued: Size, step: Int) -> Bool {
  every index in continued..groups.size {
    not groups[index].has_more() or step <= groups[index].first_step + groups[index].size
  }
}

// What the groups describe. The order may go on past the spans.
spec data Turns { spans: List<Span>, order: List<Int>, sorted: Sorted }

spec fn are_groups(groups: [Group], turns: Turns) -> Bool {
  opaque

  (every group in groups {
    group.has_spans(turns.spans) and group.has_members(turns.order, turns.sorted)
  }) and every turn in 0..turns.spans.size { has_first_piece(groups, turn) }
}

// Each section lists its own groups from before `end`, in order.
spec fn are_indexed(section_groups: [List<Size>], groups: [Group], end: Size) -> Bool {
  require end <= groups.size

  (every index in 0..end {
    groups[index].section < section_groups.size and section_groups[groups[index].section].has(index)
  })
    and every section, indexes in section_groups {
      every k, index in indexes {
        index < end
          and groups[index].section == section
          and every earlier in 0..k { indexes[earlier] < index }
      }
    }
}

proof fn one_more_first_piece(groups: [Group], group: Group, earlier: Turns, spans: [Span]) {
  require are_groups(groups, earlier),
    group.has_spans(spans),
    group.has_members(earlier.order, earlier.sorted)
  require group.offset == 0,
    group.first_spot == earlier.spans.size,
    spans.size == group.first_spot + group.count
  require every turn, span in earlier.spans { spans[turn] == span }
  claim are_groups(groups + [group], Turns { ..earlier, spans })
}

proof fn one_more_later_piece(groups: [Group], group: Group, next: Group, turns: Turns) {
  require are_groups(groups, turns), groups.has(group), group.size % block_steps == 0
  require next.section == group.section, next.first_member == group.first_member
  require next.first_spot == group.first_spot,
    next.count == group.count,
    next.length == group.length
  require next.offset == group.offset + group.size, next.first_step == group.first_step + group.size
  require 0 < next.size <= group.length - next.offset,
    next.steps == group.steps - group.size + next.size
  claim are_groups(groups + [next], turns)
}

proof fn one_more_queued(groups: [Group], group: Group, continued: Size, max_piece: Int) {
  require are_queued(groups, continued, max_piece),
    are_caught_up(groups, continued, group.first_step)
  require every other in groups { other.first_step <= group.first_step }
  require not group.has_more() or group.size == max_piece
  claim are_queued(groups + [group], continued, max_piece)
}

// A group's pieces, and those that follow them, all end by the last step.
proof fn groups_are_within<n>(groups: [Group], turns: Turns, lanes: Lanes<n>) {
  require are_groups(groups, turns), turns.spans == lanes.spans
  claim every group in groups {
    group.first_step + group.length - group.offset <= lanes.steps
  }

  unfold are_groups(groups, turns)
  rules.spans_are_stacked(lanes.spans, n)
  prove every group in groups {
    group.first_step + group.length - group.offset <= lanes.steps
  } by {
    prove turns.spans[group.first_spot].length == group.length
  }
}
