// Decides where each sequence goes: the longest first, each at the end of the least loaded lane.

part proofs/placing, proofs/groups, proofs/moving

import ./lists
import ./loading { Lane, LaneQueue, Lanes, max_items, max_lanes }
import ./proofs/bits
import ./rules { Span, are_whole, is_longest_first }
import ./sorting { Member, Run, SectionSize, Sorted }
import ./spots { Spot, block_steps, lane_of, spot_of, starts_before, step_of }
import ./window { Reach }

// Where a sequence is: its item i is in batch `start + i`, at position `lane`. `sequence` is its
// index in the caller's list.
pub data Placement { sequence: Size, length: Size, lane: Lane, start: Size }

// The step after the sequence's last item.
pub fn Placement.end(self) -> Int { @start + @length }

// Longer sequences are copied in pieces, so that the rows that they pass through stay in the cache.
// A piece is a whole number of blocks, so every piece of a sequence has the same spot.
fn max_piece_for(mean_length: Int) -> Size {
  if mean_length <= 5 * block_steps { 5 * block_steps } else { 16 * block_steps }
}

// The same piece of each of several sequences, which are from one run and start in one block.
pub data Group {
  section: Size,
  // Where its `count` members and its `count` spots begin.
  first_member: Size,
  first_spot: Size,
  count: u16,
  length: Size,
  // The piece is a sequence's items `offset..offset + size`.
  offset: Size,
  size: u16,
  // All of the pieces are within `steps` steps from this one.
  first_step: Size,
  steps: Reach,
} where 0 < size <= steps and offset + size <= length

// The step that its spots count from.
pub fn Group.origin(self) -> Size { @first_step - @first_step % block_steps }

pub fn Group.end_step(self) -> Int { @first_step + @steps }

pub spec fn Group.has_turn(self, turn: Int) -> Bool { @first_spot <= turn < @first_spot + @count }

// Its members are the sequences that had its turns.
pub spec fn Group.has_members(self, order: [Int], sorted: Sorted) -> Bool {
  opaque

  @count > 0
    and @first_spot + @count <= order.size
    and @first_member + @count <= sorted.members.size
    and every turn in @first_spot..@first_spot + @count {
      member = sorted.members[@first_member + turn - @first_spot]
      member < sorted.section_size and order[turn] == @section * sorted.section_size + member
    }
}

// Its piece of each of its turns' spans is within its steps, and begins in its first block.
pub spec fn Group.has_spans(self, spans: [Span]) -> Bool {
  opaque

  @first_spot + @count <= spans.size
    and @offset % block_steps == 0
    and every turn in @first_spot..@first_spot + @count {
      step = spans[turn].start + @offset
      spans[turn].length == @length
        and @first_step <= step <= @first_step + @steps - @size
        and step / block_steps == @first_step / block_steps
    }
}

// The first group that reaches this turn has its first piece.
pub spec fn has_first_piece(groups: [Group], turn: Int) -> Bool {
  opaque

  any index, group in groups {
    group.offset == 0
      and group.has_turn(turn)
      and every earlier in 0..index { groups[earlier].first_spot + groups[earlier].count <= turn }
  }
}

pub spec fn are_by_step(groups: [Group]) -> Bool {
  every j in 0..groups.size {
    every i in 0..j { groups[i].first_step <= groups[j].first_step }
  }
}

pub type Schedule<n> {
  pub readonly sorted: Sorted,
  pub readonly lanes: Lanes<n>,
  // A spot for each sequence that isn't empty, in the order that they were placed. The least load
  // never falls, so that's also the order in which they start.
  spots: List<Spot>,
  // These are in order of their first step.
  pub readonly groups: List<Group>,
  // The indexes of each section's groups.
  pub readonly section_groups: List<List<Size>>,
  // The most steps that any group covers.
  pub readonly reach: Reach,
  // The caller's index of each sequence, in the order that they were placed. A sequence's position
  // here is its *turn*, which is also that of its span and its spot.
  pub readonly order: ProofOnly<List<Int>>,
}
  claim is_longest_first(@order, @sorted.lengths)
    and are_whole(@lanes.spans, @order, @sorted.lengths)
  claim @spots.size == @lanes.spans.size
    and every turn, span in @lanes.spans { @spots[turn] == spot_of(span.start, span.lane) }
  claim are_groups(@groups, Turns { spans: @lanes.spans, order: @order, sorted: @sorted })
    and are_by_step(@groups)
  claim every group in @groups { not group.has_more() or is_continued(group, @groups) }
  claim @section_groups.size == @sorted.sections.size
    and are_indexed(@section_groups, @groups, @groups.size)
  claim every group in @groups { group.steps <= @reach }
  claim @sorted.lengths.sum() <= max_items

pub spec fn Schedule.span_of<n>(self, sequence: Int) -> Span {
  rules.span_of(@lanes.spans, @order, sequence)
}

// How best to reach the sequences' memory. The choice affects only speed.
pub type Access =
  // All of it fits in one core's cache.
  | cached
  // Sequences are so short that they share cache lines, so a whole section is prefetched at once.
  | by_section
  // Each sequence is prefetched just before its group's turn.
  | by_group

pub fn Schedule.access<n>(self) -> Access {
  if @lanes.steps * n < lists.large_items { return :cached }
  if @usual_length() <= 16 and @sorted.section_size <= sorting.cached_sequences {
    :by_section
  } else {
    :by_group
  }
}

// Returns about the mean length, leaving out what sticks out past the other lanes.
pub fn Schedule.usual_length<n>(self) -> Int { @lanes.last_start * n / max(@spots.size, 1) }

pub fn Schedule.placed_count<n>(self) -> Size { @spots.size }

// Returns the groups whose first step is in `first..end`.
pub fn Schedule.groups_in<n>(self, first: Int, end: Int) -> [Group] {
  claim are_by_step(result)
    and every group in result { @groups.has(group) and first <= group.first_step < end }
  claim every group in @groups {
    if first <= group.first_step < end { result.has(group) }
  }

  begun = @groups[..@groups.partition_point(group => group.first_step < end)]
  begun[begun.partition_point(group => group.first_step < first)..]
}

pub inline fn Schedule.members_of<n>(self, group: Group) -> [Member] {
  @sorted.members[group.first_member..group.first_member + group.count]
}

pub inline fn Schedule.spots_of<n>(self, group: Group) -> [Spot] {
  @spots[group.first_spot..group.first_spot + group.count]
}

// Places each sequence that isn't empty in one of n lanes.
pub fn place<n, T: Plain>(sequences: [[T]], section_size: SectionSize) -> Schedule<n> {
  require 1 <= n <= max_lanes
  claim never panics except [too_many_items]
  claim result.sorted.lengths == rules.lengths_of(sequences)

  sorted = sorting.longest_first(sequences, section_size)
  (groups, lanes, order) = if sorted.sections is [runs] {
    place_runs<n>(runs, proof_only(sorted))
  } else {
    place_runs<n>(sorted.merged_runs(), proof_only(sorted))
  }

  prove every group in groups { group.section < sorted.sections.size } by {
    unfold group.has_members(order, sorted)
    prove group.section * sorted.section_size <= order[group.first_spot]
  }

  var reach: Reach = 0, section_groups = List.filled(sorted.sections.size, List<Size>())
  for edit indexes in section_groups { indexes.reserve(groups.size / sorted.sections.size) }
  for index, group in groups {
    invariant are_indexed(section_groups, groups, index)
      and every k in 0..index { groups[k].steps <= reach }

    reach = max(reach, group.steps)
    section_groups[group.section].push(index)
  }

  all_spots = spots.of_starts<n>(lanes.start_masks())
  proof spots_are_spans(all_spots, lanes.start_masks(), lanes.spans, n)
  Schedule { sorted, lanes, spots: all_spots, groups, section_groups, reach, order }
}

simd fn place_runs<n>(
  runs: [Run],
  sorted: ProofOnly<Sorted>,
) -> (List<Group>, Lanes<n>, ProofOnly<List<Int>>) {
  require 1 <= n <= max_lanes
  proved require sorted.are_merged(runs) and runs.sum(run => run.count) == sorted.lengths.size
  claim never panics except [too_many_items]
  claim is_longest_first(result.2, sorted.lengths)
    and are_whole(result.1.spans, result.2, sorted.lengths)
  claim are_groups(result.0, Turns { spans: result.1.spans, order: result.2, sorted })
    and are_by_step(result.0)
  claim every group in result.0 { not group.has_more() or is_continued(group, result.0) }
  claim sorted.lengths.sum() <= max_items

  spec order = sorted.order_of(runs)
  proof sorting.runs_cover(sorted, runs, 0, sorted.lengths.size)
  items = count_items(runs)
  prove every run in runs { run.count > 0 } by { sorting.run_has_sequences(sorted, run) }
  longest = runs.first()?.length else 0
  max_piece = max_piece_for(items / max(runs.sum(run => Int(run.count)), 1))
  has_pieces = longest > max_piece
  var queue = LaneQueue<n>.new(items, longest)
  var groups = List<Group>(), continued: Size = 0, placed: Size = 0
  groups.reserve(runs.size + items / (n * block_steps) + 32)
  for index, run in runs {
    // The groups describe all of the spans so far, though some later pieces are still to come.
    invariant are_groups(groups, Turns { spans: queue.spans, order, sorted })
      and are_queued(groups, continued, max_piece)
    invariant every group in groups {
      group.first_step <= queue.step and (has_pieces or not group.has_more())
    }

    invariant placed == queue.spans.size and placed == runs[..index].sum(earlier => earlier.count)
    invariant queue.has_room(items)
      and rules.items_of(queue.spans)
        == runs[..index].sum(earlier => earlier.length * earlier.count)
    invariant placed <= order.size
      and every turn, span in queue.spans { span.length == sorted.lengths[order[turn]] }

    proof sorting.order_has_run(sorted, runs, index)
    proof sorting.run_has_sequences(sorted, run)
    spec first_turn = placed
    prove every turn in first_turn..first_turn + run.count {
      sorted.lengths[order[turn]] == run.length
    }

    if run.length == 0 { break }
    size = min(run.length, max_piece)
    spec items_after = runs[..index + 1].sum(earlier => earlier.length * earlier.count)
    prove items_after <= items and run.length <= longest
    var left = run.count
    while left > 0 {
      invariant are_groups(groups, Turns { spans: queue.spans, order, sorted })
        and are_queued(groups, continued, max_piece)
      invariant every group in groups {
        group.first_step <= queue.step and (has_pieces or not group.has_more())
      }

      invariant placed == queue.spans.size
        and left <= run.count
        and placed + left == first_turn + run.count
      invariant queue.has_room(items)
        and rules.items_of(queue.spans) + left * run.length == items_after
      decreases (left, Int.max_value() - queue.step)

      first_step = queue.step
      limit = first_step - first_step % block_steps + block_steps
      spec earlier = Turns { spans: queue.spans, order, sorted }
      count = queue.add_to_least_loaded(run.length, left, limit)
      prove count > 0 or queue.spans == earlier.spans
      if count == 0 { continue }

      if has_pieces {
        add_later_pieces(
          edit groups,
          edit continued,
          first_step,
          proof_only(earlier),
          proof_only(max_piece),
        )
      }

      group = Group {
        section: run.section,
        first_member: run.first + run.count - left,
        first_spot: placed,
        count: u16(count),
        length: run.length,
        offset: 0,
        size: u16(size),
        first_step,
        steps: u16(min(queue.step, limit - 1) - first_step + size),
      }

      proof {
        one_more_first_piece(groups, group, earlier, queue.spans)
        one_more_queued(groups, group, continued, max_piece)
      }

      groups.push(group)
      (placed, left) = (placed + count, left - count)
    }
  }

  lanes = queue.finish()
  spec turns = Turns { spans: lanes.spans, order, sorted }
  if has_pieces {
    proof groups_are_within(groups, turns, lanes)
    add_later_pieces(
      edit groups,
      edit continued,
      lanes.steps,
      proof_only(turns),
      proof_only(max_piece),
    )
  }

  proof groups_are_within(groups, turns, lanes)
  (groups, lanes, proof_only(order))
}

fn count_items(runs: [Run]) -> Size {
  claim never panics except [too_many_items]
  claim result == runs.sum(run => run.length * run.count) and result <= max_items

  var items: Size = 0
  for run in runs {
    more = i128(run.length) * run.count + items
    if more > max_items { too_many_items(proof_only(runs)) }
    items = Size(more)
  }

  items
}

fn too_many_items(runs: ProofOnly<List<Run>>) -> never {
  proved require runs.sum(run => run.length * run.count) > max_items

  panic("the sequences have more items than a list can hold")
}

// Adds the next piece of each group from `continued` on, so long as it begins before this step.
// As an `inline fn`, this would add minutes to a caller's build.
fn add_later_pieces(
  edit groups: List<Group>,
  edit continued: Size,
  step: Size,
  turns: ProofOnly<Turns>,
  max_piece: ProofOnly<Size>,
) {
  proved require are_groups(groups, turns) and are_queued(groups, continued, max_piece)
  proved require every group in groups { group.first_step <= step }
  claim never panics
  claim are_groups(groups, turns) and are_queued(groups, continued, max_piece)
  claim are_caught_up(groups, continued, step)
    and every group in groups { group.first_step <= step }

  spec most_groups = continued + items_left(groups[continued..])
  while groups.get(continued) is some(group) {
    invariant are_groups(groups, turns) and are_queued(groups, continued, max_piece)

    // The list can't grow forever, since each piece leaves fewer items for the next.
    invariant continued <= groups.size
      and continued + items_left(groups[continued..]) <= most_groups
    decreases Int.max_value() - continued

    offset = group.offset + group.size
    if offset < group.length {
      first_step = group.first_step + group.size
      prove group.size == max_piece
        and group.size % block_steps == 0
        and are_caught_up(groups, continued, first_step)
        and every other in groups { other.first_step <= first_step }

      if first_step >= step { return }
      size = u16(min(group.length - offset, group.size))
      next = Group { ..group, offset, size, first_step, steps: group.steps - group.size + size }
      proof one_more_later_piece(groups, group, next, turns)
      groups.push(next)
    }

    continued += 1
  }
}

pub fn Schedule.placements<n>(self) -> Placements {
  claim result.remaining()
    == range_list(0, @lanes.spans.size).map(turn => (@order[turn], @lanes.spans[turn]))

  spec turns = Turns { spans: @lanes.spans, order: @order, sorted: @sorted }
  proof unfold are_groups(@groups, turns)
  Placements {
    section_size: @sorted.section_size,
    members: @sorted.members,
    spots: @spots,
    groups: @groups,
    turns: proof_only(turns),
  }
}

// Reads a schedule's placements in order.
pub type Placements {
  section_size: SectionSize,
  members: [Member],
  spots: [Spot],
  groups: [Group],
  index: Size = 0,
  turns: ProofOnly<Turns>,
}
  claim @section_size == @turns.sorted.section_size and @members == @turns.sorted.members
  claim @spots.size == @turns.spans.size and @turns.spans.size <= @turns.order.size
  claim every turn, span in @turns.spans {
    0 <= span.lane < max_lanes
      and @spots[turn] == spot_of(span.start, span.lane)
      and 0 <= span.start <= 1 << 48
      and @turns.order[turn] < @members.size
  }
  claim every group in @groups {
    group.has_spans(@turns.spans) and group.has_members(@turns.order, @turns.sorted)
  }
  claim every turn in @index..@turns.spans.size { has_first_piece(@groups, turn) }

// The sequences that it has yet to return, each with its span.
pub spec fn Placements.remaining(self) -> [(Int, Span)] {
  range_list(@index, @turns.spans.size).map(turn => (@turns.order[turn], @turns.spans[turn]))
}

pub Placements is Iterator {
  fn next(edit self) -> Placement? {
    claim never panics
    claim result is none or old @index < @index <= @spots.size
    claim @spots.size == old @spots.size
    claim (old self).remaining()
      == if result is some(next) {
        [(next.sequence, Span { lane: next.lane, start: next.start, length: next.length })]
          + @remaining()
      } else {
        []
      }

    index = @index
    spot = try @spots.get(index)
    passed = @groups.find_where(group => index < group.first_spot + group.count)
      else panic("every spot is in a group")
    prove @groups[passed].offset == 0 and @groups[passed].has_turn(index) by {
      unfold has_first_piece(@groups, index)
    }

    @groups = @groups[passed..]
    @index += 1
    group = @groups[0]
    proof {
      unfold group.has_spans(@turns.spans)
      unfold group.has_members(@turns.order, @turns.sorted)
    }

    member = @members[group.first_member + index - group.first_spot]
    Placement {
      sequence: group.section * @section_size + member,
      length: group.length,
      lane: lane_of(spot),
      start: group.origin() + step_of(spot),
    }
  }
}
