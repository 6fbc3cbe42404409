// Weaves sequences of different lengths into full vector batches, starting a new sequence in each
// lane as the previous one ends.
//
// A batch has one item for each of n lanes, and its step is its index in the list of batches.
// core/README.md shows how the files behind these calls fit together.

pub module

import ./core/loading
import ./core/pass_rules
import ./core/passing
import ./core/placing
import ./core/rules { has_end, has_item, has_start, is_at, lengths_of, load_of }
import ./core/separating
import ./core/sorting
import ./core/walking
import ./core/weaving

pub const max_lanes = loading.max_lanes

pub type Flow = passing.Flow
pub type Lane = loading.Lane
pub type Placement = placing.Placement
pub type Placements = placing.Placements
pub type Step<n, T: Plain> = walking.Step<n, T>
pub type Walk<n, T: Plain> = walking.Walk<n, T>

// No caller needs this at run time. It has to be public because `Placements.remaining` returns it,
// and that's how a caller's own proofs follow a loop over `placements`.
pub type Span = rules.Span

// Says which lane each sequence goes in, and when. It depends only on the sequences' lengths.
pub type Plan<n> {
  // The number of items in each lane. Whatever follows them is padding.
  pub readonly loads: [Size; n],
  // The number of batches.
  pub readonly steps: Size,
  schedule: placing.Schedule<n>,
} where steps == schedule.lanes.steps
  claim @loads == @schedule.lanes.loads
  // The loads count the sequences' items, and there's a batch for each item of the fullest lane.
  claim every lane in 0..n { @loads[lane] == load_of(@schedule.lanes.spans, lane) }
  claim @loads.has(@steps) and every load in @loads { load <= @steps }

// The lengths that were planned for, in the caller's order.
spec fn Plan.lengths<n>(self) -> [Int] { @schedule.sorted.lengths }

// The caller's index of each sequence, in the order that they were placed.
spec fn Plan.order<n>(self) -> [Int] { @schedule.order }

// Where the sequences that aren't empty are, in the order that they were placed.
spec fn Plan.spans<n>(self) -> [Span] { @schedule.lanes.spans }

spec fn Plan.span_of<n>(self, sequence: Int) -> Span { rules.span_of(@spans(), @order(), sequence) }

// Plans n lanes for these sequences, where n is from 1 to 64.
pub fn Plan.new<n, T: Plain>(sequences: [[T]]) -> Plan<n> {
  require 1 <= n <= max_lanes
  claim never panics except [placing.too_many_items]
  claim result.lengths() == lengths_of(sequences) and result.fits(sequences)

  // Sequences go longest first, each whole, to the end of the lane that's least loaded then.
  claim rules.is_longest_first(result.order(), lengths_of(sequences))
    and rules.are_whole(result.spans(), result.order(), lengths_of(sequences))
    and rules.are_least_loaded(result.spans(), n)

  Plan.of(placing.place<n, T>(sequences, sorting.section_size_for(sequences, u8(n))))
}

fn Plan.of<n>(take schedule: placing.Schedule<n>) -> Plan<n> {
  Plan { loads: schedule.lanes.loads, steps: schedule.lanes.steps, schedule }
}

// Goes through the sequences that aren't empty, in order of their start and then of their lane.
pub fn Plan.placements<n>(self) -> Placements {
  claim never panics
  claim result.remaining()
    == range_list(0, @spans().size).map(turn => (@order()[turn], @spans()[turn]))

  @schedule.placements()
}

// Says whether these sequences have the lengths that were planned for, in the same order.
pub fn Plan.fits<n, T: Plain>(self, sequences: [[T]]) -> Bool {
  claim never panics
  claim result == (lengths_of(sequences) == @lengths())

  @schedule.sorted.matches(sequences, :all_sequences)
}

// Returns a batch for each step. The sequences needn't be the ones that were planned for, so long
// as they fit, so one plan can weave both values and their weights. It panics if they don't.
pub fn Plan.weave<n, T: Addable>(self, sequences: [[T]], padding: T = 0) -> List<[T; n]> {
  claim never panics except [refuse_misfit]
  claim lengths_of(sequences) == @lengths() and result.size == @steps

  // Each sequence is whole and in order, in one lane, and all the rest is padding.
  claim every index, sequence in sequences {
    every i, item in sequence { is_at(item, result, @span_of(index), i) }
  }

  claim every step, batch in result {
    every lane in 0..n {
      has_item(@spans(), step, lane) or identical(batch[lane], padding)
    }
  } by {
    rules.items_fill_load(@spans(), n, step, lane)
  }

  spec is_fitting = lengths_of(sequences) == @lengths()

  // The sequences that aren't empty are checked as they're copied.
  if not @schedule.sorted.matches(sequences, :empty_sequences) {
    refuse_misfit(proof_only(is_fitting))
  }

  // As a `require`, this would be asked of every caller that's generic in n.
  if n > 0 {
    weaving.weave(sequences, @schedule, padding, @schedule.access())
      else refuse_misfit(proof_only(is_fitting))
  } else {
    panic("there is at least one lane")
  }
}

// Goes through the batches that `weave` gives, each with its number and its masks, but holds only a
// few at a time. If the sequences don't fit, it panics here, before any step.
pub fn Plan.walk<n, T: Addable>(self, sequences: [[T]], padding: T = 0) -> Walk<n, T> {
  require 1 <= n <= max_lanes
  claim never panics except [refuse_misfit]
  claim lengths_of(sequences) == @lengths()

  // `Walk.next` claims the steps, and proved.stet compares them with what `weave` gives.
  claim result.position == 0 and walking.is_over(result, sequences, @schedule, padding)

  walking.walk(sequences, @schedule, padding, @schedule.access(), walking.buffer_items / n)
    else refuse_misfit(proof_only(lengths_of(sequences) == @lengths()))
}

// Returns one result for each sequence, in the original order. It keeps a running value for each
// lane, and calls `calculate` with each step of a walk to update them all. A lane is set to
// `initial` before each start, and gives its sequence's result after each end. An empty sequence
// gets `initial`. After a lane's last sequence, its padding begins from that one's starting value.
pub fn Plan.pass<n, T: Addable, R: Plain>(
  self,
  sequences: [[T]],
  initial: R,
  padding: T = 0,
  calculate: fn(Step<n, T>, edit [R; n]),
) -> List<R> {
  require 1 <= n <= max_lanes
  claim never panics except [refuse_misfit]
  claim lengths_of(sequences) == @lengths()

  // `calls` records each call of the calculation, for proofs alone.
  claim any passing.pass<n, T, R>(_, _, _) returned (_, calls) {
    calls.size == @steps
      and pass_rules.follow_walk(calls, sequences, @schedule, padding)
      and pass_rules.are_results(result, sequences.map(_ => initial), calls, @schedule)
      and pass_rules.restart_in_padding(calls, sequences.map(_ => initial), @schedule)
  }

  @pass_from_each(sequences, List.filled(sequences.size, initial), padding, calculate)
}

// Like `pass`, but each sequence has its own starting value. It panics before the first call if
// there isn't one for each, or if the sequences don't fit.
pub fn Plan.pass_from_each<n, T: Addable, R: Plain>(
  self,
  sequences: [[T]],
  take initials: List<R>,
  padding: T = 0,
  calculate: fn(Step<n, T>, edit [R; n]),
) -> List<R> {
  require 1 <= n <= max_lanes, initials.size == sequences.size
  claim never panics except [refuse_misfit]
  claim lengths_of(sequences) == @lengths()
  claim any passing.pass<n, T, R>(_, _, _) returned (_, calls) {
    calls.size == @steps
      and pass_rules.follow_walk(calls, sequences, @schedule, padding)
      and pass_rules.are_results(result, old initials, calls, @schedule)
      and pass_rules.restart_in_padding(calls, old initials, @schedule)
  }

  // No result comes from padding, or from anywhere but beside its sequence's last item.
  claim any passing.pass<n, T, R>(_, _, _) returned (_, calls) {
    every index, sequence in sequences {
      pass_rules.is_own(result[index], (old initials)[index], sequence, calls)
    }
  }

  // A value that a sequence has finished with is never carried on, even into padding.
  claim any passing.pass<n, T, R>(_, _, _) returned (_, calls) {
    pass_rules.carry_nothing_past_ends(calls, old initials)
  }

  (values, calls) = passing.pass(@walk(sequences, padding), initials, calculate)
  proof passing.ends_carry_nothing(calls, old initials, sequences, @schedule, padding)
  prove every index, sequence in sequences {
    pass_rules.is_own(values[index], (old initials)[index], sequence, calls)
  } by {
    passing.result_is_own(
      values[index],
      (old initials)[index],
      calls,
      sequences,
      @schedule,
      padding,
      index,
    )
  }

  values
}

// Like `pass`, but each call of `calculate` says whether to go on or to stop. The call that says
// stop counts in full, and is the last. A sequence gets none if its last item wasn't reached, and
// an empty one always gets `initial`.
pub fn Plan.pass_until<n, T: Addable, R: Plain>(
  self,
  sequences: [[T]],
  initial: R,
  padding: T = 0,
  calculate: fn(Step<n, T>, edit [R; n]) -> Flow,
) -> List<R?> {
  require 1 <= n <= max_lanes
  claim never panics except [refuse_misfit]
  claim lengths_of(sequences) == @lengths()
  claim any passing.pass_until<n, T, R>(_, _, _) returned (_, calls) {
    pass_rules.obey_flow(calls, @steps)
      and pass_rules.follow_walk(calls, sequences, @schedule, padding)
      and pass_rules.are_entries(result, sequences.map(_ => initial), calls, @schedule)
      and pass_rules.restart_in_padding(calls, sequences.map(_ => initial), @schedule)
  }

  passing.pass_until(@walk(sequences, padding), initial, calculate).0
}

// Like `pass_until`, but each sequence has its own starting value. It panics before the first call
// if there isn't one for each, or if the sequences don't fit.
pub fn Plan.pass_from_each_until<n, T: Addable, R: Plain>(
  self,
  sequences: [[T]],
  initials: [R],
  padding: T = 0,
  calculate: fn(Step<n, T>, edit [R; n]) -> Flow,
) -> List<R?> {
  require 1 <= n <= max_lanes, initials.size == sequences.size
  claim never panics except [refuse_misfit]
  claim lengths_of(sequences) == @lengths()
  claim any passing.pass_from_each_until<n, T, R>(_, _, _) returned (_, calls) {
    pass_rules.obey_flow(calls, @steps)
      and pass_rules.follow_walk(calls, sequences, @schedule, padding)
      and pass_rules.are_entries(result, initials, calls, @schedule)
      and pass_rules.restart_in_padding(calls, initials, @schedule)
  }

  // A calculation that never says stop gets all that `pass_from_each` claims.
  claim any passing.pass_from_each_until<n, T, R>(_, _, _) returned (_, calls) {
    (any call in calls { call.flow is :stop })
      or (calls.size == @steps and pass_rules.are_all_results(result, initials, calls, @schedule))
  }

  // A stop never passes off a half-finished value, or padding's, as a result.
  claim any passing.pass_from_each_until<n, T, R>(_, _, _) returned (_, calls) {
    every index, sequence in sequences {
      pass_rules.is_own_or_none(result[index], initials[index], sequence, calls)
    }
  }

  // A value that a sequence has finished with is never carried on, even into padding.
  claim any passing.pass_from_each_until<n, T, R>(_, _, _) returned (_, calls) {
    pass_rules.carry_nothing_past_ends(calls, initials)
  }

  (entries, calls) = passing.pass_from_each_until(@walk(sequences, padding), initials, calculate)
  proof passing.entries_are_results(entries, initials, calls, @schedule)
  proof passing.ends_carry_nothing(calls, initials, sequences, @schedule, padding)
  prove every index, sequence in sequences {
    pass_rules.is_own_or_none(entries[index], initials[index], sequence, calls)
  } by {
    passing.entry_is_own(entries, initials, calls, sequences, @schedule, padding, index)
  }

  entries
}

fn refuse_misfit(is_fitting: ProofOnly<Bool>) -> never {
  // Sequences that fit are never refused.
  proved require not is_fitting

  panic("the sequences don't have the lengths that were planned for")
}

// Returns a mask of the lanes in which a sequence begins at this step. Bit k stands for lane k.
pub fn Plan.starts<n>(self, step: Size) -> u64 {
  require step < @steps
  claim never panics
  claim every lane in 0..max_lanes { has_bit(result, lane) == has_start(@spans(), step, lane) }

  @schedule.lanes.starts(step)
}

// Returns a mask of the lanes that hold an item at this step, and not padding.
pub fn Plan.valid<n>(self, step: Size) -> u64 {
  require 1 <= n <= max_lanes, step < @steps
  claim never panics
  claim every lane in 0..max_lanes { has_bit(result, lane) == (lane < n and step < @loads[lane]) }

  // Padding is never marked valid, and every item is.
  claim every lane in 0..max_lanes { has_bit(result, lane) == has_item(@spans(), step, lane) } by {
    rules.items_fill_load(@spans(), n, step, lane)
  }

  @schedule.lanes.valid(step)
}

// Returns a mask of the lanes that hold a sequence's last item at this step.
pub fn Plan.ends<n>(self, step: Size) -> u64 {
  require 1 <= n <= max_lanes, step < @steps
  claim never panics
  claim every lane in 0..max_lanes { has_bit(result, lane) == has_end(@spans(), step, lane) } by {
    loading.masks_are_right(@schedule.lanes, step)
  }

  @schedule.lanes.ends(step)
}

// Says whether a mask from `starts`, `valid` or `ends` marks this lane.
pub inline fn has_lane(mask: u64, lane: Lane) -> Bool {
  claim never panics
  claim result == has_bit(mask, lane)

  (mask & (u64(1) << lane)) != 0
}

// Takes a batch of results for each step, and returns each sequence's results, in the original
// order. Results for padding are dropped.
pub fn Plan.separate<n, R: Plain>(self, results: [[R; n]]) -> Separated<R> {
  require n > 0, results.size == @steps
  claim never panics
  claim result.count() == @lengths().size
    and every sequence, length in @lengths() { result.at(sequence).size == length }

  // Each sequence gets the results from its own span, and none from another's or from padding.
  claim every sequence in 0..result.count() {
    every i, item in result.at(sequence) { is_at(item, results, @span_of(sequence), i) }
  }

  (items, offsets) = separating.separate(results, @schedule, @schedule.access())

  Separated { items, offsets }
}

// Like `separate`, but returns only the result at each sequence's last item, which is all that's
// wanted of a hash or a total. An empty sequence gets `if_empty`.
pub fn Plan.last_results<n, R: Plain>(self, results: [[R; n]], if_empty: R) -> List<R> {
  require n > 0, results.size == @steps
  claim never panics
  claim result.size == @lengths().size and every sequence, length in @lengths() {
    if length == 0 {
      identical(result[sequence], if_empty)
    } else {
      is_at(result[sequence], results, @span_of(sequence), length - 1)
    }
  }

  separating.last_results(results, @schedule, @schedule.access(), if_empty)
}

// A sequence of results for each original one. They share one list, to save an allocation for each.
pub type Separated<R: Plain> {
  // All of the results, end to end.
  pub readonly items: List<R>,
  // Sequence i's results are `items[offsets[i]..offsets[i + 1]]`.
  pub readonly offsets: List<Size>,
} where offsets.size > 0
  claim @offsets.first() == 0 and @offsets.last() == @items.size
  claim every i in 1..@offsets.size { @offsets[i - 1] <= @offsets[i] <= @items.size }

// Returns the number of sequences, including empty ones.
pub fn Separated.count(self) -> Size { @offsets.size - 1 }

// Returns the results of the sequence that had this index.
pub fn Separated.at(self, sequence: Size) -> [R] {
  require sequence < @count()
  claim never panics

  @items[@offsets[sequence]..@offsets[sequence + 1]]
}

// Returns every sequence's results, without copying them, in the form that `Plan.weave` takes.
pub fn Separated.slices(self) -> List<[R]> {
  claim never panics
  claim result.size == @count()
    and every sequence, slice in result { identical(slice, @at(sequence)) }

  List.filled_by(@count(), sequence => @at(sequence))
}

// How full the lanes are: of all the batches' `slots`, `items` aren't padding.
pub data Fullness { items: Size, slots: Size } where items <= slots

pub fn Plan.fullness<n>(self) -> Fullness {
  claim never panics
  claim result.items == @loads.sum() and result.slots == @steps * n

  // It counts the caller's items, and no padding.
  claim result.items == @lengths().sum()

  proof rules.loads_add_up(@loads, @spans(), @order(), @lengths())
  prove @steps <= @loads.sum() <= loading.max_items  // So the slots fit in a Size.
  Fullness { items: @loads.sum(load => Int(load)), slots: @steps * n }
}

// Returns the share of the slots that hold an item, from 0 to 1. With no slots, none is wasted, so
// it's 1.
pub fn Fullness.fraction(self) -> F64 {
  claim never panics
  claim if @slots == 0 {
    result == 1.0
  } else {
    (result * F64(@slots) - F64(@items)).abs() <= 1e-15 * F64(@slots)
  }

  if @slots == 0 { 1.0 } else { F64(@items) / F64(@slots) }
}

fn Fullness.tenths_of_percent(self) -> Int {
  claim never panics

  // It rounds down, so lanes with any padding never show as 100% full.
  claim @slots == 0 or result * @slots <= 1000 * @items < (result + 1) * @slots
  claim (result == 1000) == (@items == @slots)

  if @slots == 0 { 1000 } else { Int(i128(@items) * 1000 / @slots) }
}

Fullness is Shown {
  fn text(self) -> Text {
    tenths = @tenths_of_percent()
    "{@items} of {@slots} slots filled ({tenths / 10}.{tenths % 10}%)"
  }
}
