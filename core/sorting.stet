// Sorts sequences by length, a section at a time. A section is a range of the caller's sequences.
// Each core takes whole sections, so it reads and writes memory that's close together.

part proofs/sorting, proofs/runs

import parallel
import ./lists
import ./rules { are_in_order, goes_before, lengths_of }

// A sequence's index within its section.
pub type Member = u32

pub type SectionSize = Int where 1 <= it <= 1 << 20

// The sequences of one section that have the same length, which are `members[first..][..count]`.
pub data Run { section: Size, length: Size, first: Size, count: Size }

pub type Sorted {
  pub readonly section_size: SectionSize,
  // Each section's sequences in turn, longest first, with ties in their original order.
  pub readonly members: List<Member>,
  // The runs of each section, longest first.
  pub readonly sections: List<List<Run>>,
  // The lengths in their original order, but none above `max_short_length`.
  pub readonly short_lengths: List<u8>,
  // The caller's lengths.
  pub readonly lengths: ProofOnly<List<Int>>,
}
  claim @members.size == @lengths.size and @short_lengths.size == @lengths.size
  claim @sections.size == @lengths.size.ceil_div(@section_size)
  claim every i, length in @lengths { @short_lengths[i] == min(length, max_short_length) }
  claim every section, runs in @sections {
    get_shorter(runs)
      and runs.sum(run => run.count)
        == bound(section + 1, @section_size, @lengths.size)
          - bound(section, @section_size, @lengths.size)
      and every run in runs {
        run.section == section and is_run(run, @members, @lengths, @section_size)
      }
  }

// Where a section begins among this many sequences, and the one before it ends.
pub spec fn bound(section: Int, section_size: Int, count: Int) -> Int {
  min(section * section_size, count)
}

pub spec fn Sorted.bound(self, section: Int) -> Int { bound(section, @section_size, @lengths.size) }

// The run's members are in its section, have its length, and are in their original order.
pub spec fn is_run(run: Run, members: [Member], lengths: [Int], section_size: SectionSize) -> Bool {
  opaque

  run.count > 0
    and run.first + run.count <= members.size
    and every at in run.first..run.first + run.count {
      sequence = run.section * section_size + members[at]
      members[at] < section_size
        and sequence < lengths.size
        and lengths[sequence] == run.length
        and every earlier in run.first..at { members[earlier] < members[at] }
    }
}

// The caller's indexes of the runs' sequences, in order.
pub spec fn Sorted.order_of(self, runs: [Run]) -> [Int] {
  decreases runs.size
  claim result.size == runs.sum(run => run.count)

  last = runs.last() else return []
  @order_of(runs[..runs.size - 1]) + @sequences_of(last)
}

pub spec fn Sorted.sequences_of(self, run: Run) -> [Int] {
  opaque

  claim result.size == run.count
  claim every i in 0..run.count {
    if run.first + i < @members.size {
      result[i] == run.section * @section_size + @members[run.first + i]
    }
  }

  range_list(run.first, run.first + run.count)
    .map(at => run.section * @section_size + (@members.get(at) else 0))
}

// These are runs, longest first, with ties in the order of their sections.
pub spec fn Sorted.are_merged(self, runs: [Run]) -> Bool {
  (every run in runs { is_run(run, @members, @lengths, @section_size) })
    and every j in 0..runs.size {
      every i in 0..j {
        runs[i].length > runs[j].length
          or (runs[i].length == runs[j].length and runs[i].section < runs[j].section)
      }
    }
}

pub spec fn get_shorter(runs: [Run]) -> Bool {
  every j in 0..runs.size {
    every i in 0..j { runs[i].length > runs[j].length }
  }
}

pub const max_short_length = 255

pub fn longest_first<T: Plain>(sequences: [[T]], section_size: SectionSize) -> Sorted {
  claim never panics
  claim result.lengths == lengths_of(sequences)

  spec lengths = lengths_of(sequences)
  var members = List.filled(sequences.size, Member(0))
  var short_lengths = List.filled(sequences.size, u8(0))
  var sections = List.filled(sequences.size.ceil_div(section_size), List<Run>())
  parallel.each_index(sections.size, section => {
    invariant every done in 0..section {
      is_section(sections[done], members, lengths, done, section_size)
    }

    invariant every i in 0..bound(section, section_size, lengths.size) {
      short_lengths[i] == min(lengths[i], max_short_length)
    }

    edit own = members.chunk_up_to(section, section_size)
    first = section * section_size
    prove lengths_of(sequences[first..][..own.size]) == lengths[first..first + own.size]
    sections[section] = sort_section(
      sequences[first..][..own.size],
      section,
      first,
      edit own,
      edit short_lengths.chunk_up_to(section, section_size),
    )
  })

  prove every section, runs in sections {
    get_shorter(runs)
      and runs.sum(run => run.count)
        == bound(section + 1, section_size, lengths.size)
          - bound(section, section_size, lengths.size)
      and every run in runs {
        run.section == section and is_run(run, members, lengths, section_size)
      }
  } by {
    section_has_runs(runs, members, lengths, section, section_size)
  }

  Sorted { section_size, members, sections, short_lengths, lengths: proof_only(lengths) }
}

// Returns the runs of all of the sections, longest first.
pub fn Sorted.merged_runs(self) -> List<Run> {
  claim never panics
  claim @are_merged(result) and result.sum(run => run.count) == @lengths.size

  var runs = @sections.flatten()
  proof sections_in_turn(self, @sections.size)
  runs.sort_by_int(run => -run.length)
  runs
}

pub inline fn Sorted.members_of(self, run: Run) -> [Member] {
  @members[run.first..run.first + run.count]
}

// Takes a list with an entry for each sequence, and returns those from this section's first on.
pub inline fn Sorted.from_section<T: Any>(self, entries: [T], section: Size) -> [T] {
  entries[section * @section_size..]
}

// Lengths from here up share one bucket of the counting sort, which keeps its table in the cache.
pub const max_buckets = 4096

// A memory page of slices is over before the processor would notice that it's read in order.
const read_ahead = 256

fn sort_section<T: Plain>(
  sequences: [[T]],
  section: Size,
  first: Size,
  edit members: [Member],
  edit short_lengths: [u8],
) -> List<Run> {
  require members.size == sequences.size,
    short_lengths.size == sequences.size,
    sequences.size <= 1 << 20
  proved require first + sequences.size <= 1 << 48
  claim never panics
  claim are_section_runs(result, members, lengths_of(sequences), section, first)
  claim every i in 0..sequences.size {
    short_lengths[i] == min(sequences[i].size, max_short_length)
  }

  for i in 0..min(read_ahead, sequences.size) by 4 { sequences.prefetch(i) }

  // A few sequences aren't worth a large table.
  shared_bucket = min(sequences.size / 2, max_buckets)
  spec buckets = buckets_of(sequences, shared_bucket)
  var positions = List.filled(shared_bucket + 1, u32(0)), top_bucket = 0
  for i, sequence in sequences {
    invariant positions.size == shared_bucket + 1

    // For now, each position is its bucket's count.
    invariant every b in 0..positions.size { positions[b] == count_in(buckets, b, i) }

    sequences.prefetch(i + read_ahead)
    bucket = min(sequence.size, shared_bucket)
    positions[bucket] += 1
    top_bucket = max(top_bucket, bucket)
    short_lengths[i] = u8(min(sequence.size, max_short_length))
  }

  runs = runs_of_buckets(edit positions, top_bucket, section, first, proof_only(buckets))
  fill_buckets(sequences, edit positions, edit members)

  proof bucket_fills_its_range(buckets, shared_bucket)
  prove every run in runs {
    positions[shared_bucket] <= run.first - first
      and is_section_run(run, members, lengths_of(sequences), first)
  } by {
    bucket_fills_its_range(buckets, run.length)
  }

  long_count = positions[shared_bucket]
  if long_count == 0 { return runs }
  spec before = members
  long = sort_long(sequences, section, first, edit members[..long_count])

  long + runs
}

// Turns each bucket's count into the position of its first sequence. Returns a run for each bucket
// that isn't empty, apart from the shared one, which is the last.
inline fn runs_of_buckets(
  edit positions: [u32],
  top_bucket: Size,
  section: Size,
  first: Size,
  buckets: ProofOnly<List<Int>>,
) -> List<Run> {
  require positions.size > 0
  proved require every bucket in buckets { 0 <= bucket <= top_bucket and bucket < positions.size }
  proved require every b in 0..positions.size { positions[b] == count_in(buckets, b, buckets.size) }
  proved require buckets.size <= 1 << 20 and first <= 1 << 48
  claim never panics
  claim every b in 0..positions.size {
    count_in(buckets, b, buckets.size) == 0 or positions[b] == start_of(buckets, b)
  }

  claim positions[positions.size - 1] == 0
  claim every run in result {
    run.section == section and run.length < positions.size - 1 and is_bucket(run, buckets, first)
  }

  claim get_shorter(result) and start_of(buckets, positions.size - 1) == 0
  claim start_of(buckets, positions.size - 2) + result.sum(run => run.count) == buckets.size

  shared_bucket = positions.size - 1

  prove every b in 0..positions.size {
    start_of(buckets, b) + positions[b] == start_of(buckets, b - 1)
  }

  var runs = List<Run>(), total = replace(edit positions[shared_bucket], 0)
  runs.reserve(min(top_bucket, 64) + 1)
  for length in reverse 0..min(top_bucket + 1, shared_bucket) {
    invariant total == start_of(buckets, length - 1)
    invariant total == start_of(buckets, shared_bucket - 1) + runs.sum(run => run.count)

    invariant every run in runs {
      run.section == section
        and length <= run.length < shared_bucket
        and is_bucket(run, buckets, first)
    }

    count = positions[length]
    if count == 0 { continue }
    runs.push(Run { section, length, first: first + total, count })
    positions[length] = total
    total += count
  }

  runs
}

// Puts each sequence in its bucket, whose position moves to its end.
inline fn fill_buckets<T: Plain>(sequences: [[T]], edit positions: [u32], edit members: [Member]) {
  spec buckets = buckets_of(sequences, old positions.size - 1)

  require positions.size > 0, members.size == sequences.size
  proved require every b in 0..positions.size {
    count_in(buckets, b, buckets.size) == 0 or positions[b] == start_of(buckets, b)
  }

  proved require sequences.size <= 1 << 20
  claim never panics
  claim every b in 0..positions.size {
    positions[b] == (old positions)[b] + count_in(buckets, b, buckets.size)
  }

  claim every b in 0..positions.size { is_filled(members, buckets, b, buckets.size) }

  // The items will be woven next, so a few of them can be loading while this loop runs.
  is_small = sequences.size < 4096
  spec starts = positions
  for member, sequence in sequences {
    invariant every b in 0..positions.size {
      positions[b] == starts[b] + count_in(buckets, b, member)
    }

    invariant every b in 0..positions.size { is_filled(members, buckets, b, member) }

    proof counts_rise(buckets, buckets[member], member + 1, buckets.size)
    spec before = members
    if is_small { sequence.prefetch(0) }
    edit position = positions[min(sequence.size, positions.size - 1)]
    members[position] = Member(member)
    position += 1
    prove every b in 0..positions.size { is_filled(members, buckets, b, member + 1) } by {
      one_more_member(before, members, buckets, b, Member(member))
    }
  }
}

fn sort_long<T: Plain>(
  sequences: [[T]],
  section: Size,
  first: Size,
  edit members: [Member],
) -> List<Run> {
  spec lengths = lengths_of(sequences)

  proved require every j in 0..members.size {
    members[j] < sequences.size and every i in 0..j { members[i] < members[j] }
  }

  proved require first <= 1 << 48
  claim never panics
  claim are_section_runs(result, members, lengths, section, first)
  claim every run in result {
    any member in old members { lengths[member] == run.length }
  }

  var runs = List<Run>()
  members.sort_by_int(member => -sequences[member].size)
  prove every j in 0..members.size {
    every i in 0..j { goes_before(lengths, members[i], members[j]) }
  }

  for i, member in members {
    invariant every run in runs {
      run.section == section
        and run.first + run.count <= first + i
        and is_section_run(run, members, lengths, first)
    }

    invariant get_shorter(runs) and runs.sum(run => run.count) == i
    invariant if runs.last() is some(last) { last.first + last.count == first + i }

    length = sequences[member].size
    prove every run in runs {
      run.length == lengths[members[run.first - first]] and run.length >= length
    }

    if edit runs.last() is some(last) and last.length == length {
      last.count += 1
    } else {
      runs.push(Run { section, length, first: first + i, count: 1 })
    }
  }

  runs
}

// A section of this many short sequences stays in a core's cache.
pub const cached_sequences = 1 << 14

// Where each further part would repeat some of the work, a large input is divided into this many.
pub const shares = 4

// Chooses from a sample of the lengths. The choice affects only speed.
pub fn section_size_for<T: Plain>(sequences: [[T]], lanes: u8) -> SectionSize {
  claim never panics

  gap = max(sequences.size / 1024, 64)

  // All that matters of the work is whether it reaches `large_items`.
  var longest = 0, work = 0
  for i in 0..sequences.size by gap {
    length = min(sequences[i].size, lists.large_items)
    longest = max(longest, length)
    work = min(work + (length + 1) * min(gap, sequences.size - i), lists.large_items)
  }

  // Small sections stay in the cache. But batches at the ends of a run hold other sections' items
  // too, and are read again for those, so each length should fill the lanes many times over.
  has_thin_runs = sequences.size < 8 * longest
  fewest = if work < lists.large_items or has_thin_runs { 1 } else { shares }
  min(sequences.size.ceil_div(fewest), max(16 * longest * lanes, cached_sequences))
    .clamp(1, 1 << 20)
}

// Which sequences to compare with those that were sorted.
pub type Scope = all_sequences | empty_sequences

pub inline fn Scope.skips(self, length: Int) -> Bool { self is :empty_sequences and length > 0 }

// Says whether there are as many sequences as were sorted, and each that's in the scope has the
// length that it had then.
pub fn Sorted.matches<T: Plain>(self, sequences: [[T]], scope: Scope) -> Bool {
  claim never panics
  claim result
    == (sequences.size == @lengths.size
      and every i, length in @lengths { scope.skips(length) or sequences[i].size == length })

  if sequences.size != @members.size { return false }
  answers =
    parallel.filled_by(@sections.size, section => @section_matches(section, sequences, scope))
  prove every i, length in @lengths {
    answers.has(false) or scope.skips(length) or sequences[i].size == length
  } by {
    prove answers.has(false) or answers[i / @section_size]
  }

  not answers.has(false)
}

inline fn Sorted.section_matches<T: Plain>(
  self,
  section: Size,
  sequences: [[T]],
  scope: Scope,
) -> Bool {
  require section < @sections.size, sequences.size == @members.size
  claim never panics
  claim result == every i in @bound(section)..@bound(section + 1) {
    scope.skips(@lengths[i]) or sequences[i].size == @lengths[i]
  }

  proof section_is_covered(self, section)
  own = @from_section(sequences, section)

  // If every short length matters, it's several times faster to read them in their original order.
  is_scanned = scope is :all_sequences
  if is_scanned
      and not have_short_lengths(own, @short_lengths.chunk_up_to(section, @section_size)) {
    return false
  }

  for done, run in @sections[section] {
    invariant every earlier in @sections[section][..done] {
      scope.skips(earlier.length)
        or every i in @sequences_of(earlier) { sequences.get(i)?.size == earlier.length }
    }

    if scope.skips(run.length) { continue }
    proof run_has_sequences(self, run)
    if is_scanned and run.length < max_short_length { continue }
    for at, member in @members_of(run) {
      invariant every k in 0..at { sequences[@sequences_of(run)[k]].size == run.length }

      if own[member].size != run.length { return false }
    }
  }

  true
}

// Compares only the lengths that were below `max_short_length`.
fn have_short_lengths<T: Plain>(sequences: [[T]], short_lengths: [u8]) -> Bool {
  require short_lengths.size <= sequences.size
  claim never panics
  claim result == every i, length in short_lengths {
    length == max_short_length or sequences[i].size == length
  }

  for i, length in short_lengths {
    sequences.prefetch(i + read_ahead)
    if min(sequences[i].size, max_short_length) != length and length < max_short_length {
      return false
    }
  }

  true
}
