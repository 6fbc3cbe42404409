// Sorts sequences by length, a section at a time. A section is a range of the caller's sequences.
// Each core takes whole sections, so it reads and writes memory that's close together.

import parallel
import ./lists

// A sequence's index within its section.
pub type Member = u32

pub type SectionSize = Int where 1 <= it <= 1 << 20

// The sequences of one section that have the same length, which are `members[first..][..count]`.
pub data Run { section: Size, length: Size, first: Size, count: Size }

pub data Sorted {
  section_size: SectionSize,
  // Each section's sequences in turn, longest first, with ties in their original order.
  members: List<Member>,
  // The runs of each section, longest first.
  sections: List<List<Run>>,
  // The lengths in their original order, but none above `max_short_length`.
  short_lengths: List<u8>,
}

pub const max_short_length = 255

pub fn longest_first<T: Plain>(sequences: [[T]], section_size: SectionSize) -> Sorted {
  var members = List.filled(sequences.size, Member(0))
  var short_lengths = List.filled(sequences.size, u8(0))
  var sections = List.filled(sequences.size.ceil_div(section_size), List<Run>())
  parallel.each_index(sections.size, section => {
    edit own = members.chunk_up_to(section, section_size)
    first = section * section_size
    sections[section] = sort_section(
      sequences[first..][..own.size],
      section,
      first,
      edit own,
      edit short_lengths.chunk_up_to(section, section_size),
    )
  })

  Sorted { section_size, members, sections, short_lengths }
}

pub inline fn Sorted.members_of(self, run: Run) -> [Member] { @members[run.first..][..run.count] }

// Lengths from here up share one bucket of the counting sort, which keeps its table in the cache.
pub const max_buckets = 4096

// A page of sequences is over before the processor would notice that it's read in order.
const read_ahead = 256

fn sort_section<T: Plain>(
  sequences: [[T]],
  section: Size,
  first: Size,
  edit members: [Member],
  edit short_lengths: [u8],
) -> List<Run> {
  require members.size == sequences.size,
    short_lengths.size == sequences.size,
    sequences.size <= 1 << 20

  for i in 0..min(read_ahead, sequences.size) by 4 { sequences.prefetch(i) }

  // A few sequences aren't worth a large table.
  shared_bucket = min(sequences.size / 2, max_buckets)
  var positions = List.filled(shared_bucket + 1, u32(0)), top_bucket = 0
  for i, sequence in sequences {
    sequences.prefetch(i + read_ahead)
    bucket = min(sequence.size, shared_bucket)
    positions[bucket] += 1
    top_bucket = max(top_bucket, bucket)
    short_lengths[i] = u8(min(sequence.size, max_short_length))
  }

  // Each bucket's count becomes the position of its first sequence, and then moves to its end.
  var runs = List<Run>(), total = replace(edit positions[shared_bucket], 0)
  runs.reserve(min(top_bucket, 64) + 1)
  for length in reverse 0..min(top_bucket + 1, shared_bucket) {
    count = positions[length]
    if count == 0 { continue }
    runs.push(Run { section, length, first: first + total, count })
    positions[length] = total
    total += count
  }

  // The items will be woven next, so a few of them can be loading while this loop runs.
  is_small = sequences.size < 4096
  for member, sequence in sequences {
    if is_small { sequence.prefetch(0) }
    edit position = positions[min(sequence.size, shared_bucket)]
    members[position] = Member(member)
    position += 1
  }

  edit shared = members[..positions[shared_bucket]]
  if shared.is_empty() { runs } else { sort_long(sequences, section, first, edit shared) + runs }
}

fn sort_long<T: Plain>(
  sequences: [[T]],
  section: Size,
  first: Size,
  edit members: [Member],
) -> List<Run> {
  var runs = List<Run>()
  members.sort_by_int(member => -sequences[member].size)
  for i, member in members {
    length = sequences[member].size
    if edit runs.last() is some(last) and last.length == length {
      last.count += 1
    } else {
      runs.push(Run { section, length, first: first + i, count: 1 })
    }
  }

  runs
}

// A section of this many short sequences stays in a core's cache.
pub const cached_sequences = 1 << 14

// Where each further part would repeat some of the work, a large input is divided into this many.
pub const shares = 4

// Chooses from a sample of the lengths. The choice affects only speed.
pub fn section_size_for<T: Plain>(sequences: [[T]], lanes: Size) -> SectionSize {
  gap = max(sequences.size / 1024, 64)
  var longest = 0, work = 0
  for i in 0..sequences.size by gap {
    length = min(sequences[i].size, lists.large_items)
    longest = max(longest, length)
    work += (length + 1) * min(gap, sequences.size - i)
  }

  // Small sections stay in the cache. But batches at the ends of a run hold other sections' items
  // too, and are read again for those, so each length should fill the lanes many times over.
  has_thin_runs = sequences.size < 8 * longest
  fewest = if work < lists.large_items or has_thin_runs { 1 } else { shares }
  min(sequences.size.ceil_div(fewest), max(16 * lanes * longest, cached_sequences))
    .clamp(1, 1 << 20)
}

// Says whether there are as many sequences as were sorted, and each whose length was at most
// `longest` has the same length here.
pub fn Sorted.matches<T: Plain>(self, sequences: [[T]], longest: Int) -> Bool {
  if sequences.size != @members.size { return false }
  answers = parallel.map(@sections, runs => runs.all(run => {
    if run.length > longest { return true }
    section = sequences[run.section * @section_size..]
    @members_of(run).all(member => section[member].size == run.length)
  }))

  not answers.has(false)
}
