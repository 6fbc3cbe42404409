// Sorts sequences by length, a section at a time. A section is a range of the caller's sequences.
// Each core takes whole sections, so it reads and writes memory that's close together.

import parallel

// A sequence's index within its section.
pub type Member = u32

pub type SectionSize = Int where 1 <= it <= 1 << 20

// The sequences of one section that have the same length, which are `members[first..][..count]`.
pub data Run { section: Size, length: Size, first: Size, count: Size }

pub data Sorted {
  section_size: SectionSize,
  // Each section's sequences in turn, longest first, with ties in their original order.
  members: List<Member>,
  // The runs of each section, longest first.
  sections: List<List<Run>>,
}

pub fn longest_first<T: Plain>(sequences: [[T]], section_size: SectionSize) -> Sorted {
  var members = List.filled(sequences.size, Member(0))
  var sections = List.filled(sequences.size.ceil_div(section_size), List<Run>())
  parallel.each_index(sections.size, section => {
    edit own = members.chunk_up_to(section, section_size)
    first = section * section_size
    sections[section] = sort_section(sequences[first..][..own.size], edit own, section, first)
  })

  Sorted { section_size, members, sections }
}

pub inline fn Sorted.members_of(self, run: Run) -> [Member] { @members[run.first..][..run.count] }

// Lengths from here up share one bucket of the counting sort, which keeps its table in the cache.
pub const max_buckets = 4096

simd fn sort_section<T: Plain>(
  sequences: [[T]],
  edit members: [Member],
  section: Size,
  first: Size,
) -> List<Run> {
  require members.size == sequences.size, sequences.size <= 1 << 20

  var longest = 0
  if sequences.size < 4096 {
    for sequence in sequences {
      longest = max(longest, sequence.size)
      sequence.prefetch(0)
    }
  } else {
    longest = 4096
  }

  // A few sequences aren't worth a large table.
  shared_bucket = min(min(longest, sequences.size / 2) + 1, max_buckets)
  var positions = List.filled(shared_bucket + 1, 0)
  for sequence in sequences { positions[min(sequence.size, shared_bucket)] += 1 }

  // Each bucket's count becomes the position of its first sequence, and then moves to its end.
  var count = 0
  for bucket in reverse 0..=shared_bucket { count += replace(edit positions[bucket], count) }
  for member, sequence in sequences {
    edit position = positions[min(sequence.size, shared_bucket)]
    members[position] = Member(member)
    position += 1
  }

  var runs = List<Run>()
  edit shared = members[..positions[shared_bucket]]
  shared.sort_by_int(member => -sequences[member].size)
  for i, member in shared {
    length = sequences[member].size
    if edit runs.last() is some(last) and last.length == length {
      last.count += 1
    } else {
      runs.push(Run { section, length, first: first + i, count: 1 })
    }
  }

  for length in reverse 0..shared_bucket {
    (start, end) = (positions[length + 1], positions[length])
    if start < end {
      runs.push(Run { section, length, first: first + start, count: end - start })
    }
  }

  runs
}

// Less work than this isn't worth sharing among cores.
const min_shared_items = 1 << 18

// Chooses from a sample of the lengths. The choice affects only speed.
pub fn section_size_for<T: Plain>(sequences: [[T]], lanes: Size) -> SectionSize {
  gap = max(sequences.size / 1024, 64)
  var longest = 0, work = 0
  for i in 0..sequences.size by gap {
    length = min(sequences[i].size, min_shared_items)
    longest = max(longest, length)
    work += (length + 1) * min(gap, sequences.size - i)
  }

  // Small sections stay in the cache. But batches at the ends of a run hold other sections' items
  // too, and are read again for those, so each length should fill the lanes many times over.
  fewest = if work < min_shared_items { 1 } else { 4 }
  min(sequences.size.ceil_div(fewest), max(16 * lanes * longest, 1 << 14)).clamp(1, 1 << 20)
}

// Says whether there are as many sequences as were sorted, and each whose length was at most
// `longest` has the same length here.
pub fn Sorted.matches<T: Plain>(self, sequences: [[T]], longest: Int) -> Bool {
  if sequences.size != @members.size { return false }
  answers = parallel.map(@sections, runs => runs.all(run => {
    if run.length > longest { return true }
    section = sequences[run.section * @section_size..]
    @members_of(run).all(member => section[member].size == run.length)
  }))

  not answers.has(false)
}
