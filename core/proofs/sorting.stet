// Why the counting sort of a section keeps each sequence, in order.

part of sorting

// The run's members have its length, and are in their original order. These members and lengths
// are one section's, which begins at `first`.
spec fn is_section_run(run: Run, members: [Member], lengths: [Int], first: Int) -> Bool {
  from = run.first - first
  run.count > 0
    and 0 <= from
    and from + run.count <= members.size
    and every at in from..from + run.count {
      members[at] < lengths.size
        and lengths[members[at]] == run.length
        and every earlier in from..at { members[earlier] < members[at] }
    }
}

spec fn are_section_runs(
  runs: [Run],
  members: [Member],
  lengths: [Int],
  section: Int,
  first: Int,
) -> Bool {
  opaque

  (every run in runs {
    run.section == section and is_section_run(run, members, lengths, first)
  })
    and get_shorter(runs)
    and runs.sum(run => run.count) == members.size
}

// The same, of a section's part of all the members and lengths.
spec fn is_section(
  runs: [Run],
  members: [Member],
  lengths: [Int],
  section: Size,
  section_size: SectionSize,
) -> Bool {
  from = section * section_size
  to = min(from + section_size, lengths.size)
  members.size == lengths.size
    and from <= to
    and are_section_runs(runs, members[from..to], lengths[from..to], section, from)
}

proof fn section_has_runs(
  runs: [Run],
  members: [Member],
  lengths: [Int],
  section: Size,
  section_size: SectionSize,
) {
  require is_section(runs, members, lengths, section, section_size)
  claim get_shorter(runs)
  claim runs.sum(run => run.count)
    == bound(section + 1, section_size, lengths.size) - bound(section, section_size, lengths.size)
  claim every run in runs {
    run.section == section and is_run(run, members, lengths, section_size)
  }
}

// Each sequence's bucket in the counting sort.
spec fn buckets_of<T: Exact>(sequences: [[T]], shared_bucket: Int) -> [Int] {
  opaque

  claim result.size == sequences.size
  claim every i in 0..result.size { result[i] == min(sequences[i].size, shared_bucket) }

  sequences.map(sequence => min(sequence.size, shared_bucket))
}

// The number of sequences before `end` that are in this bucket.
spec fn count_in(buckets: [Int], bucket: Int, end: Int) -> Int {
  require end <= buckets.size
  decreases end
  claim 0 <= result

  if end <= 0 {
    0
  } else {
    count_in(buckets, bucket, end - 1) + Int(buckets[end - 1] == bucket)
  }
}

// Where a bucket begins among the sorted members. It ends where the one below it begins.
spec fn start_of(buckets: [Int], bucket: Int) -> Int {
  opaque

  claim 0 <= result <= buckets.size

  buckets.count(other => other > bucket)
}

proof fn bucket_fills_its_range(buckets: [Int], bucket: Int) {
  claim start_of(buckets, bucket) + count_in(buckets, bucket, buckets.size)
    == start_of(buckets, bucket - 1)
}

proof fn counts_rise(buckets: [Int], bucket: Int, end: Int, later: Int) {
  require end <= later <= buckets.size
  decreases later - end
  claim count_in(buckets, bucket, end) <= count_in(buckets, bucket, later)

  if end < later { counts_rise(buckets, bucket, end, later - 1) }
}

// The bucket has its sequences from before `end`, in order.
spec fn is_filled(members: [Member], buckets: [Int], bucket: Int, end: Int) -> Bool {
  require end <= buckets.size

  from = start_of(buckets, bucket)
  to = from + count_in(buckets, bucket, end)
  to <= members.size and every at in from..to {
    members[at] < end
      and buckets[members[at]] == bucket
      and every earlier in from..at { members[earlier] < members[at] }
  }
}

// A bucket never spills into the next.
proof fn one_more_member(
  before: [Member],
  members: [Member],
  buckets: [Int],
  bucket: Int,
  member: Member,
) {
  spec own = buckets[member]
  spec position = start_of(buckets, own) + count_in(buckets, own, member)

  require member < buckets.size, is_filled(before, buckets, bucket, member)
  require position < before.size, members == before.with_item_at(position, member)

  claim is_filled(members, buckets, bucket, member + 1)

  counts_rise(buckets, own, member + 1, buckets.size)
  counts_rise(buckets, bucket, member + 1, buckets.size)
}

// The run is all of one bucket.
spec fn is_bucket(run: Run, buckets: [Int], first: Int) -> Bool {
  run.count > 0
    and run.first == first + start_of(buckets, run.length)
    and run.first + run.count == first + start_of(buckets, run.length - 1)
}
