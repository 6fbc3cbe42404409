// Small sections and buffers give a pass the many groups and refills that a large input would.
import random
import ../tests/helpers {
  blank_plan, digest_entries, first_digests, numbered, stop_if, uneven_lengths,
}
import ../tests/plain { plain_digests, plain_steps }

data Sizes { section: Size, buffer: Size }

fn walk_in_parts<n>(sequences: [[Int]], schedule: Schedule<n>, sizes: Sizes) -> Walk<n, Int> {
  walking.walk(sequences, schedule, -1, :by_section, sizes.buffer) else panic("they fit")
}

fn expect_plain_pass<n>(lists: [List<Int>], sizes: Sizes) {
  sequences = lists.map(list => list[..])
  schedule = placing.place<n, Int>(sequences, sizes.section)
  initials = first_digests(lists.size)
  var seen = List<Step<n, Int>>()
  (results, _) = pass(walk_in_parts(sequences, schedule, sizes), initials, (step, edit digests) => {
    seen.push(step)
    digest_entries(step, edit digests)
  })

  steps = plain_steps<n, Int>(sequences, -1)
  expect seen == steps
  expect results.map(digest => some(digest)) == plain_digests(sequences, initials, steps)
}

fn expect_plain_stop<n>(lists: [List<Int>], sizes: Sizes, stop_at: Int?) {
  sequences = lists.map(list => list[..])
  schedule = placing.place<n, Int>(sequences, sizes.section)
  (walk, initials) = (walk_in_parts(sequences, schedule, sizes), first_digests(lists.size))
  var seen = List<Step<n, Int>>()
  (entries, _) = pass_from_each_until(walk, initials, (step, edit digests) => {
    seen.push(step)
    digest_entries(step, edit digests)
    stop_if(step.number == stop_at)
  })

  steps = plain_steps<n, Int>(sequences, -1)
  reached = steps.first_items((stop_at else steps.size) + 1)
  expect seen == reached
  expect entries == plain_digests(sequences, initials, reached)
}

fn expect_both_kinds_to_finish<n>(lists: [List<Int>], sizes: Sizes) {
  expect_plain_pass<n>(lists, sizes)
  expect_plain_stop<n>(lists, sizes, stop_at: none)
}

test "a pass gives what a plain loop does, whatever its sections and its buffer" (
  seed: u64,
  count: u8,
  section_size: u8,
  buffer_steps: u8,
) {
  lists = numbered(uneven_lengths(seed, count))
  sizes = Sizes { section: 1 + section_size % 70, buffer: 1 + Int(buffer_steps) }
  expect_both_kinds_to_finish<1>(lists, Sizes { ..sizes, section: 1 + Int(section_size) })
  expect_both_kinds_to_finish<4>(lists, sizes)
  expect_both_kinds_to_finish<17>(lists, sizes)
}

test "a pass in 64 lanes is right with fewer sequences than lanes, as many, or more" {
  (count, spread) = (each(1, 63, 64, 65, 200), each(1, 9))
  lists = numbered(List.filled_by(count, i => 1 + i % spread))
  expect_both_kinds_to_finish<64>(lists, Sizes { section: 50, buffer: 7 })
}

fn expect_plain_drawn_stop<n>(lengths: [Int], edit rng: random.Rng) {
  stop_at = rng.below(blank_plan<n>(lengths).steps + 1)
  sizes = Sizes { section: 1 + rng.below(70), buffer: 1 + rng.below(256) }
  expect_plain_stop<n>(numbered(lengths), sizes, stop_at)
}

test "a pass that stops finishes just the sequences whose last item it saw" (seed: u64, count: u8) {
  lengths = uneven_lengths(seed, count)
  var rng = random.new(seed)
  match rng.below(3) {
    0 => expect_plain_drawn_stop<1>(lengths, edit rng)
    1 => expect_plain_drawn_stop<4>(lengths, edit rng)
    else => expect_plain_drawn_stop<17>(lengths, edit rng)
  }
}

test "a pass can stop at any step, with lanes starting, ending, padded or unused" {
  lists = numbered(List.filled_by(each(5, 63, 200), i => i % 6))
  (sizes, stop_at) = (Sizes { section: 50, buffer: 3 }, each(0..10))
  expect_plain_stop<3>(lists, sizes, stop_at)
  expect_plain_stop<64>(lists, sizes, stop_at)
}
