// Passes that can't stop. core/passing.tests tries them with small buffers.
import loom { Plan, Step }
import ./helpers {
  add_entries, digest_entries, first_digests, hash_entries, numbered, read_digits, the_five,
  the_four, uneven_lengths,
}
import ./plain { plain_digests, plain_steps }

test "a pass sets a lane to its sequence's starting value, and takes the result at its end" {
  four = the_four()
  plan = Plan<2>.new(four)
  var found = List<[Int; 2]>()
  results = plan.pass_from_each(four, [100, 200, 300, 400], padding: 9, (step, edit totals) => {
    found.push(totals)
    add_entries(step, edit totals)
  })

  expect found == [[300, 100], [310, 101], [330, 400], [360, 400]]
  expect results == [103, 200, 400, 405]
  expect plan.pass(four, 7, padding: 9, add_entries<2>) == [10, 7, 107, 12]
}

test "a pass keeps apart sequences that follow each other, even those of one item" {
  five = the_five()
  results = Plan<2>.new(five).pass_from_each(five, [9, 8, 7, 6, 5], (step, edit numbers) => {
    read_digits(step.batch, edit numbers)
  })

  expect results == [912, 834, 756, 67, 58]
}

test "one pass's results can be the next one's starting values" {
  heads: List<[u8]> = ["", "", "foo", "foo"]
  tails: List<[u8]> = ["a", "", "bar", ""]
  texts: List<[u8]> = ["a", "", "foobar", "foo"]
  begun = Plan<32>.new(heads).pass(heads, u32(2166136261), hash_entries<32>)
  expect begun == [2166136261, 2166136261, 2851307223, 2851307223]

  finished = Plan<32>.new(tails).pass_from_each(tails, begun, hash_entries<32>)
  expect finished == [3826002220, 2166136261, 3214735720, 2851307223]
  expect Plan<32>.new(texts).pass(texts, u32(2166136261), hash_entries<32>) == finished
}

fn expect_plain_pass<n>(lists: [List<Int>]) {
  sequences = lists.map(list => list[..])
  (steps, initials) = (plain_steps<n, Int>(sequences, -1), first_digests(lists.size))
  var seen = List<Step<n, Int>>()
  results = Plan<n>.new(sequences).pass_from_each(sequences, initials, -1, (step, edit digests) => {
    seen.push(step)
    digest_entries(step, edit digests)
  })

  expect seen == steps
  expect results.map(digest => some(digest)) == plain_digests(sequences, initials, steps)
}

test "a pass sees each step once, and gives what a plain loop over each sequence does" (
  seed: u64,
  count: u8,
) {
  lists = numbered(uneven_lengths(seed, count))
  expect_plain_pass<1>(lists)
  expect_plain_pass<4>(lists)
  expect_plain_pass<17>(lists)
}

test "a pass fills some of 64 lanes, all of them, or each more than once" {
  (count, spread) = (each(1, 63, 64, 65, 200), each(1, 9))
  expect_plain_pass<64>(numbered(List.filled_by(count, i => 1 + i % spread)))
}
