import arrays
import masks
import random
import sim
import tasks
import ./tests/helpers {
  add_entries, blank_plan, digest_entries, first_digests, hash_entries, mix_and_go_on, mix_lanes,
  numbered, read_digits, stop_if, the_five, the_four, uneven_lengths,
}
import ./tests/plain { plain_digests, plain_found, plain_lanes, plain_steps }

test "masks mark where sequences start, and which entries are items" {
  plan = Plan<2>.new<u8>(["ab", "", "cdefgh", "ijk"])
  expect plan.steps == 6 and plan.loads == [6, 5]
  expect List.filled_by(6, step => plan.starts(step)) == [0b11, 0, 0, 0b10, 0, 0]
  expect List.filled_by(6, step => plan.valid(step)) == [0b11, 0b11, 0b11, 0b11, 0b11, 0b01]
}

test "masks mark where sequences end, and one of a single item ends as it starts" {
  four = Plan<2>.new(the_four())
  expect List.filled_by(four.steps, step => four.ends(step)) == [0, 2, 2, 1]

  five = blank_plan<2>([2, 2, 2, 1, 1])
  expect List.filled_by(five.steps, step => five.starts(step)) == [3, 0, 3, 2]
  expect List.filled_by(five.steps, step => five.ends(step)) == [0, 3, 2, 3]
}

test "a lane that has no sequence is never marked" {
  plan = blank_plan<64>([2, 1])
  expect plan.ends(0) == 0b10 and plan.ends(1) == 0b01
  expect plan.starts(0) == 0b11 and plan.valid(0) == 0b11 and plan.valid(1) == 0b01
}

test "the last of 64 lanes has the top bit" {
  plan = blank_plan<64>(List.filled(64, 1))
  expect plan.starts(0) == u64.max_value() and plan.valid(0) == u64.max_value()
  expect plan.ends(0) == u64.max_value()
}

test "fullness counts items and slots" {
  fullness = blank_plan<2>([2, 0, 6, 3]).fullness()
  expect fullness == Fullness { items: 11, slots: 12 }
  expect fullness.fraction() == 11.0 / 12.0
  expect "{fullness}" == "11 of 12 slots filled (91.6%)"
}

test "lanes with any padding don't show as full" {
  expect "{Fullness { items: 99_999, slots: 100_000 }}" == "99999 of 100000 slots filled (99.9%)"
}

test "with no items there are no batches, and nothing is wasted" {
  plan = blank_plan<8>(List.filled(each(0, 1, 20), 0))
  expect plan.steps == 0 and plan.fullness().fraction() == 1.0
  expect "{plan.fullness()}" == "0 of 0 slots filled (100.0%)"
}

// Reads each lane by its masks alone, as a caller's calculation does.
fn expect_masks_to_spell_lengths<n>(lengths: [Int]) {
  plan = blank_plan<n>(lengths)
  var found = List<Int>(), current = [0; max_lanes]
  for step in 0..plan.steps {
    (starts, valid) = (plan.starts(step), plan.valid(step))
    expect valid != 0 and (starts & ~valid) == 0
    for lane in 0..max_lanes {
      if has_lane(starts, lane) {
        current[lane] = found.size
        found.push(0)
      }

      if has_lane(valid, lane) { found[current[lane]] += 1 }
    }
  }

  expect found == lengths.filter(length => length > 0).sorted().reversed()
  expect plan.fullness() == Fullness { items: lengths.sum(), slots: plan.steps * n }

  // No lane is left idle for longer than the longest sequence takes.
  expect plan.loads.all(load => plan.steps - load <= (lengths.max() else 0))
}

test "the masks spell out every length, longest first" (seed: u64, count: u8) {
  lengths = uneven_lengths(seed, count)
  expect_masks_to_spell_lengths<1>(lengths)
  expect_masks_to_spell_lengths<5>(lengths)
  expect_masks_to_spell_lengths<32>(lengths)
  expect_masks_to_spell_lengths<64>(lengths)
}

test "each placement ends where its lane's next one starts, or at its load" (seed: u64, count: u8) {
  plan = blank_plan<5>(uneven_lengths(seed, count))
  var ends = [0; 5]
  for placement in plan.placements() {
    expect placement.start == ends[placement.lane]
    ends[placement.lane] = placement.end()
  }

  for lane, load in plan.loads { expect ends[lane] == load }
}

test "a lane starts a new sequence as the last one ends" {
  words: List<[u8]> = ["ab", "", "cdefgh", "ijk"]
  batches = Plan<2>.new(words).weave(words, padding: '.')
  expect batches.map(batch => batch.utf8_lossy()) == ["ci", "dj", "ek", "fa", "gb", "h."]
}

test "padding is 0 by default, and integers keep their extremes" {
  sequences: List<[Int]> = [[Int.min_value()], [Int.max_value(), -1]]
  batches = Plan<3>.new(sequences).weave(sequences)
  expect batches == [[Int.max_value(), Int.min_value(), 0], [-1, 0, 0]]
}

test "a plan fits only sequences of its own lengths" {
  plan = Plan<2>.new<u8>(["ab", "c"])
  expect plan.weave<Int>([[1, 2], [3]]) == [[1, 3], [2, 0]]
  expect not plan.fits<u8>(["a", "bc"]) and not plan.fits<u8>(["abc", "d"])
  expect not plan.fits<u8>(["ab"]) and not plan.fits<u8>(["ab", "c", ""])
}

test "a length is checked exactly on both sides of the longest short one" {
  lengths = [0, 1, 254, 255, 256, 257, 511]
  (planned, given) = (lengths[each(0..7)], lengths[each(0..7)])
  items = List.filled(given, u8(0))
  expect blank_plan<2>([1, planned]).fits<u8>(["a", items]) == (planned == given)
}

test "sequences that don't fit the plan are refused, and never cut short" {
  sim.allow_panics(1)
  plan = Plan<2>.new<u8>(["ab", "c"])
  expect tasks.isolated(() => plan.weave<u8>(["abc", "d"])) fails tasks.StopReport { .. }
}

test "a sequence that's shorter, was empty, or is missing or extra is refused too" {
  sim.allow_panics(2)
  plan = Plan<2>.new<u8>(["ab", "", "c"])
  misfits: List<List<[u8]>> = [
    ["a", "", "c"],
    ["ab", "", ""],
    ["ab", "x", "c"],
    ["ab", ""],
    ["ab", "", "c", ""],
  ]
  sequences = misfits[each(0..misfits.size)]
  expect not plan.fits(sequences)
  expect tasks.isolated(() => plan.weave(sequences)) fails tasks.StopReport { .. }
  expect tasks.isolated(() => { _ = plan.walk(sequences) }) fails tasks.StopReport { .. }
}

test "results for the wrong number of steps are refused" {
  sim.allow_panics(2)
  plan = Plan<2>.new<u8>(["ab", "c"])
  results = List.filled(each(0, 1, 3), [0; 2])
  expect tasks.isolated(() => plan.separate(results)) fails tasks.StopReport { .. }
  expect tasks.isolated(() => plan.last_results(results, 0)) fails tasks.StopReport { .. }
}

test "a number of lanes that isn't from 1 to 64 is refused" {
  sim.allow_panics(2)
  expect tasks.isolated(() => blank_plan<0>([2, 1]).steps) fails tasks.StopReport { .. }
  expect tasks.isolated(() => blank_plan<65>([2, 1]).steps) fails tasks.StopReport { .. }
}

test "a step that's out of range is refused" {
  sim.allow_panics(3)
  plan = blank_plan<2>([each(0, 1, 3)])
  step = each(-1, plan.steps, plan.steps + 1, 1 << 40)
  expect tasks.isolated(() => plan.starts(step)) fails tasks.StopReport { .. }
  expect tasks.isolated(() => plan.valid(step)) fails tasks.StopReport { .. }
  expect tasks.isolated(() => plan.ends(step)) fails tasks.StopReport { .. }
}

test "an index of a sequence that's out of range is refused" {
  sim.allow_panics(1)
  count = each(0, 3)
  plan = blank_plan<2>(List.filled(count, each(0, 2)))
  results = plan.separate(List.filled(plan.steps, [0; 2]))
  index = each(-1, count, count + 1)
  expect tasks.isolated(() => results.at(index).size) fails tasks.StopReport { .. }
}

test "a lane that's out of range is refused" {
  sim.allow_panics(1)
  lane = each(-1, max_lanes)
  expect tasks.isolated(() => has_lane(u64.max_value(), lane)) fails tasks.StopReport { .. }
}

fn steps_of<n, T: Plain>(plan: Plan<n>, batches: [[T; n]]) -> List<Step<n, T>> {
  List.filled_by(plan.steps, number => Step {
    number,
    batch: batches[number],
    starts: plan.starts(number),
    valid: plan.valid(number),
    ends: plan.ends(number),
  })
}

fn expect_plain_batches<n, T: Addable>(lists: [List<T>], padding: T) {
  sequences = lists.map(list => list[..])
  plan = Plan<n>.new(sequences)
  batches = plan.weave(sequences, padding)
  expect plan.walk(sequences, padding).list() == steps_of(plan, batches)
  lanes = plain_lanes(sequences, n)
  expect lanes.map(lane => lane.size).max() == batches.size and batches.size == plan.steps
  for step, batch in batches {
    (starts, valid, ends) = (plan.starts(step), plan.valid(step), plan.ends(step))
    expect (ends & ~valid) == 0
    for lane in 0..n {
      expect (batch[lane], has_lane(starts, lane), has_lane(ends, lane))
        == (lanes[lane].get(step) else (padding, false, false))
      expect has_lane(valid, lane) == (step < lanes[lane].size)
    }
  }
}

test "integers are woven as the plain version does it" (seed: u64, count: u8) {
  lists = numbered(uneven_lengths(seed, count))
  expect_plain_batches<1, Int>(lists, -1)
  expect_plain_batches<4, Int>(lists, -1)
  expect_plain_batches<11, Int>(lists, -1)
}

test "bytes are woven as the plain version does it" (lists: List<List<u8>>, padding: u8) {
  expect_plain_batches<2, u8>(lists, padding)
  expect_plain_batches<16, u8>(lists, padding)
  expect_plain_batches<64, u8>(lists, padding)
}

test "sequences that end at, before and after the edge of a block are woven whole" {
  lists =
    numbered([each(511, 512, 513, 1023, 1024, 1025, 1600, 2049), 512, each(1, 511, 512), 0, 17, 1])
  expect_plain_batches<1, Int>(lists, -1)
  expect_plain_batches<2, Int>(lists, -1)
  expect_plain_batches<17, Int>(lists, -1)
}

test "results come back in the original order, with the empty ones" {
  words: List<[u8]> = ["", "ab", "", "cdefgh", "ijk", ""]
  plan = Plan<2>.new(words)
  results = plan.separate(plan.weave(words, 'z').map(batch => [batch[0] - 32, batch[1] - 32]))
  expect results.slices().map(word => word.utf8_lossy()) == ["", "AB", "", "CDEFGH", "IJK", ""]
  expect results.count() == 6 and results.at(4).utf8_lossy() == "IJK"
  expect results.items.utf8_lossy() == "ABCDEFGHIJK" and results.offsets == [0, 0, 2, 2, 8, 11, 11]
}

test "results can have another type than the items" {
  words: List<[u8]> = ["a1", "22b"]
  plan = Plan<2>.new(words)
  results =
    plan.separate(plan.weave(words).map(batch => [batch[0].is_digit(), batch[1].is_digit()]))
  expect results.slices() == [[false, true], [true, true, false]]
}

fn expect_round_trip<n, T: Addable>(lists: [List<T>], padding: T) {
  sequences = lists.map(list => list[..])
  plan = Plan<n>.new(sequences)
  expect plan.separate(plan.weave(sequences, padding)).slices() == sequences
}

test "with no items, each sequence still gets its empty result" {
  expect_round_trip<8, Int>(numbered(List.filled(each(0, 1, 20), 0)), -1)
}

test "separating undoes weaving, for integers" (seed: u64, count: u8) {
  lists = numbered(uneven_lengths(seed, count))
  expect_round_trip<1, Int>(lists, -1)
  expect_round_trip<4, Int>(lists, -1)
  expect_round_trip<11, Int>(lists, -1)
  expect_round_trip<17, Int>(lists, -1)
}

test "separating undoes weaving, for bytes" (lists: List<List<u8>>, padding: u8) {
  expect_round_trip<2, u8>(lists, padding)
  expect_round_trip<16, u8>(lists, padding)
  expect_round_trip<64, u8>(lists, padding)
}

test "sequences that end at, before and after the edge of a block come back whole" {
  lists =
    numbered([each(511, 512, 513, 1023, 1024, 1025, 1600, 2049), 512, each(1, 511, 512), 0, 17, 1])
  expect_round_trip<1, Int>(lists, -1)
  expect_round_trip<2, Int>(lists, -1)
  expect_round_trip<17, Int>(lists, -1)
}

test "every size of piece is woven and comes back whole" {
  // Many short sequences make the pieces shorter.
  lists = numbered(List.filled_by(700, i => i * 37 % 700) + List.filled(each(0, 200), 1))
  expect_plain_batches<5, Int>(lists, -1)
  expect_round_trip<5, Int>(lists, -1)
}

test "a total that restarts at each start is the sum of its own sequence" (lists: List<List<i32>>) {
  sequences = lists.map(list => list[..])
  plan = Plan<4>.new(sequences)
  var totals = [0; 4], running = List<[Int; 4]>()
  for step, batch in plan.weave(sequences, padding: 99) {
    for lane in 0..4 {
      totals[lane] = batch[lane] + if has_lane(plan.starts(step), lane) { 0 } else { totals[lane] }
    }

    running.push(totals)
  }

  expect plan.last_results(running, if_empty: 0) == lists.map(list => list.sum(item => Int(item)))
}

test "each sequence gets its last result, or the one for an empty sequence" (seed: u64, count: u8) {
  lists = numbered(uneven_lengths(seed, count))
  sequences = lists.map(list => list[..])
  plan = Plan<11>.new(sequences)
  lasts = plan.last_results(plan.weave(sequences, padding: -1), if_empty: -2)
  expect lasts == lists.map(list => list.last() else -2)
}

// A test's CPU time is a count of calls and loop passes, so it's the same on every machine.
test "empty sequences beside a few long ones don't slow weaving down" {
  long = List.filled(8000, u8(7))
  sequences = List.filled_by(50_000, i => long[..if i < 8 { long.size } else { 0 }])
  plan = Plan<4>.new(sequences)
  limits = tasks.Limits { cpu: :total(50ms) }
  expect tasks.isolated(limits: limits, () => plan.weave(sequences))
    == List.filled(16_000, [u8(7); 4])
}

// A few long sequences, and a crowd of empty or tiny ones. So no average describes them both.
fn lopsided_lengths(edit rng: random.Rng, lane_count: Int) -> List<Int> {
  few = 1 + rng.below(3 * lane_count)
  (long, tiny) = (8000 / max(few, lane_count), rng.below(3))
  var lengths = List.filled_by(few, _ => long - rng.below(long / 2))
    + List.filled_by(rng.below(4000), _ => rng.below(tiny + 1))
  if rng.below(2) == 0 { rng.shuffle(edit lengths) }
  lengths
}

fn expect_linear_time<n>(edit rng: random.Rng) {
  lists = numbered(lopsided_lengths(edit rng, n))
  sequences = lists.map(list => list[..])
  plan = Plan<n>.new(sequences)
  limits = tasks.Limits { cpu: :total(1us * (sequences.size + plan.steps * n) / 4) }
  expect tasks.isolated(limits: limits, () => Plan<n>.new(sequences).steps) == plan.steps
  expect tasks.isolated(limits: limits, () => plan.fits(sequences))
  expect tasks.isolated(limits: limits, () => plan.placements().count())
    == lists.count(list => not list.is_empty())

  batches = tasks.isolated(limits: limits, () => plan.weave(sequences))
  expect tasks.isolated(limits: limits, () => plan.walk(sequences).map(step => step.batch))
    == batches
  expect tasks.isolated(limits: limits, () => plan.pass(sequences, 0, add_entries<n>))
    == lists.map(list => list.sum())
  entries = tasks.isolated(
    limits: limits,
    () => plan.pass_until(sequences, 0, (step, edit totals) => {
      add_entries(step, edit totals)
      :go_on
    }),
  )

  expect entries == lists.map(list => some(list.sum()))
  expect tasks.isolated(limits: limits, () => plan.separate(batches).items) == lists.flatten()
  expect tasks.isolated(limits: limits, () => plan.last_results(batches, if_empty: -2))
    == lists.map(list => list.last() else -2)
}

test "each call takes time in proportion to the sequences and the slots" (seed: u64) {
  var rng = random.new(seed)
  match rng.below(4) {
    0 => expect_linear_time<1>(edit rng)
    1 => expect_linear_time<2>(edit rng)
    2 => expect_linear_time<4>(edit rng)
    else => expect_linear_time<17>(edit rng)
  }
}

test "a walk gives each step's number, batch and masks, even after another has stopped early" {
  four = the_four()
  plan = Plan<2>.new(four)
  for step in plan.walk(four, padding: 9) {
    if step.number == 1 { break }
  }

  expect plan.walk(four, padding: 9).list() == [
    Step { number: 0, batch: [10, 1], starts: 3, valid: 3, ends: 0 },
    Step { number: 1, batch: [20, 2], starts: 0, valid: 3, ends: 2 },
    Step { number: 2, batch: [30, 5], starts: 2, valid: 3, ends: 2 },
    Step { number: 3, batch: [40, 9], starts: 0, valid: 1, ends: 1 },
  ]
}

test "values and their weights can be walked side by side" {
  values = the_four()
  weights: List<[Int]> = [[3, 4], [], [1, 0, 2, 1], [6]]
  plan = Plan<2>.new(values)
  var beside = plan.walk(weights), seen = List<[Int; 2]>(), total = 0
  for step in plan.walk(values) {
    other = beside.next() else panic("both walks have the plan's steps")
    seen.push(other.batch)
    for lane in 0..2 { total += step.batch[lane] * other.batch[lane] }
  }

  expect seen == [[1, 3], [0, 4], [2, 6], [1, 0]] and total == 151
  for _ in 0..2 { expect beside.next() is none }
}

test "with no items, a walk has no steps" {
  sequences = List<[u8]>.filled(each(0, 3), "")
  expect Plan<2>.new(sequences).walk(sequences).count() == 0
}

test "a walk that stops early doesn't weave the rest" {
  long = List.filled(200_000, u8(7))
  plan = Plan<64>.new([long[..]])
  limits = tasks.Limits { cpu: :total(50ms) }
  expect tasks.isolated(limits: limits, () => plan.walk([long[..]]).first()?.valid) == 1
}

test "a pass sets a lane to its sequence's starting value, and takes the result at its end" {
  four = the_four()
  plan = Plan<2>.new(four)
  var found = List<[Int; 2]>()
  results = plan.pass_from_each(four, [100, 200, 300, 400], padding: 9, (step, edit totals) => {
    found.push(totals)
    add_entries(step, edit totals)
  })

  expect found == [[300, 100], [310, 101], [330, 400], [360, 400]]
  expect results == [103, 200, 400, 405]
  expect plan.pass(four, 7, padding: 9, add_entries<2>) == [10, 7, 107, 12]
}

test "a pass keeps apart sequences that follow each other, even those of one item" {
  five = the_five()
  results = Plan<2>.new(five).pass_from_each(five, [9, 8, 7, 6, 5], (step, edit numbers) => {
    read_digits(step.batch, edit numbers)
  })

  expect results == [912, 834, 756, 67, 58]
}

test "one pass's results can be the next one's starting values" {
  heads: List<[u8]> = ["", "", "foo", "foo"]
  tails: List<[u8]> = ["a", "", "bar", ""]
  texts: List<[u8]> = ["a", "", "foobar", "foo"]
  begun = Plan<32>.new(heads).pass(heads, u32(2166136261), hash_entries<32>)
  expect begun == [2166136261, 2166136261, 2851307223, 2851307223]

  finished = Plan<32>.new(tails).pass_from_each(tails, begun, hash_entries<32>)
  expect finished == [3826002220, 2166136261, 3214735720, 2851307223]
  expect Plan<32>.new(texts).pass(texts, u32(2166136261), hash_entries<32>) == finished
}

test "with no items, a pass never calculates, and gives back the starting values" {
  initials = [4, 5, 6].first_items(each(0, 3))
  sequences = List<[u8]>.filled(initials.size, "")
  plan = Plan<2>.new(sequences)
  var calls = 0
  expect plan.pass_from_each(sequences, initials, (_, edit _) => { calls += 1 }) == initials
  expect plan.pass(sequences, 7, (_, edit _) => { calls += 1 }) == List.filled(initials.size, 7)
  expect calls == 0
}

// Notes a call that was made before a panic.
port Witness {
  see()
}

shared type FakeWitness {}

FakeWitness is Witness {
  fn see(self) {}
}

test "a panic in the calculation ends the pass" with Witness = FakeWitness {} {
  sim.allow_panics(1)
  four = the_four()
  plan = Plan<2>.new(four)
  expect tasks.isolated(() => plan.pass(four, 0, (step, edit _) => {
    Witness.see()
    if step.number == 1 { panic("the calculation went wrong") }
  })) fails tasks.StopReport { .. }

  expect Witness.see.calls.size == 2
}

type Way = walk | pass | pass_from_each | pass_until | pass_from_each_until

fn see(_step: Step<2, Int>, edit _running: [Int; 2]) { Witness.see() }

fn see_until_step_1(step: Step<2, Int>, edit _running: [Int; 2]) -> Flow {
  Witness.see()
  stop_if(step.number == 1)
}

fn expect_refusal_before_any_step(way: Way, plan: Plan<2>, sequences: [[Int]], initials: [Int]) {
  sim.allow_panics(1)
  expect tasks.isolated(() => {
    match way {
      :walk => for _ in plan.walk(sequences) { Witness.see() }
      :pass => _ = plan.pass(sequences, 0, see)
      :pass_from_each => _ = plan.pass_from_each(sequences, initials, see)
      :pass_until => _ = plan.pass_until(sequences, 0, see_until_step_1)
      :pass_from_each_until => _ = plan.pass_from_each_until(sequences, initials, see_until_step_1)
    }
  }) fails tasks.StopReport { .. }

  expect Witness.see never called
}

test "a walk and a pass refuse a misfit before any batch is seen" with Witness = FakeWitness {} {
  misfits: List<List<[Int]>> = [
    [[1, 2], [], [10, 20, 30, 40], [5, 6]],
    [[1, 2], [3], [10, 20, 30, 40], [5]],
    [[1, 2], [], [10, 20, 30, 40], []],
    [[1, 2], [], [10, 20, 30, 40], [5], []],
    [],
  ]
  sequences = misfits[each(0..misfits.size)]
  plan = Plan<2>.new(the_four())
  expect_refusal_before_any_step(each(Way.all), plan, sequences, List.filled(sequences.size, 0))
}

test "a misfit is refused even if the pass would stop before it" with Witness = FakeWitness {} {
  misfits: List<[Int]> = [[1, 2], [3, 4], [5, 6], [7], [8, 9]]
  expect_refusal_before_any_step(each(Way.all), Plan<2>.new(the_five()), misfits, [9, 8, 7, 6, 5])
}

test "a pass refuses too few or too many starting values before any batch is seen"
    with Witness = FakeWitness {} {
  way = each(Way.pass_from_each, :pass_from_each_until)
  sequences = if each(true, false) { the_four() } else { the_five() }
  initials = List.filled(each(0, 1, sequences.size - 1, sequences.size + 1), 0)
  expect_refusal_before_any_step(way, Plan<2>.new(sequences), sequences, initials)
}

fn expect_plain_pass<n>(lists: [List<Int>]) {
  sequences = lists.map(list => list[..])
  (steps, initials) = (plain_steps<n, Int>(sequences, -1), first_digests(lists.size))
  var seen = List<Step<n, Int>>()
  results = Plan<n>.new(sequences).pass_from_each(sequences, initials, -1, (step, edit digests) => {
    seen.push(step)
    digest_entries(step, edit digests)
  })

  expect seen == steps
  expect results.map(digest => some(digest)) == plain_digests(sequences, initials, steps)
}

test "a pass sees each step once, and gives what a plain loop over each sequence does" (
  seed: u64,
  count: u8,
) {
  lists = numbered(uneven_lengths(seed, count))
  expect_plain_pass<1>(lists)
  expect_plain_pass<4>(lists)
  expect_plain_pass<17>(lists)
}

test "a pass fills some of 64 lanes, all of them, or each more than once" {
  (count, spread) = (each(1, 63, 64, 65, 200), each(1, 9))
  expect_plain_pass<64>(numbered(List.filled_by(count, i => 1 + i % spread)))
}

// Returns the number of calls, and the entries.
fn digits_of_five(plan: Plan<2>, stop_at: Int?) -> (Int, List<Int?>) {
  var calls = 0
  entries = plan.pass_from_each_until(the_five(), [9, 8, 7, 6, 5], (step, edit numbers) => {
    calls += 1
    read_digits(step.batch, edit numbers)
    stop_if(step.number == stop_at)
  })

  (calls, entries)
}

test "the call that says stop counts in full and is the last, and the plan can be used again" {
  plan = Plan<2>.new(the_five())
  expect digits_of_five(plan, stop_at: 1) == (2, [912, 834, none, none, none])
  expect digits_of_five(plan, stop_at: none) == (4, [912, 834, 756, 67, 58])
  expect digits_of_five(plan, stop_at: 3) == (4, [912, 834, 756, 67, 58])
}

test "a sequence that was begun but not finished has none" {
  expect digits_of_five(Plan<2>.new(the_five()), stop_at: 2) == (3, [912, 834, none, 67, none])
}

fn totals_until(sequences: [[Int]], initial: Int, stop_at: Int) -> List<Int?> {
  Plan<2>.new(sequences).pass_until(sequences, initial, (step, edit totals) => {
    add_entries(step, edit totals)
    stop_if(step.number == stop_at)
  })
}

test "an empty sequence has its starting value even when the pass stops" {
  expect totals_until([[20], [], [1, 2, 3], [7], [4, 5], [8], []], 100, stop_at: 2)
    == [120, 100, 106, none, 109, none, 100]
}

test "a result that equals its starting value isn't mistaken for none" {
  expect totals_until([[0], [0], [0]], 0, stop_at: 0) == [0, 0, none]
}

test "a result that is itself none isn't mistaken for having none" {
  sequences: List<[Int]> = [[5], [0], [6], []]
  initial: Int? = none
  entries = Plan<2>.new(sequences).pass_until(sequences, initial, (step, edit found) => {
    for lane in 0..2 {
      if step.batch[lane] > 0 { found[lane] = step.batch[lane] }
    }

    :stop
  })

  expect entries == [some(some(5)), some(none), none, some(none)]
}

test "a search stops at the first key that has a hash" {
  keys: List<[u8]> = ["a", "bar", "b", "foo"]
  var calls = 0
  hashes = Plan<2>.new(keys).pass_until(keys, u32(2166136261), (step, edit running) => {
    calls += 1
    hash_entries(step, edit running)
    for lane in 0..2 {
      if has_lane(step.ends, lane) and running[lane] == 2851307223 { return :stop }
    }

    :go_on
  })

  expect calls == 3 and hashes == [none, 1991736602, none, 2851307223]
}

test "with no items, a calculation that would stop at once is never called" {
  initials = [4, 5, 6].first_items(each(0, 3))
  sequences = List<[u8]>.filled(initials.size, "")
  plan = Plan<2>.new(sequences)
  var calls = 0
  entries = plan.pass_from_each_until(sequences, initials, (_, edit _) => {
    calls += 1
    :stop
  })

  expect calls == 0 and entries == initials.map(initial => some(initial))
}

test "a calculation that never says stop gets what a pass gives, even if it mixes the lanes" (
  lists: List<List<Int>>,
  initial: Int,
  padding: Int,
) {
  sequences = lists.map(list => list[..])
  plan = Plan<5>.new(sequences)
  expect plan.pass_until(sequences, initial, padding, mix_and_go_on<5>)
    == plan.pass(sequences, initial, padding, mix_lanes<5>).map(value => some(value))

  initials = List.filled_by(lists.size, i => initial +% i)
  expect plan.pass_from_each_until(sequences, initials, padding, mix_and_go_on<5>)
    == plan.pass_from_each(sequences, initials, padding, mix_lanes<5>).map(value => some(value))
}

test "a pass that stops early doesn't weave the rest" {
  long = List.filled(200_000, u8(7))
  sequences: List<[u8]> = [long[..], "a"]
  plan = Plan<64>.new(sequences)
  limits = tasks.Limits { cpu: :total(50ms) }
  expect tasks.isolated(limits: limits, () => plan.pass_until(sequences, 0, (_, edit _) => :stop))
    == [none, 0]
}

fn read_text(step: Step<32, u8>, edit numbers: [Int; 32]) {
  read_digits(arrays.map(step.batch, byte => Int(byte - '0')), edit numbers)
}

test "timestamps are read whether or not they fill the last batches" {
  numbers = List.filled_by(each(1000, 1024), i => 1_700_000_000_000 + i)
  texts = numbers.map(number => "{number}")
  sequences = texts.map(text => text.bytes)
  plan = Plan<32>.new(sequences)
  expect plan.pass(sequences, 0, padding: '0', read_text) == numbers

  entries = plan.pass_until(sequences, 0, padding: '0', (step, edit running) => {
    read_text(step, edit running)
    :go_on
  })

  expect entries == numbers.map(number => some(number))
}

fn numbers_of<n>(digits: [[Int]], padding: Int = 0) -> List<Int> {
  Plan<n>.new(digits)
    .pass(digits, 0, padding, (step, edit numbers) => { read_digits(step.batch, edit numbers) })
}

test "a number that fits doesn't overflow in its lane's padding" {
  digits = List<[Int]>.filled(3, [1, 2, 3, 4, 5, 6, 7, 8, 9, 0, 1, 2])
  expected = List.filled(3, 123_456_789_012)
  expect numbers_of<1>(digits) == expected and numbers_of<2>(digits) == expected
  expect numbers_of<3>(digits) == expected and numbers_of<4>(digits) == expected
}

test "padding begins once from a starting value, which in an unused lane is the first sequence's" {
  sequences: List<[Int]> = [[], [5], [1, 2, 3, 4]]
  plan = Plan<3>.new(sequences)
  var found = List<[Int; 3]>()
  results = plan.pass_from_each(sequences, [10, 20, 30], padding: 9, (step, edit totals) => {
    found.push(totals)
    add_entries(step, edit totals)
  })

  expect found == [[30, 20, 10], [31, 20, 19], [33, 29, 28], [36, 38, 37]]
  expect results == [10, 25, 40]

  found.clear()
  entries = plan.pass_from_each_until(sequences, [10, 20, 30], padding: 9, (step, edit totals) => {
    found.push(totals)
    add_entries(step, edit totals)
    stop_if(step.number == 1)
  })

  expect found == [[30, 20, 10], [31, 20, 19]] and entries == [10, 25, none]
}

fn expect_plain_found<n>(lists: [List<Int>]) {
  sequences = lists.map(list => list[..])
  plan = Plan<n>.new(sequences)
  initials = List.filled_by(lists.size, i => 100 + i)
  var found = List<[Int; n]>(), found_until = List<[Int; n]>()
  _ = plan.pass_from_each(sequences, initials, -1, (step, edit running) => {
    found.push(running)
    mix_lanes(step, edit running)
  })

  _ = plan.pass_from_each_until(sequences, initials, -1, (step, edit running) => {
    found_until.push(running)
    mix_and_go_on(step, edit running)
  })

  expected = plain_found(plan, sequences, initials)
  expect found == expected and found_until == expected
}

test "a calculation finds the right value in every lane, padded or not" (seed: u64, count: u8) {
  lists = numbered(uneven_lengths(seed, count))
  expect_plain_found<5>(lists)
  expect_plain_found<17>(lists)
}

// README.md's search. It returns the number of calls, and the entries.
fn search(keys: [[u8]], wanted: u32) -> (Int, List<u32?>) {
  var calls = 0
  hashes = Plan<32>.new(keys).pass_until(keys, u32(2166136261), (step, edit running) => {
    calls += 1
    hash_entries(step, edit running)
    matching = masks.bitmask_x32(lane => running[lane] == wanted)
    stop_if((matching & step.ends) != 0)
  })

  (calls, hashes)
}

test "of two keys with the same hash, a search finds the one that finishes first" {
  expect search(["costarring", "liquid"], 1582148253) == (6, [none, 1582148253])
}

test "a search doesn't stop for an empty key" {
  expect search(["", "foo"], 2166136261) == (3, [2166136261, 2851307223])
}

test "the longest sequences go first, so a late stop may leave no results" {
  sequences: List<[Int]> = [[7], [1, 2, 3], [4, 5, 6]]
  expect totals_until(sequences, 0, stop_at: 1) == [none, none, none]
  expect totals_until(sequences, 0, stop_at: 2) == [none, 6, 15]
}

test "enough padding can overflow a calculation by itself, unless it's harmless" {
  sim.allow_panics(1)
  zeros = List.filled(21, 0)
  expect numbers_of<2>([zeros[..19], [1]], padding: 9) == [0, 1]
  expect tasks.isolated(() => numbers_of<2>([zeros, [1]], padding: 9)) fails tasks.StopReport {
    reason: :panic,
    ..,
  }

  expect numbers_of<2>([zeros, [1]], padding: 0) == [0, 1]
}

test "separated results can go straight back into their plan" {
  four = the_four()
  plan = Plan<2>.new(four)
  doubled = plan.separate(plan.weave(four, padding: 9).map(batch => [2 * batch[0], 2 * batch[1]]))
  expect plan.weave(doubled.slices(), padding: 9) == [[20, 2], [40, 4], [60, 10], [80, 9]]
  expect plan.pass(doubled.slices(), 0, padding: 9, add_entries<2>) == [6, 0, 200, 10]
}

test "two lanes that stick out far are totaled and walked to their ends" {
  ones = List.filled(300_001, 1)
  sequences: List<[Int]> = [ones[1..], [7], ones]
  plan = Plan<8>.new(sequences)
  expect "{plan.fullness()}" == "600002 of 2400008 slots filled (25.0%)"
  expect plan.pass(sequences, 0, padding: 9, add_entries<8>) == [300_000, 7, 300_001]
  expect plan.walk(sequences, padding: 9).filter(step => step.ends != 0) == [
    Step { number: 0, batch: [1, 1, 7, 9, 9, 9, 9, 9], starts: 7, valid: 7, ends: 4 },
    Step { number: 299_999, batch: [1, 1, 9, 9, 9, 9, 9, 9], starts: 0, valid: 3, ends: 2 },
    Step { number: 300_000, batch: [1, 9, 9, 9, 9, 9, 9, 9], starts: 0, valid: 1, ends: 1 },
  ]
}
