// What a calculation finds in padding, in every kind of pass.
import loom { Plan, Step }
import sim
import tasks
import ./helpers {
  add_entries, mix_and_go_on, mix_lanes, numbered, read_digits, stop_if, uneven_lengths,
}
import ./plain { plain_found }

test "padding begins once from a starting value, which in an unused lane is the first sequence's" {
  sequences: List<[Int]> = [[], [5], [1, 2, 3, 4]]
  plan = Plan<3>.new(sequences)
  var found = List<[Int; 3]>()
  results = plan.pass_from_each(sequences, [10, 20, 30], padding: 9, (step, edit totals) => {
    found.push(totals)
    add_entries(step, edit totals)
  })

  expect found == [[30, 20, 10], [31, 20, 19], [33, 29, 28], [36, 38, 37]]
  expect results == [10, 25, 40]

  found.clear()
  entries = plan.pass_from_each_until(sequences, [10, 20, 30], padding: 9, (step, edit totals) => {
    found.push(totals)
    add_entries(step, edit totals)
    stop_if(step.number == 1)
  })

  expect found == [[30, 20, 10], [31, 20, 19]] and entries == [10, 25, none]
}

fn expect_plain_found<n>(lists: [List<Int>]) {
  sequences = lists.map(list => list[..])
  plan = Plan<n>.new(sequences)
  initials = List.filled_by(lists.size, i => 100 + i)
  var found = List<[Int; n]>(), found_until = List<[Int; n]>()
  _ = plan.pass_from_each(sequences, initials, -1, (step, edit running) => {
    found.push(running)
    mix_lanes(step, edit running)
  })

  _ = plan.pass_from_each_until(sequences, initials, -1, (step, edit running) => {
    found_until.push(running)
    mix_and_go_on(step, edit running)
  })

  expected = plain_found(plan, sequences, initials)
  expect found == expected and found_until == expected
}

test "a calculation finds the right value in every lane, padded or not" (seed: u64, count: u8) {
  lists = numbered(uneven_lengths(seed, count))
  expect_plain_found<5>(lists)
  expect_plain_found<17>(lists)
}

fn read_text(step: Step<32, u8>, edit numbers: [Int; 32]) {
  var digits = [0; 32]
  for lane in 0..32 { digits[lane] = step.batch[lane] - '0' }
  read_digits(digits, edit numbers)
}

test "timestamps are read whether or not they fill the last batches" {
  numbers = List.filled_by(each(1000, 1024), i => 1_700_000_000_000 + i)
  texts = numbers.map(number => "{number}")
  sequences = texts.map(text => text.bytes)
  plan = Plan<32>.new(sequences)
  expect plan.pass(sequences, 0, padding: '0', read_text) == numbers

  entries = plan.pass_until(sequences, 0, padding: '0', (step, edit running) => {
    read_text(step, edit running)
    :go_on
  })

  expect entries == numbers.map(number => some(number))
}

fn numbers_of<n>(digits: [[Int]], padding: Int = 0) -> List<Int> {
  plan = Plan<n>.new(digits)
  plan.pass(digits, 0, padding, (step, edit numbers) => read_digits(step.batch, edit numbers))
}

test "a number that fits doesn't overflow in its lane's padding" {
  digits = List<[Int]>.filled(3, [1, 2, 3, 4, 5, 6, 7, 8, 9, 0, 1, 2])
  expected = List.filled(3, 123_456_789_012)
  expect numbers_of<1>(digits) == expected and numbers_of<2>(digits) == expected
  expect numbers_of<3>(digits) == expected and numbers_of<4>(digits) == expected
}

test "enough padding can overflow a calculation by itself, unless it's harmless" {
  sim.allow_panics(1)
  zeros = List.filled(21, 0)
  expect numbers_of<2>([zeros[..19], [1]], padding: 9) == [0, 1]
  expect tasks.isolated(() => numbers_of<2>([zeros, [1]], padding: 9)) fails tasks.StopReport {
    reason: :panic,
    ..,
  }

  expect numbers_of<2>([zeros, [1]], padding: 0) == [0, 1]
}
