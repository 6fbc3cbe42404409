// Times a caller that finds running totals, on four kinds of sequence. Each kind is given once
// whole and once in pages, and all of that is done five times.
import loom { Plan, has_lane }
import random
import ../support/cutting { cut_to_lengths }
import ../support/measuring { milliseconds }

const rounds = 5
const page_size = 1000

type Stage = plan | weave | total | separate | last

// Adds up the time that each stage takes.
type Stopwatch { since: MonotonicTime, times: [Duration; 5] = [0s; 5] }

fn Stopwatch.finish(edit self, stage: Stage) {
  now = Clock.monotonic()
  @times[Int(stage)] += now - replace(edit @since, now)
}

simd fn running_totals<n, T: Plain, R: Addable>(
  plan: Plan<n>,
  batches: [[T; n]],
  widen: fn(T) -> R,
) -> List<[R; n]> {
  zero: R = 0
  var totals = [zero; n], results = List<[R; n]>()
  results.reserve_exact(batches.size)
  for step, batch in batches {
    (starts, valid) = (plan.starts(step), plan.valid(step))
    for lane in 0..n {
      so_far = if has_lane(starts, lane) { zero } else { totals[lane] }
      totals[lane] = so_far + if has_lane(valid, lane) { widen(batch[lane]) } else { zero }
    }

    results.push(totals)
  }

  results
}

// Returns the last sequence's total, as each of the two calls gave it.
fn total_page<n, T: Addable, R: Addable>(
  sequences: [[T]],
  widen: fn(T) -> R,
  edit watch: Stopwatch,
) -> (R, R) {
  plan = Plan<n>.new(sequences)
  watch.finish(:plan)
  batches = plan.weave(sequences)
  watch.finish(:weave)
  results = running_totals(plan, batches, widen)
  watch.finish(:total)
  separated = plan.separate(results)
  watch.finish(:separate)
  lasts = plan.last_results(results, if_empty: 0)
  watch.finish(:last)
  (separated.at(sequences.size - 1).last() else 0, lasts[sequences.size - 1])
}

data WrongTotal { kind: Text }

fn column(time: Duration) -> Text { milliseconds(time).pad_start(9) }

// Prints the time that each stage took, over all of the rounds, and returns their sum.
fn time_kind<n, T: Addable, R: Addable>(
  kind: Str,
  lengths: [Int],
  next_item: fn() -> T,
  widen: fn(T) -> R,
) -> Duration {
  items = List.filled_by(lengths.sum(), _ => next_item())
  sequences = cut_to_lengths(items, lengths)
  var sum = 0s
  for size in [sequences.size, page_size] {
    var watch = Stopwatch { since: Clock.monotonic() }
    for _ in 0..rounds {
      for page in sequences.chunks(size) {
        expected = page[page.size - 1].sum(item => widen(item))
        if total_page<n, T, R>(page, widen, edit watch) != (expected, expected) {
          fail WrongTotal { kind }
        }
      }
    }

    name = "{kind}, {if size == page_size { "in pages" } else { "whole" }}"
    Console.print(name.pad_end(16) + watch.times.map(column).join(""))
    sum += watch.times.sum()
  }

  sum
}

fn line_length(edit rng: random.Rng) -> Int {
  if rng.below(100) == 0 { 81 + rng.below(1920) } else { 10 + rng.below(71) }
}

fn main() {
  var rng = random.new(1), sum = 0s
  Console.print("ms".pad_end(16) + Stage.all.map(stage => stage.name.pad_start(9)).join(""))

  var lengths = List.filled_by(4_000_000, _ => rng.below(17))
  sum += time_kind<32, u8, u32>("words", lengths, () => u8('a' + rng.below(26)), byte => byte)
  lengths = List.filled_by(1_000_000, _ => line_length(edit rng))
  sum += time_kind<64, u8, u32>("lines", lengths, () => u8(' ' + rng.below(95)), byte => byte)
  lengths = List.filled_by(200_000, _ => 30 + rng.below(271))
  sum += time_kind<32, u8, u32>("reads", lengths, () => "ACGT"[rng.below(4)], byte => byte)
  lengths = List.filled_by(500_000, _ => rng.below(65))
  sum += time_kind<16, i32, Int>("lists", lengths, () => i32.wrap(rng.below(1 << 32)), n => n)

  Console.print("in all".pad_end(16) + column(sum))
}
