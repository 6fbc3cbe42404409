# loom
loom is a Stet package for running one calculation over many short sequences at once, such as
hashing a million keys. It puts the sequences side by side in the lanes of a vector, and starts a
new one in each lane as the last one ends, so that little of the gain is lost to padding.

Here nine words, one of them empty, share four lanes. A capital marks a start, and a dot is padding.
Each column is a *batch*, and its position is its *step*.

    lane 0  Herringbone
    lane 1  ShuttleYarn
    lane 2  FoobarWeft.
    lane 3  TwillWarpA.
    42 of 44 slots filled (95.4%)

Sequences are placed longest first, each in the least loaded lane, and each stays whole and in
order. Results come back in your original order, including those of empty sequences.

## Getting a result for each sequence
Add the package to your project with `stet add PATH/TO/loom me/loom`. Then save this as hash.stet
there, and run it with `stet run hash.stet`. It makes a *plan* for 32 lanes, and hashes four keys in
a *pass*.

```stet
import me/loom { Plan }

fn main() {
  keys: List<[u8]> = ["a", "", "foobar", "foo"]
  plan = Plan<32>.new(keys)
  hashes = plan.pass(keys, u32(2166136261), (step, edit running) => {
    for lane in 0..32 { running[lane] = (running[lane] ^ step.batch[lane]) *% 16777619 }
  })

  Console.print("{hashes}")  // [3826002220, 2166136261, 3214735720, 2851307223]
}
```

A pass keeps a running value for each lane, and calls your calculation once for each step, in order,
to update them all. Before the call, each lane in which a sequence starts is set to its starting
value. After it, each lane in which one ends gives that sequence's result. An empty sequence's
result is its starting value. Running values can have any plain type, and the calculation may keep
state of its own. `stet build` compiles it for vector instructions.

- **Sequences** are slices of bytes or integers, so planning copies none of your items. Make them
  with `lists.map(list => list[..])` or `words.map(word => word.bytes)`.
- **Lanes** number from 1 to 64. Choose enough to fill a vector, which is at least 16 for bytes.
  Nothing is split, so a sequence that's longer than a lane's fair share leaves the others padded.
- **Padding** comes after all of a lane's items, and is 0 unless you choose. Your calculation runs
  on it too, and the results are dropped. It begins from the starting value of the lane's last
  sequence, or of your first if the lane has none, and goes on from whatever you leave.
- **Padding can make a calculation panic,** as twenty 9s would overflow one that reads digits. So
  choose a padding that's harmless from the starting value, or test `step.valid`.

## Stopping early
With `pass_until`, your calculation ends each call with `:go_on` or `:stop`. This search stops at
its first match.

```stet
import masks
import me/loom { Plan }

fn main() {
  keys: List<[u8]> = ["a", "", "foobar", "foo"]
  wanted: u32 = 2851307223
  hashes = Plan<32>.new(keys).pass_until(keys, u32(2166136261), (step, edit running) => {
    for lane in 0..32 { running[lane] = (running[lane] ^ step.batch[lane]) *% 16777619 }
    matching = masks.bitmask_x32(lane => running[lane] == wanted)
    if (matching & step.ends) != 0 { :stop } else { :go_on }
  })

  // The entries are 3826002220, 2166136261, none and 2851307223.
  if hashes.find(wanted) is some(key) { Console.print("key {key}") }  // key 3
}
```

The call that says stop counts in full, and is the last. Each sequence gets its result, or none if
the pass didn't reach its last item. A pass that has stopped can't be taken up again.

The longest sequences go first, so the first match to finish needn't be the first in your list, and
even a late stop may leave few results, or none. An empty sequence always gets its starting value.
Your calculation never sees it, so a search doesn't stop for an empty key.

## Running the loop yourself
A *walk* gives you the same steps. You can leave it at any of them, or go through two sets of
sequences side by side.

```stet
import me/loom { Plan }

fn main() {
  values: List<[Int]> = [[1, 2], [], [10, 20, 30, 40], [5]]
  weights: List<[Int]> = [[3, 4], [], [1, 0, 2, 1], [6]]
  plan = Plan<2>.new(values)
  var beside = plan.walk(weights), total = 0
  for step in plan.walk(values) {
    other = beside.next() else panic("both walks have the plan's steps")
    for lane in 0..2 { total += step.batch[lane] * other.batch[lane] }
  }

  Console.print("{total}")  // 151
}
```

To get a result for every item, *weave* all of the batches, calculate, and *separate* the results.

```stet
import me/loom { Plan, has_lane }

fn main() {
  sequences: List<[Int]> = [[1, 2], [], [10, 20, 30, 40], [5]]
  plan = Plan<2>.new(sequences)

  // A running total in each lane, which begins again at each start.
  var totals = [0; 2], results = List<[Int; 2]>()
  for step, batch in plan.weave(sequences) {
    starts = plan.starts(step)
    for lane in 0..2 {
      totals[lane] = batch[lane] + if has_lane(starts, lane) { 0 } else { totals[lane] }
    }

    results.push(totals)
  }

  Console.print("{plan.separate(results).slices()}")  // [[1, 3], [], [10, 30, 60, 100], [5]]
  Console.print("{plan.last_results(results, if_empty: 0)}")  // [3, 0, 100, 5]
  Console.print("{plan.fullness()}")  // 7 of 8 slots filled (87.5%)
}
```

For speed, put a loop over a walk or over batches in a `simd fn`, as bench/search.stet does.

## The calls
A plan depends only on the lengths, so it takes any sequences that have those lengths in that order.

| Call | What it gives |
|-|-|
| `Plan<n>.new(sequences)` | A plan. Its `steps` is the number of batches, and `loads` has the number of items in each lane. |
| `plan.pass(sequences, initial, padding, calculate)` | A result for each sequence. `calculate` gets a `Step`, and edits an `[R; n]`. |
| `plan.pass_until(…)` | An `R?` for each sequence. Its `calculate` returns a `Flow`. |
| `plan.pass_from_each(…)`, `plan.pass_from_each_until(…)` | The same, from a list with a starting value for each sequence, such as an earlier pass's results. |
| `plan.walk(sequences, padding)` | Each `Step`, with its `number`, its `batch`, and its masks `starts`, `valid` and `ends`. |
| `plan.weave(sequences, padding)` | A `[T; n]` for each step. |
| `plan.starts(step)`, `plan.valid(step)`, `plan.ends(step)` | A mask of the lanes that hold a first item, any item, or a last item. Bit k is lane k, and `has_lane(mask, k)` reads it. |
| `plan.separate(results)` | Each sequence's results, of any plain type. Read them by `at(i)`, `count()` and `slices()`, or as flat `items` and `offsets`. |
| `plan.last_results(results, if_empty)` | Only each sequence's last result. |
| `plan.fits(sequences)` | Whether they have the planned lengths. |
| `plan.fullness()` | The number of `items` and of `slots`, and their `fraction()`. |
| `plan.placements()` | The `sequence`, `length`, `lane` and `start` of each one that isn't empty, in the order that they start. Its `end()` is the step after its last item. |

A call panics in these cases, and a walk or a pass does so before its first step:
- The number of lanes isn't from 1 to 64, or the sequences have more than 2^47 items.
- The sequences don't fit the plan.
- There isn't one batch of results for each step, or one starting value for each sequence.
- A step, a lane or an index is out of range.

## Choosing a way
This is the hash above, in 32 lanes on one core of an AMD EPYC. The times leave out planning, and
the memory is the whole program's peak. bench/hashing.stet measures these on your machine.

| Keys | A pass | Weaving, then `last_results` | A plain loop |
|-|-:|-:|-:|
| 256 MB, of up to 300 bytes | 71 ms, 372 MB | 159 ms, 1,646 MB | 307 ms, 291 MB |
| 32 MB, of up to 16 bytes | 65 ms, 153 MB | 74 ms, 297 MB | 65 ms, 114 MB |
| One of 20 MB, and 100,000 of up to 300 bytes | 89 ms, 46 MB | 303 ms, 3,246 MB | 44 ms, 38 MB |

- **A plain loop** is as good for a cheap calculation on keys of a few bytes, and better when one
  sequence leaves the other lanes padded, which `fullness` shows.
- **A walk** weaves a few batches at a time, in up to about 300 KB for bytes and 2 MB for Ints.
- **A pass** adds one result for each sequence to that. One that can stop takes up to 1.7 times as
  long on keys of a few bytes. It weaves no further after a stop, but however early that comes, it
  still checks every length and makes every entry.
- **Weaving** holds every batch, padding included. It can take up to a third less time than a pass
  on tiny keys whose batches fit in the cache. `separate` can take four times as long if most of
  the items are in a few long sequences that are scattered among millions of short or empty ones.

Each way but the plain loop needs a plan. However uneven the lengths are, a plan in 32 lanes or more
takes at most about half a byte for each item, beyond 8 bytes for each sequence and a few
megabytes, even while it's being made. With fewer lanes, its masks alone take about 8 / n bytes for
each item.

From about 16,000 sequences, 16,000 steps or 250,000 slots, a call may share its work among the
cores, and gives the same answers on any number of them. `STET_CORES` limits how many.

## What's proved
These hold for any sequences, however the work is divided among cores. The claims are in loom.stet
and proved.stet.

- **Placing.** Each sequence that isn't empty is placed once, longest first, at the end of the lane
  that's least loaded then. Ties go to the earlier sequence and the lower lane. `placements` lists
  just those places, `loads` counts their items, and `steps` is the greatest load.
- **Weaving.** Each sequence is whole and in order in its lane, and every other entry is your
  padding. No batch is all padding, and no item follows padding in its lane.
- **Masks.** They mark just the first items, the items and the last items, and never padding.
- **Walks.** A walk gives just the batches and masks that `weave` and the plan give, each once and
  in order.
- **Passes.** The calculation gets each step of a walk, once and in order. In every lane, padded or
  not, it finds the value that's described above. A result is what it left at that sequence's last
  item, never a neighbor's value or padding's.
- **Stopping.** A pass makes no more calls once it has noticed a `:stop`. A sequence gets its result
  if it's empty or its last item was reached, and otherwise none. With no stop, each gets its
  result.
- **Results.** `separate` and `last_results` give each sequence the results from its own entries, in
  your order. An empty one gets an empty result, or `if_empty`. So separating undoes weaving.
- **Fullness.** Its `items` is the sum of your lengths, its `slots` is steps times lanes, and
  `fraction` is their ratio to within rounding. The percentage is rounded down, and is 100 just when
  there's no padding.
- **Panics.** `fits` is true just when every length is as planned, and `weave`, a walk and a pass
  refuse all other sequences. A call only panics as listed above, or if your calculation does.

The proofs rely on Stet's compiler and the claims of its standard library. They say nothing about
time, or running out of memory.

They cover every call for these shapes, which don't include the 2 lanes of the examples above:

| Items | Lanes | Results |
|-|-|-|
| u8 | 32 and 64 | u8 and u32 |
| u16 | 12 | u16 |
| u32 | 16 | u32 |
| Int | 1, 4 and 17 | Int |

To prove another, add a line such as `call_everything<2, Int>(numbers, 0, last)` at the end of
proved.stet's last function, and run `stet prove --thorough proved.stet` in this folder. On four
cores that takes about 10 minutes the first time, and then about 2 for each shape that you add. You
can also put a claim like those in that file on a function of your own.

`stet add` reports about 100 unproved guards, since it doesn't use the long proofs. They stay in the
compiled code, but those proofs show that they pass for these shapes. Every loop is proved to end.

## What's only tested
- The rules of a pass are proved of a record of its calls, whatever values your calculation leaves
  and wherever it stops. That the record matches the real calls is only tested. So is that a pass
  notices your `:stop`, never takes `:go_on` for one, and makes no call before it refuses its input.
- Only tests compare two runs, to show that `pass_until` gives what `pass` does if it never stops.
- Limits on time and memory are only tested. Each call takes time in proportion to the sequences
  plus the slots, and a walk or a pass that stops early doesn't weave the rest.
- Other shapes, and the real vector instructions and threads, are tested against plain versions, on
  generated inputs and on millions of uneven sequences.
- A `Fullness` as text and a placement's `end()` are only tested.

## Working on the package
Start with core/README.md, which explains the code. `stet run demo/main.stet` draws the picture
above.

- `stet test` runs the tests. Those of the public calls are in tests/.
- `stet test --scripts` also runs the scripts in test/, which check large inputs and memory with the
  programs in checks/ and bench/. slow/speed.sh checks the speed of a pass.
- `stet prove --thorough` proves everything, which takes 20 to 30 minutes the first time.
- The programs in bench/ give timings, as in `stet build bench/main.stet -o tmp/bench && tmp/bench`.
  They share the helpers in support/ with those in checks/.
