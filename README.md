# loom
Weaves sequences of different lengths into full vector batches, so that you can work on many short
sequences side by side without losing the gain to padding. Each lane starts a new sequence as its
last one ends. Here nine words, one of them empty, share four lanes. A capital marks a start, a dot
is padding, and each column is one batch.

    lane 0  Herringbone
    lane 1  ShuttleYarn
    lane 2  FoobarWeft.
    lane 3  TwillWarpA.
    42 of 44 slots filled (95.4%)

Sequences are placed longest first, each in the least loaded lane, and each stays whole and in order.
Results come back in your original order, including those of empty sequences.

## Using it
Add the package with `stet add PATH/TO/loom me/loom`. For one result from each sequence, such as a
hash, a total or a score, make a plan and run a pass:

```stet
import me/loom { Plan }

fn main() {
  keys: List<[u8]> = ["a", "", "foobar", "foo"]
  plan = Plan<32>.new(keys)
  hashes = plan.pass(keys, u32(2166136261), (step, edit running) => {
    for lane in 0..32 { running[lane] = (running[lane] ^ step.batch[lane]) *% 16777619 }
  })

  Console.print("{hashes}")  // [3826002220, 2166136261, 3214735720, 2851307223]
}
```

A pass keeps a running value for each lane, of any plain type, and calls your calculation once for
each step, in order, to update them all. Before the call, each lane in which a sequence starts is set
to its starting value. After it, each lane in which one ends gives that sequence's result. An empty
sequence's result is its starting value. The calculation may keep state of its own, and is compiled
for vector instructions.

The sequences are slices of bytes or integers, so planning copies none of your items. Make them with
`lists.map(list => list[..])` or `words.map(word => word.bytes)`.

With `pass_until`, your calculation ends each call with `:go_on` or `:stop`. This search stops at its
first match:

```stet
import masks
import me/loom { Plan }

fn main() {
  keys: List<[u8]> = ["a", "", "foobar", "foo"]
  wanted: u32 = 2851307223
  hashes = Plan<32>.new(keys).pass_until(keys, u32(2166136261), (step, edit running) => {
    for lane in 0..32 { running[lane] = (running[lane] ^ step.batch[lane]) *% 16777619 }
    matching = masks.bitmask_x32(lane => running[lane] == wanted)
    if (matching & step.ends) != 0 { :stop } else { :go_on }
  })

  // The entries are 3826002220, 2166136261, none and 2851307223.
  if hashes.find(wanted) is some(key) { Console.print("key {key}") }  // key 3
}
```

The call that says stop counts in full, and is the last. You get an entry for each sequence, which
is its result, or none if the pass didn't reach its last item. An empty sequence needs no step, so it
always has its starting value, and your calculation never sees it. Sequences start longest first, so
the first match to finish needn't be the first in your list, and a search doesn't stop for an empty
key.

A pass that has stopped can't be taken up again. Since the longest sequences go first, even a late
stop may leave few results, or none.

A walk gives you the same steps. You can stop at any of them, or go through two sets side by side:

```stet
import me/loom { Plan }

fn main() {
  values: List<[Int]> = [[1, 2], [], [10, 20, 30, 40], [5]]
  weights: List<[Int]> = [[3, 4], [], [1, 0, 2, 1], [6]]
  plan = Plan<2>.new(values)
  var beside = plan.walk(weights), total = 0
  for step in plan.walk(values) {
    other = beside.next() else panic("both walks have the plan's steps")
    for lane in 0..2 { total += step.batch[lane] * other.batch[lane] }
  }

  Console.print("{total}")  // 151
}
```

For a result from every item, weave all of the batches, calculate and separate:

```stet
import me/loom { Plan, has_lane }

fn main() {
  sequences: List<[Int]> = [[1, 2], [], [10, 20, 30, 40], [5]]
  plan = Plan<2>.new(sequences)

  // A running total in each lane, which begins again at each start.
  var totals = [0; 2], results = List<[Int; 2]>()
  for step, batch in plan.weave(sequences) {
    starts = plan.starts(step)
    for lane in 0..2 {
      totals[lane] = batch[lane] + if has_lane(starts, lane) { 0 } else { totals[lane] }
    }

    results.push(totals)
  }

  Console.print("{plan.separate(results).slices()}")  // [[1, 3], [], [10, 30, 60, 100], [5]]
  Console.print("{plan.last_results(results, if_empty: 0)}")  // [3, 0, 100, 5]
  Console.print("{plan.fullness()}")  // 7 of 8 slots filled (87.5%)
}
```

For speed, put a loop over a walk or over batches in a `simd fn`, as bench/search.stet does.

| Call | What it gives |
|-|-|
| `Plan<n>.new(sequences)` | A plan for 1 to 64 lanes. `steps` is its number of batches, and `loads` the items in each lane. |
| `plan.pass(sequences, initial, padding, calculate)` | A result for each sequence, from one starting value for all. `calculate` gets a `Step` and edits an `[R; n]`. You can leave out the padding, as for `weave`. |
| `plan.pass_from_each(sequences, initials, padding, calculate)` | The same, from a starting value for each sequence, such as an earlier pass's results. |
| `plan.pass_until(sequences, initial, padding, calculate)` | An `R?` for each sequence, from a pass whose calculation returns a `Flow`: `:go_on` or `:stop`. Like a walk, it doesn't weave the rest after a stop. |
| `plan.pass_from_each_until(sequences, initials, padding, calculate)` | The same, from a starting value for each sequence. |
| `plan.walk(sequences, padding)` | An iterator of each `Step`, with its `number`, its `batch`, and its masks `starts`, `valid` and `ends`. It weaves about 130,000 slots at a time, as you reach them. |
| `plan.weave(sequences, padding)` | A `[T; n]` for each step. Padding is 0 unless you choose. Any sequences of the planned lengths will do, which `plan.fits(sequences)` tests. |
| `plan.starts(step)` | A mask of the lanes in which a sequence begins. Bit k is lane k, and `has_lane(mask, k)` reads it. |
| `plan.valid(step)` | A mask of the lanes that hold an item, and not padding. |
| `plan.ends(step)` | A mask of the lanes that hold a sequence's last item. |
| `plan.separate(results)` | Each sequence's results, from an `[R; n]` for each step, where R is any plain type. Read them by `at(i)`, `count()` and `slices()`, or as flat `items` and `offsets`. |
| `plan.last_results(results, if_empty)` | Only each sequence's last result, as for a hash or a total. |
| `plan.fullness()` | The number of `items` and of `slots`, and their `fraction()`. |
| `plan.placements()` | An iterator over the `sequence`, `length`, `lane` and `start` of each one that isn't empty, in the order that they start. Its `end()` is the step after its last item. |

A lane's padding comes after all of its items, and results for it are dropped. In every kind of
pass, once a lane's last sequence has given its result, the lane goes back to that sequence's
starting value. Your calculation finds that at the first step of padding, and at later ones whatever
it left. A lane that never has a sequence begins from the first sequence's starting value.

Padding alone can still make a calculation panic, as twenty 9s would overflow one that reads digits.
So choose a padding that's harmless from the starting value, or test `valid`.

## Speed and memory
Here is the hash above, in 32 lanes on one core of an AMD EPYC. "By hand" is weaving, calculating
and `last_results`. Times leave out planning, and memory is the whole program's peak.

| Keys | A pass | By hand | A plain loop | Just the keys and their plan |
|-|-:|-:|-:|-:|
| 256 MB, of up to 300 bytes | 71 ms, 372 MB | 159 ms, 1,646 MB | 307 ms, 291 MB | 366 MB |
| 32 MB, of up to 16 bytes | 65 ms, 153 MB | 74 ms, 297 MB | 65 ms, 114 MB | 137 MB |
| One of 20 MB, and 100,000 of up to 300 bytes | 89 ms, 46 MB | 303 ms, 3,246 MB | 44 ms, 38 MB | 46 MB |

Beyond the input and the plan, a walk uses up to about 300 KB for bytes and 2 MB for Ints, and a
pass adds one result for each sequence. Where all of the batches would fit in the cache anyway, a
pass takes about as long as by hand, and up to half as long again for keys of a few bytes: 44
microseconds against 33 for 100 KB of keys of up to 16 bytes.

A pass that can stop adds one optional result for each sequence, which is 8 bytes for a u32. If it
never stops, it takes about as long as one that can't, and up to 1.7 times as long for keys of a few
bytes. Over 64,000 keys of 4,000 bytes, stopping after the first 32 takes under a hundredth of the
whole time. However early it stops, it still checks every length and makes every entry.

Each row below is 32 MB of items, with lengths drawn evenly from 0 up, on four cores.
All of these times vary by about a quarter from run to run.

| Sequences | Lanes | Plan | Weave | Separate |
|-|-:|-:|-:|-:|
| 4,000,000 of up to 16 bytes | 32 | 5 ms | 10 ms | 7 ms |
| 1,000,000 of up to 64 bytes | 32 | 3 ms | 4 ms | 4 ms |
| 6,400 of up to 10,000 bytes | 32 | 2 ms | 2 ms | 6 ms |
| 250,000 of up to 64 u32s | 16 | 1 ms | 2 ms | 3 ms |

An edit-distance search of 32 million bases of DNA takes 100 ms one strand at a time. Side by side,
counting every stage, it takes 15 ms for strands of up to 64 bases, and 11 ms for up to 300, or about
twice that on one core. A calculation as cheap as one multiply for each byte may not repay the
weaving.

From about 16,000 sequences, 16,000 steps or 250,000 slots, a call may share its work among the
cores, with the same answers on any number of them. `STET_CORES` limits how many. A smaller input
usually stays on your thread, where 1,000 short words take about 10 microseconds to plan, weave and
separate.

However uneven the lengths are, a plan in 32 lanes or more takes about half a byte for each item at
most, beyond a few bytes for each sequence and a few megabytes. That holds while it's being made too.
For one key of 1 GB and 1,000 of 8 bytes, it takes about 80 MB. A plan keeps:
- About 7 bytes for each sequence.
- An 8-byte mask for each step up to about the mean load, which is 8 / n bytes for each item in n
  lanes. Steps far beyond that share their masks, and take 8 bytes for every 512.
- Up to 64 bytes for each piece in which a long sequence is copied. A piece is 1,024 items, or 320 if
  the mean length is no more than that.

`separate` is slowest when most of the items are in a few long sequences that are scattered among
millions of short or empty ones. In 64 lanes, that can take four times as long as the long ones alone.

Choose enough lanes to fill a vector: at least 16 for bytes. Nothing is split, so a sequence that's
longer than a lane's fair share leaves the other lanes padded, which `fullness` shows.

    stet build demo/main.stet -o tmp/demo && tmp/demo
    stet build bench/main.stet -o tmp/bench && tmp/bench
    stet build bench/totals.stet -o tmp/totals && tmp/totals
    stet build bench/hashing.stet -o tmp/hashing && STET_CORES=1 tmp/hashing usual pass

## What's proved
These hold for any sequences, however the work is divided among cores, within the limits listed
below them. The claims are in loom.stet, and core/rules.stet defines most of their words.

- **Placing.** Each sequence that isn't empty is placed once, longest first, at the end of the lane
  that's least loaded then. Ties go to the earlier sequence and the lower lane. `placements` lists
  just those places, `loads` counts their items, and `steps` is the greatest load.
- **Weaving.** Each sequence is whole and in order in its lane, and every other entry is your
  padding. `fits` is true just when every length is as planned. `weave` accepts all sequences that
  fit, and refuses all others.
- **Masks.** `starts` marks each sequence's first item and nothing else, and `ends` does the same
  for its last. `valid` marks every item, and never padding.
- **Walks.** A walk gives just the batches and masks that `weave` and the plan give, each once and in
  order. It accepts all sequences that fit, and refuses all others before its first step.
- **Passes.** The calculation gets each step of a walk, once and in order. In a sequence's lane it
  finds that sequence's starting value at its first item, and then whatever it left at the item
  before. The result is what it left at the last item, never a neighbor's value or padding's, and an
  empty sequence's is its starting value. Results are in your original order.
- **Padding in a pass.** At a lane's first step of padding, the calculation finds the starting value
  of the lane's last sequence, or of your first if the lane has none. At later steps it finds what it
  left. So whatever follows an end, the lane holds a starting value there.
- **Stopping.** A pass that can stop follows the same rules until it notices a `:stop`, and then
  makes no more calls. A sequence gets its result if it's empty or the pass reached its last item,
  and otherwise none. With no stop, every sequence gets its result. That the pass notices your
  `:stop`, and never takes `:go_on` for one, is only tested.
- **Results.** `separate` gives each sequence the results from its own entries, in your original
  order, and an empty sequence an empty result. `last_results` gives the last of each, or `if_empty`.
- **Fullness.** Its `items` is the sum of your lengths, and its `slots` is steps times lanes.
  `fraction` is their ratio to within rounding. The percentage is rounded down, and is 100 just when
  there's no padding.
- **Together.** Separating what was woven gives your sequences back, no batch is all padding, and no
  item follows padding in its lane. These are in proved.stet.
- **No other panics.** The calls above panic only as "What's checked at run time" says, or if your
  calculation does.

Where the proofs stop:
- Generic code is proved for the types and lane counts that this project uses. That covers every call
  for bytes in 32 and 64 lanes, u16s in 12, u32s in 16, and Ints in 1, 4 and 17, with results of the
  same type. It also covers every call for 32-bit results (u32s) from bytes, in 32 and 64 lanes. It
  doesn't cover the 2 lanes of the examples above. To prove another, add a line to proved.stet, or
  put a claim like those in that file on a function of your own.
- The rules for passes and stopping hold whatever values your calculation leaves, and wherever it
  stops. But they're proved of a record of the calls, which core/passing.stet keeps for the proofs.
  That the record matches the calls that your calculation really gets is only tested.
- The proofs rely on Stet's compiler and the claims of its standard library, such as its sort and
  its parallel loops. They say nothing about time, or running out of memory.

## What's only tested
- Writing a `Fullness` out as text, and a placement's `end()`.
- That a call's time is in proportion to the number of sequences plus the number of slots, and that
  a walk or a pass which stops early doesn't weave the rest.
- The memory of a plan, by test/planning.sh, and that of a walk and a pass, by test/memory.sh.
- The speed of a pass, by slow/speed.sh.
- That a pass never calls your calculation before refusing its input.
- That `pass_until` gives just what `pass` gives if your calculation never says stop. They run the
  same loop, but no claim compares two runs.
- Other types and lane counts, and the real vector instructions and threads. The tests compare the
  calls with plain versions on generated inputs, with the work divided in many ways. test/large.sh
  runs millions of sequences through optimized builds, and checks/uneven.stet checks every answer on
  large inputs with long tails, one giant sequence, and long stretches of empty ones.

## What's checked at run time
A call panics if the number of lanes isn't from 1 to 64, the sequences have more than 2^47 items or
don't fit the plan, there isn't one batch of results for each step or one starting value for each
sequence, or a step, a lane or an index is out of range. A test shows each of these.

`stet add` reports about 100 unproved guards, since it doesn't use the long proofs. They stay in the
compiled code, but those proofs show that they pass for the types and lane counts above. Every loop
is proved to end.
