# loom
Weaves sequences of different lengths into full vector batches, so that you can work on many short
sequences side by side without losing the gain to padding. Each lane starts a new sequence as its
last one ends. Here nine words, one of them empty, share four lanes. A capital marks a start, a dot
is padding, and each column is one batch.

    lane 0  Herringbone
    lane 1  ShuttleYarn
    lane 2  FoobarWeft.
    lane 3  TwillWarpA.
    42 of 44 slots filled (95.4%)

Sequences are placed longest first, each in the least loaded lane, and each stays whole and in order.
Results come back in your original order, including those of empty sequences.

## Using it
Add the package with `stet add PATH/TO/loom me/loom`. Then plan, weave, calculate and separate:

```stet
import me/loom { Plan, has_lane }

fn main() {
  sequences: List<[Int]> = [[1, 2], [], [10, 20, 30, 40], [5]]
  plan = Plan<2>.new(sequences)

  // A running total in each lane, which begins again at each start.
  var totals = [0; 2], results = List<[Int; 2]>()
  for step, batch in plan.weave(sequences) {
    starts = plan.starts(step)
    for lane in 0..2 {
      totals[lane] = batch[lane] + if has_lane(starts, lane) { 0 } else { totals[lane] }
    }

    results.push(totals)
  }

  Console.print("{plan.separate(results).slices()}")  // [[1, 3], [], [10, 30, 60, 100], [5]]
  Console.print("{plan.last_results(results, if_empty: 0)}")  // [3, 0, 100, 5]
  Console.print("{plan.fullness()}")  // 7 of 8 slots filled (87.5%)
}
```

The sequences are slices of bytes or integers, so planning copies none of your items. Make them with
`lists.map(list => list[..])` or `words.map(word => word.bytes)`. For speed, put your calculation in
a `simd fn`, as demo/main.stet and bench/search.stet do.

| Call | What it gives |
|-|-|
| `Plan<n>.new(sequences)` | A plan for 1 to 64 lanes. `steps` is its number of batches, and `loads` the items in each lane. |
| `plan.weave(sequences, padding)` | A `[T; n]` for each step. Padding is 0 unless you choose. Any sequences of the planned lengths will do, which `plan.fits(sequences)` tests. |
| `plan.starts(step)` | A mask of the lanes in which a sequence begins. Bit k is lane k, and `has_lane(mask, k)` reads it. |
| `plan.valid(step)` | A mask of the lanes that hold an item, and not padding. |
| `plan.separate(results)` | Each sequence's results, from an `[R; n]` for each step, where R is any plain type. Read them by `at(i)`, `count()` and `slices()`, or as flat `items` and `offsets`. |
| `plan.last_results(results, if_empty)` | Only each sequence's last result, as for a hash or a total. |
| `plan.fullness()` | The number of `items` and of `slots`, and their `fraction()`. |
| `plan.placements()` | An iterator over the `sequence`, `length`, `lane` and `start` of each one that isn't empty, in the order that they start. Its `end()` is the step after its last item. |

A lane's padding comes after all of its items, and results for it are dropped. So most calculations
can ignore `valid`, so long as the padding can't make them panic.

## Speed
Each row is 32 MB of items, with lengths drawn evenly from 0 up, on four cores of an AMD EPYC.
Times vary by about a quarter from run to run.

| Sequences | Lanes | Plan | Weave | Separate |
|-|-:|-:|-:|-:|
| 4,000,000 of up to 16 bytes | 32 | 5 ms | 10 ms | 7 ms |
| 1,000,000 of up to 64 bytes | 32 | 3 ms | 4 ms | 4 ms |
| 6,400 of up to 10,000 bytes | 32 | 2 ms | 2 ms | 6 ms |
| 250,000 of up to 64 u32s | 16 | 1 ms | 2 ms | 3 ms |

An edit-distance search of 32 million bases of DNA takes 100 ms one strand at a time. Side by side,
counting every stage, it takes 15 ms for strands of up to 64 bases, and 11 ms for up to 300, or about
twice that on one core. A calculation as cheap as one multiply for each byte may not repay the
weaving.

From about 16,000 sequences, 16,000 steps or 250,000 slots, a call may share its work among the
cores, with the same answers on any number of them. `STET_CORES` limits how many. A smaller input
usually stays on your thread, where 1,000 short words take about 10 microseconds to plan, weave and
separate. A plan keeps about 7 bytes for each sequence and 10 for each step.

`separate` is slowest when most of the items are in a few long sequences that are scattered among
millions of short or empty ones. In 64 lanes, that can take four times as long as the long ones alone.

Choose enough lanes to fill a vector: at least 16 for bytes. Nothing is split, so a sequence that's
longer than a lane's fair share leaves the other lanes padded, which `fullness` shows.

    stet build demo/main.stet -o tmp/demo && tmp/demo
    stet build bench/main.stet -o tmp/bench && tmp/bench
    stet build bench/totals.stet -o tmp/totals && tmp/totals

## What's proved
These hold for any sequences, from what you pass in to what each call returns, however the work is
divided among cores. The claims are in loom.stet, and core/rules.stet defines their words.

- **Placing.** Each sequence that isn't empty is placed once, longest first, at the end of the lane
  that's least loaded then. Ties go to the earlier sequence and the lower lane. `placements` lists
  just those places, `loads` counts their items, and `steps` is the greatest load.
- **Weaving.** Each sequence is whole and in order in its lane, and every other entry is your
  padding. `fits` is true just when every length is as planned. `weave` accepts all sequences that
  fit, and refuses all others.
- **Masks.** `starts` marks each sequence's first item and nothing else. `valid` marks every item,
  and never padding.
- **Results.** `separate` gives each sequence the results from its own entries, in your original
  order, and an empty sequence an empty result. `last_results` gives the last of each, or `if_empty`.
- **Fullness.** Its `items` is the sum of your lengths, and its `slots` is steps times lanes.
  `fraction` is their ratio to within rounding. The percentage is rounded down, and is 100 just when
  there's no padding.
- **Together.** Separating what was woven gives your sequences back, no batch is all padding, and no
  item follows padding in its lane. These are in proved.stet.
- **No other panics.** The calls above panic only as "What's checked at run time" says.

Where the proofs stop:
- Generic code is proved for the types and lane counts that this project uses. That covers every call
  for bytes in 32 and 64 lanes, u16s in 12, u32s in 16, and Ints in 1, 4 and 17, with results of the
  same type. To prove another, add a line to proved.stet, or put a claim like those in that file on
  a function of your own.
- They rely on Stet's compiler and the claims of its standard library, such as those of its sort and
  its parallel loops. They say nothing about time, or running out of memory.

## What's only tested
- Writing a `Fullness` out as text, and a placement's `end()`.
- That a call's time is in proportion to the number of sequences plus the number of slots.
- Other types and lane counts, and the real vector instructions and threads. The tests compare the
  calls with plain versions on generated inputs, with the work divided in many ways. test/large.sh
  runs millions of sequences through optimized builds, and bench/uneven.stet checks every answer on
  large inputs with long tails, one giant sequence, and long stretches of empty ones.

## What's checked at run time
A call panics if the number of lanes isn't from 1 to 64, the sequences have more than 2^47 items or
don't fit the plan, there isn't one batch of results for each step, or a step, a lane or an index is
out of range. A test shows each of these.

`stet add` reports about 75 unproved guards, since it doesn't use the long proofs. They stay in the
compiled code, but those proofs show that they pass for the types and lane counts above. Every loop
is proved to end.
