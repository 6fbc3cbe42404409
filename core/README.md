# How core/ fits together
loom.stet has the public calls and their claims, and hands the work to the files here. Read it
first, then this page, and then the files in the order below. `stet doc FILE --code` prints a file
without its claims and proofs.

    sequences ──sort──> runs ──place──> groups, spots and masks        (a plan's Schedule)

    sequences ──copy pieces──> window ──transpose tiles──> batches     (weaving, and a walk)
    results   <──copy pieces── window <──transpose tiles── batches     (separating)

## The files
| File | What it does |
|-|-|
| placing.stet | Makes a plan's `Schedule`, which every later stage reads. Start here. |
| sorting.stet | Sorts each section by length, into runs. |
| loading.stet | Hands out the least loaded lane, and keeps the masks. |
| spots.stet | Turns the masks of starts into a list of spots. |
| weaving.stet | Moves items from sequences to batches, a group at a time. |
| separating.stet | Moves results back, a section at a time. |
| walking.stet | Weaves a few batches at a time into one buffer. |
| passing.stet | Takes running values through a walk. ledger.stet holds its starting values and results. |
| window.stet, tiles.stet, copying.stet, lists.stet | Hold, transpose, copy and fill items for those stages. |
| rules.stet, pass_rules.stet | Define the words of the public claims. They aren't compiled. |
| proofs/ | Has the lemmas, which you only need when a proof fails. |

## The words
The sequences are divided in this way, from the largest part to the smallest:

| Word | What it is | Where |
|-|-|-|
| section | A range of the caller's sequences, which one core sorts or separates. A *member* is an index within one. | sorting.stet |
| run | The sequences of one section that have the same length. | sorting.stet |
| group | The same piece of each of a run's sequences that start in one block. It's copied by one loop. | placing.stet |
| piece | A whole sequence, or 320 or 1,024 items of a long one. | placing.stet |

A sequence that isn't empty is found by these:

| Word | What it is | Where |
|-|-|-|
| turn | Its position in the order of placing, which is also the order of starting. | placing.stet |
| spot | Its lane, and its first step within its block, in 16 bits. Its group says which block. | spots.stet |
| span | Its lane, first step and length. Only claims use this. | rules.stet |

The steps are counted off in several ways, each for its own job:

| Word | What it is | Where |
|-|-|-|
| tile | 16 steps, which are transposed together in vector registers. | tiles.stet |
| block | 64 steps, which spots count from. | spots.stet |
| page | 512 steps, whose valid masks are looked up, and may be shared, together. | loading.stet |
| window | A row of items for each lane, which slides along the steps. It's wide enough for the *reach*, the most steps that any group covers. | window.stet |
| part | The steps that one core weaves. Within it, a *stretch* mostly holds one section's sequences. | weaving.stet |

## An example
Take sequences of 3, 1,500, 0 and 3 items, in two lanes. They make one section with three runs, for
the lengths 1,500, 3 and 0. The long sequence has turn 0, and its spot is step 0 of lane 0. The short
ones have turns 1 and 2, and their spots are steps 0 and 3 of lane 1. The empty one has no spot.

There are three groups. The first has the long sequence's first 1,024 items, the second has both
short sequences, and the third has the long one's other 476. Weaving copies each group into the
window's rows, and transposes tiles of those rows into batches once no later group can reach them.
