# Reviews

## 2027-01-08, at eed34b6: no bug found
Tried from a separate program that added the package, in optimized builds:
- Every call against a plain model, on 800 drawn sets of lengths for each of eight shapes. Those had
  1 to 64 lanes, items from i8 to i128 and F32, and results that included Bools, records and
  optionals. The lengths had many ties, crowds of empty sequences, and the edges of tiles, pieces
  and a walk's buffer. They ran on 1, 3 and 4 cores, and with and without AVX-512.
- Stopping at the first step, the last two, a random one, each side of a refill and each side of
  the first padding, counting the real calls.
- Times for ten shapes in 1, 32 and 64 lanes, with up to 10 million sequences or 256 MB. No call
  took over a second. The ticket's case 8, stopped at step 0, took 0.2 ms against 62 ms.
- Running values of 256 KB, results of 64 KB, a pass inside a pass, and 16 passes sharing one plan
  among cores. A misfit or a wrong number of starting values was refused before any call.
- README.md's four examples, and an importer's own proof of a round trip in 2 lanes.

### For the owner to decide
README.md or NOTES.md names each of these, so none is a bug, but each could hurt a user.
1. **Padding can make a sound calculation panic.** Take three copies of the digits
   [1, 2, 3, 4, 5, 6, 7, 8, 9, 0, 1, 2], and the ticket's calculation, which multiplies by 10 and
   adds the item, from 0. In 3 lanes a pass gives 123456789012 for each. In 2 lanes it panics with
   an overflow, since a finished value goes on through 12 steps of padding. No padding value avoids
   that, and the calculation has to test `valid`. Should a pass reset a lane in its padding?
2. **A search can miss the first match in the caller's list.** "costarring" and "liquid" both hash
   to 1582148253. Over those two, README.md's search prints `key 1` where a plain loop finds key 0,
   which gets none as it's only partly done. The ticket speaks of "the first key with a certain
   hash". Is the first to finish what's wanted?

### What's called proved
- In a copy, `pass_until` was changed to ignore the calculation's answer, and never stop. All 27
  claims of the stopping pass and its loop still proved, and six tests failed. So the ticket's first
  rule rests partly on tests, which README.md should say.
- README.md's rule on results has lost its heading, and reads as part of the one on stopping.

## 2027-01-08, at d2baee4: no bug found
A second review, which looked where the one above didn't, again from programs that added the package:
- Placing, weaving, walks, passes, stops and results against a plain model, for bytes in every
  number of lanes from 1 to 64. The running values included arrays that are edited in place.
- The same for bytes, u64s, Ints, Durations and F64s padded with -0.0, in plain, `--dev`, `--min` and
  release builds, and as JavaScript and Wasm. README.md's examples were released too. ARM wasn't run.
- 4.5 billion items, which is past 2^32, and 70 million sequences, through a pass and a round trip.
  Also 95,000 different lengths, and lengths that mislead the planner's sample. The answers were
  right, each took seconds at most, and no plan took a quarter more memory than README.md says.
- Six tasks whose calculations sleep during a pass. A plan that outlives its keys, and one that's
  used again after a panic or a CPU limit. A walk that's copied just before a refill, or read past
  its end.
- A Python library that uses the package, from eight threads and after a fork.
- A caller's build, which took up to 3 seconds for each of nine shapes, such as 63 lanes and i128s.
- Adding shapes to a copy of proved.stet, as README.md suggests: bytes in 16 lanes, u32s in 8 and
  Ints in 2. `stet prove --thorough` proved them, but a plain `stet prove` stopped first at
  `of_starts<64>` (core/spots.stet:102), as it did without them. In the project itself, it passed
  once that function's files in proofs/found/ were deleted and saved afresh.

### For the owner to decide
Each of these follows from README.md, so none is a bug, but each could hurt a user.
1. **A plan can be eight times the size of its input.** Over one key of 1 GB and 1,000 keys of 8
   bytes, `Plan<32>.new` takes 8 GB. `fullness` would warn of such keys, at 3.1%, but only once the
   plan is made. Should a plan keep so much for steps in which nothing starts or ends?
2. **A pass that runs out of time may have no results at all.** Take 100,000 keys of 8 bytes and 32
   of 1,000,000, in 32 lanes. A stop at step 999,998 comes after 97% of the work, and every entry is
   none. The ticket names a caller "whose time has run out". Should they be able to go on later?
3. **A search doesn't stop for an empty key.** Over "" and then 64,000 keys of 4,000 bytes,
   README.md's search for 2166136261 rightly finds key 0, but only after all 8,000,000 steps. Should
   the example check the starting value first?
