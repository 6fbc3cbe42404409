# Reviews

## 2027-01-08, at eed34b6: no bug found
Tried from a separate program that added the package, in optimized builds:
- Every call against a plain model, on 800 drawn sets of lengths for each of eight shapes. Those had
  1 to 64 lanes, items from i8 to i128 and F32, and results that included Bools, records and
  optionals. The lengths had many ties, crowds of empty sequences, and the edges of tiles, pieces
  and a walk's buffer. They ran on 1, 3 and 4 cores, and with and without AVX-512.
- Stopping at the first step, the last two, a random one, each side of a refill and each side of
  the first padding, counting the real calls.
- Times for ten shapes in 1, 32 and 64 lanes, with up to 10 million sequences or 256 MB. No call
  took over a second. The ticket's case 8, stopped at step 0, took 0.2 ms against 62 ms.
- Running values of 256 KB, results of 64 KB, a pass inside a pass, and 16 passes sharing one plan
  among cores. A misfit or a wrong number of starting values was refused before any call.
- README.md's four examples, and an importer's own proof of a round trip in 2 lanes.

### For the owner to decide
README.md or NOTES.md names each of these, so none is a bug, but each could hurt a user.
1. **Padding can make a sound calculation panic.** Take three copies of the digits
   [1, 2, 3, 4, 5, 6, 7, 8, 9, 0, 1, 2], and the ticket's calculation, which multiplies by 10 and
   adds the item, from 0. In 3 lanes a pass gives 123456789012 for each. In 2 lanes it panics with
   an overflow, since a finished value goes on through 12 steps of padding. No padding value avoids
   that, and the calculation has to test `valid`. Should a pass reset a lane in its padding?
2. **A search can miss the first match in the caller's list.** "costarring" and "liquid" both hash
   to 1582148253. Over those two, README.md's search prints `key 1` where a plain loop finds key 0,
   which gets none as it's only partly done. The ticket speaks of "the first key with a certain
   hash". Is the first to finish what's wanted?

### What's called proved
- In a copy, `pass_until` was changed to ignore the calculation's answer, and never stop. All 27
  claims of the stopping pass and its loop still proved, and six tests failed. So the ticket's first
  rule rests partly on tests, which README.md should say.
- README.md's rule on results has lost its heading, and reads as part of the one on stopping.
