# Notes

## Open questions
- **Does an empty sequence belong to a lane?** SPEC.md sends each sequence to the least loaded lane,
  but an empty one has no entry to mark as its start. Here it gets no lane and no mark, and still
  gets its empty result.
- **Is "where they fit" a limit on a lane's length?** SPEC.md gives no capacity, so lanes have none.
  There are as many batches as the fullest lane has items.

## Rules that must always hold
1. Each of my sequences stays whole and in order, in one lane.
2. My results come back in my original order, with an empty result for each empty sequence.
3. Sequences are placed longest first, and each goes to the lane that's least loaded at that time.
4. Padding is never marked valid, and every item of mine is.
5. A start is marked at the first item of each sequence, and nowhere else.
6. The report of how full the lanes were counts my items, and no padding.

## Other rules
- Sequences of the same length are placed in the caller's order.
- Of lanes with the same load, the one with the lowest number is chosen.
- With no items at all there are no batches, and the lanes count as 100% full.
- A printed percentage is rounded down, so lanes with any padding never show as 100% full.
