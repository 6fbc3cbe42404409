# Notes

## Open questions
None.

## Rules that must always hold
1. Each of my sequences stays whole and in order, in one lane.
2. My results come back in my original order, with an empty result for each empty sequence.
3. Sequences are placed longest first, and each goes to the lane that's least loaded at that time.
4. Padding is never marked valid, and every item of mine is.
5. A start is marked at the first item of each sequence, and nowhere else.
6. The report of how full the lanes were counts my items, and no padding.
7. In a pass, each of my sequences begins from its own starting value, and gets the running value
   left at its own last item, never a neighbor's or padding's. If the pass stops before that item,
   it gets none.
8. A walk gives me just the batches and masks that weaving and the plan give, each once and in order.
9. An end is marked at each sequence's last item, and nowhere else.
10. Once my calculation says stop, it is never called again.
11. If my calculation never says stop, I get just the results that a pass that can't stop gives.
12. A value that one of my sequences has finished with is never carried into its lane's padding.
13. One enormous sequence among short ones never makes a plan in 32 lanes larger than my input.

## Other rules
- An empty sequence has no lane, no start and no end.
- Lanes have no capacity. There are as many batches as the fullest lane has items.
- Sequences of the same length are placed in the caller's order.
- Of lanes with the same load, the one with the lowest number is chosen.
- With no items at all there are no batches, and the lanes count as 100% full.
- A printed percentage is rounded down, so lanes with any padding never show as 100% full.
