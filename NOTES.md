# Notes

## Rules that must always hold
1. Each of my sequences stays whole and in order, in one lane.
2. My results come back in my original order, with an empty result for each empty sequence.
3. Sequences are placed longest first, and each goes to the lane that's least loaded at that time.
4. Every item of mine is marked valid, and padding never is. A start is marked at each sequence's
   first item and an end at its last, and neither is marked anywhere else.
5. The report of how full the lanes were counts my items, and no padding.
6. A walk gives me just the batches and masks that weaving and the plan give, each once and in order.
7. In a pass, each of my sequences begins from its own starting value, and gets the running value
   left at its own last item, never a neighbor's or padding's. A value that it has finished with is
   never carried into its lane's padding.
8. Once my calculation says stop, it is never called again, and a sequence whose last item wasn't
   reached gets none. If it never says stop, I get just the results of a pass that can't stop.
9. One enormous sequence among short ones never makes a plan in 32 lanes larger than my input.

## Other rules
- An empty sequence has no lane, no start and no end.
- Lanes have no capacity, so a sequence is never turned away from one for its length.
- With no items at all there are no batches, and the lanes count as 100% full.
