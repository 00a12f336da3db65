# Notes

## Open questions about the spec
- **What are "the best separate stretches"?** Here the cheapest window is taken first, then the
  cheapest that doesn't overlap it, and so on. The other reading, the set with the lowest total
  cost, could give up a perfect match for two fair ones, and would change its first answer when
  asked for a second.
- **Can a symbol stand in for two ingredients?** Not here: such a mix is refused. An item could
  then be counted in either, so no direct count would say what a stretch lacks.
- **Does "required" mean one item, or the whole wanted count?** The caller says how many, from none
  up to the wanted count.
- **Does a search have to be fast with no limit on `longest`?** Not here: the spec slides windows
  across a range of lengths, so the time can grow with that range. If a wanted item is absent,
  40,000 items take 12 seconds. The alternative is a different search, which jumps between the
  places where a shortage is filled.

## Rules that must always hold
1. Shuffling the items inside a window never changes its cost.
2. Every result includes all the items that I required.
3. Results never overlap.
4. Each listed shortage and surplus agrees exactly with a direct count of that stretch, and none is
   left out.
5. A result costs what a direct count says, and keeps to the lengths and the cost that I asked for.
6. A window that qualifies is never passed over for a worse one. Of two that cost the same, the
   better is the one that ends first, and then the shorter.
7. Every call ends with an answer or an error, and never overflows or panics.
8. Symbols that never occur in the sequence leave no trace in a result.

## Other rules
- A symbol that's repeated within one ingredient counts as if it were listed once.
- A mix may have no ingredients. Every item is then one of the others.
