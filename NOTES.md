# Notes

## Open questions about the spec
None.

## Rules that must always hold
1. Shuffling the items inside a window never changes its cost. In a timed call, that means moving
   the symbols while the times stay put.
2. Every result includes all the items that I required.
3. Results never overlap.
4. Each listed shortage and surplus agrees exactly with a direct count of that stretch, and none is
   left out.
5. A result costs what a direct count says, plus any time cost, and keeps to the lengths, the
   duration and the cost that I asked for.
6. A window that qualifies is left out only for a better result that overlaps it or shares its
   period, or because better results fill the limit. The better of two windows is the cheaper, then
   the one that ends first, and then the one with fewer items.
7. Every call ends with an answer or an error, and never overflows or panics.
8. Symbols that never occur in the sequence leave no trace in a result.
9. Adding the same amount to every time changes no result or comparison.
10. With a period, no two results belong to the same one. A window belongs to the period of its
    first item.
11. Neither long runs of other items with no surplus cost, nor durations that my greatest cost rules
    out, make a search slow.

## Other rules
- A symbol that's repeated within one ingredient counts as if it were listed once.
- A mix may have no ingredients. Every item is then one of the others.
