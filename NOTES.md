# Notes

## Open questions about the spec
None.

## Rules that must always hold
These hold for timed calls too.
1. Shuffling the items inside a window never changes its cost. In a timed call, that means moving
   the symbols while the times stay put.
2. Every result includes all the items that I required.
3. Results never overlap.
4. Each listed shortage and surplus agrees exactly with a direct count of that stretch, and none is
   left out.
5. A result costs what a direct count says, plus any time cost, and keeps to the lengths and the
   cost that I asked for.
6. A window that qualifies is never passed over for a worse one. Of two that cost the same, the
   better is the one that ends first, and then the one with fewer items. It's left out only for a
   better result that overlaps it or shares its period, or because better ones fill the limit.
7. Every call ends with an answer or an error, and never overflows or panics.
8. Symbols that never occur in the sequence leave no trace in a result.
9. No result lasts longer than I allowed, and a window that lasts too long never crowds out one that
   qualifies.
10. Adding the same amount to every time changes no result or comparison.
11. With a period, no two results belong to the same one. A window belongs to the period of its
    first item.
12. A period rules out a window only in favor of a better result that belongs to the same period.
13. Neither long runs of other items with no surplus cost, nor durations that my greatest cost rules
    out, make a search slow.

## Other rules
- The cheapest window comes first, even where giving it up would lower the results' total cost.
- A symbol can't stand in for two ingredients, so such a mix is refused.
- "Required" is a count, from none up to the wanted count.
- A search with a period may take about as long as the same search with no period and no limit on
  results.
- A symbol that's repeated within one ingredient counts as if it were listed once.
- A mix may have no ingredients. Every item is then one of the others.
