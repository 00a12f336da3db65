# ingredients
A Stet package that finds the stretches of a sequence whose contents resemble a wanted mix in any
order, such as roughly three retries, a timeout and a restart close together. It returns the best
separate stretches, and lists what each lacks or adds. "Close together" can be a number of items or
a length of time.

Add it to your project with `stet add DIR local/ingredients`, where DIR is this folder.

```stet
import local/ingredients { Ingredient, Mix, Others }

fn main() {
  incident = Mix<Text>.new(
    [
      Ingredient { symbols: ["retry"], wanted: 3, shortage_cost: 2 },
      Ingredient { symbols: ["timeout", "reset"], shortage_cost: 4 },
      Ingredient { symbols: ["restart"], required: 1 },
    ],
    Others { tolerated: 1 },
  )

  names = incident.ingredients.map(ingredient => ingredient.symbols[0])
  log: List<Text> = ["login", "retry", "ping", "reset", "retry", "restart", "login"]
  for stretch in incident.find(log, shortest: 3, longest: 8, max_cost: 3) {
    Console.print("{stretch.start}..{stretch.end} costs {stretch.cost}")
    for lack in stretch.shortages { Console.print("lacks {lack.count} {names[lack.ingredient]}") }
    for extra in stretch.surpluses { Console.print("adds {extra.count} {names[extra.ingredient]}") }
    for symbol, count in stretch.others { Console.print("adds {count} {symbol}") }
  }
}
```
```text
1..6 costs 2
lacks 1 retry
adds 1 ping
```
demo/main.stet searches a longer log. A symbol can be text, a number, a byte, or a variant or record
of your own that can be a Map's key.

## A mix
`Mix<T>.new(ingredients, others)` makes one. Counts and costs are whole numbers from 0 up.

| An Ingredient's | Means | Default |
|-|-|-|
| `symbols` | The interchangeable symbols that count as this ingredient | |
| `wanted` | How many a stretch should have | 1 |
| `required` | How many it must have, whatever it costs | 0 |
| `tolerated` | How many beyond `wanted` are free | 0 |
| `shortage_cost` | The cost of each one that's missing | 1 |
| `surplus_cost` | The cost of each one beyond those wanted and tolerated | 1 |

`Others` gives one `tolerated` and one `surplus_cost` to all the items that belong to no ingredient,
with the same defaults. `Others { surplus_cost: 0 }` makes them free. A window's cost is the sum of
all these charges.

`new` fails with a `MixError` if an ingredient has no symbols, requires more than it wants, or
shares a symbol with another.

## Searching
`mix.find(sequence, shortest, longest, max_cost, max_results)` considers every window of `shortest`
to `longest` items that has the required ones. It returns the cheapest, then the cheapest that
doesn't overlap that, and so on. A tie goes to the window that ends first, and then to the shorter
one. The last two arguments are optional, but without them the results go on down to the poorest
window that still fits. `longest` may be more than the sequence has.

Counting results can miscount incidents, in two ways:
- A result needs no wanted item unless you require one or limit the cost. So a log that has no
  incident can still have results.
- The cheapest window wins even if it overlaps two dearer ones. If you require an a and a b, the
  only result in "a p b a p b" is the "b a" in the middle, and both "a p b" are left out.

| A Stretch's | Means |
|-|-|
| `start`, `end` | It is `sequence[start..end]` |
| `cost` | Its whole cost |
| `shortages`, `surpluses` | A `Difference` for each ingredient that's below or above its wanted count, in the mix's order: the `ingredient`'s position in `mix.ingredients`, the `count` it's off by, and that `cost`. A tolerated surplus is listed too |
| `others`, `others_cost` | How often each other symbol occurs, and what they cost together |

`mix.compare(items)` gives the same costs and lists for one window of your choice, along with
`has_required`. It can show why a search left that window out.

`find` fails with `InvalidLengths` unless `1 <= shortest <= longest`. Both calls fail with
`CostOverflow` if all the worst shortages and surpluses for their longest window wouldn't fit in an
Int together.

## Searching by time
`mix.find_timed(sequence, times, timing, shortest, longest, max_cost, max_results, period)` searches
as `find` does, but only among the windows that don't last too long. The last five arguments are
optional: `shortest` is then 1, and the others set no limit. This is demo/timed.stet:

```stet
import local/ingredients { Ingredient, Mix, Others, Timing }

fn main() {
  incident = Mix<Text>.new(
    [
      Ingredient { symbols: ["retry"], wanted: 2, shortage_cost: 3 },
      Ingredient { symbols: ["restart"], required: 1 },
    ],
    Others { surplus_cost: 0 },
  )

  log: List<Text> = ["retry", "retry", "restart", "retry", "restart", "retry", "retry", "restart"]
  seconds = [0, 10, 20, 100, 101, 102, 500, 900]
  timing = Timing { max_duration: 30, tolerated: 18, rate: 1 }
  for stretch in incident.find_timed(log, seconds, timing) {
    Console.print("{stretch.start}..{stretch.end} lasts {stretch.duration}, costs {stretch.cost}")
  }

  for stretch in incident.find_timed(log, seconds, timing, period: 600) {
    Console.print("{stretch.start}..{stretch.end} is the best of its ten minutes")
  }
}
```
```text
3..6 lasts 2, costs 0
0..3 lasts 20, costs 2
7..8 lasts 0, costs 6
3..6 is the best of its ten minutes
7..8 is the best of its ten minutes
```

`times` has one whole number for each item, in any unit. Times may be negative and may repeat, but
never fall. A window's duration is its last item's time minus its first's, whatever their symbols,
so one item, or none, lasts 0. A window may begin or end among items that share a time.

| A Timing's | Means | Default |
|-|-|-|
| `max_duration` | The longest that a result may last. Exactly that long qualifies | |
| `tolerated` | How long a window can last at no cost | 0 |
| `rate` | The cost of each unit of time beyond that | 0 |

All three are from 0 up. The time cost is part of a window's whole `cost`, so it counts in the
ranking and against `max_cost`. Ties still go by position and length, and never by duration.

A `TimedStretch` has all that a Stretch has, and its `duration` and `time_cost`.
`mix.compare_timed(items, times, timing)` gives all that `compare` does, those two, and
`is_within_max_duration`. A window that lasts too long is still costed in full.

A timed call fails with the first of these that applies:

| Error | When |
|-|-|
| `InvalidLengths` | A search's lengths are bad, as for `find` |
| `TimeCountMismatch` | There aren't as many `times` as `items`. It has both numbers |
| `FallingTime` | A time is less than the one before it. `position` is the first such, from 0 |
| `DurationOverflow` | The last time minus the first doesn't fit in an Int |
| `CostOverflow` | The worst cost, as above, plus the worst time cost wouldn't fit in an Int |

A comparison's worst time cost is its window's own. A search's is that of `max_duration` or of the
whole sequence's duration, whichever is less. Its worst cost still goes by length alone, so by the
whole sequence if you give no `longest`.

## The best of each hour
One long spell of trouble can fill a list of results. Give `find_timed` a `period` in the unit of
your times, such as `period: 3600`, to get at most one result for each period. It's a whole number
from 0 up, and the default of 0 means no periods.

The first period begins at the first item's time, whatever its symbol, and the others follow with no
gaps. So they don't follow the clock: a log that starts at 9:20 has hours from 9:20, 10:20 and so
on. A time exactly on a boundary is in the later period. A window belongs to the period of its first
item, and may run on into later ones.

So trimming a log's start can move every boundary, and change the results all through it, even if
the items that you cut belong to no ingredient.

The search still takes the best window first, with the same ties, but skips one whose period already
has a result. A skipped window takes no room from others, and doesn't count toward `max_results`. If
a better result overlaps a period's best window, the period gets the best one that still fits. A
period may have no result. It changes no cost and adds no error, and a comparison takes none.

## Speed
A search's time usually grows with the sequence's size times the number of lengths. A million items
at lengths 5 to 20 take under a second. In a timed search, `max_duration` bounds the work as
`longest` does. So does `max_cost`, if there's a `rate`: no window is tried that lasts longer than
it can pay for.

If other items have a `surplus_cost` of 0, a search crosses a run of them in one step, though they
still count toward lengths and durations, and are still listed. A million items, of which a thousand
belong to ingredients, then take under a second, with or without times or a `longest`.

A search with a `period` can take about as long as the same search with no period and no
`max_results`, since a period can leave that limit unfilled. Where every item is a result in a
period of its own, it takes about half as long again. Periods that have no items take no time or
memory.

### Searches that are still slow
Both kinds need a great many items within one window's reach, not counting other items that have no
surplus cost. The cure for both is to shorten that reach, by a smaller `longest` or `max_duration`,
or by a `rate` together with a `max_cost`. That leaves out the longer windows, so it can change the
results.

**Windows that keep growing.** A window grows until its surplus alone costs more than `max_cost`, or
as much as the best from its start. That can take long where a wanted item is rare or absent, or
`wanted` is large. With no limit on the reach, twice the items can then take four times as long, so
20,000 can take seconds and a million can take hours. With a reach of 100, a million take one or two
seconds. A low `max_cost` helps too, but only where extra items cost something. It doesn't help over
an ingredient whose `surplus_cost` is 0, or within a large `tolerated`, even that of `Others`. If
other items should never cost anything, say so by their `surplus_cost`.

**Windows that are searched again and again.** A start is searched again each time that a better
result cuts into its best window. If results keep doing so, a search can take many times longer, and
one ingredient is enough for that. Say that you want 10,000 r, with every default. The log is "r p"
5,000 times, and then k r's and k p's for each k from 1 to 100. With no limit on the length, those
20,100 items take about a minute, though they take two seconds in reverse. With `longest: 1000` they
take half a second. A low `max_results` helps much less, and a `max_cost` may hardly help at all.

### Memory
Memory grows with the sequence's size and with the results, each of which has its own lists. A
million items and three ingredients take about 100 MB at lengths 5 to 20, and about 300 MB if every
item is a result. A long list of interchangeable symbols adds nothing to a result.

Each result also takes time for every ingredient, and memory for each one that it lacks or adds.
With 1,000 ingredients, 12,000 results can take 400 MB, so set `max_results` or `max_cost`.

## What's proved
These rules hold with or without times. In a timed call, a cost includes the time cost, and
shuffling means moving the symbols while the times stay put.

- Shuffling a window's items changes neither its cost nor whether it has the required items.
  Comparing a result's items, in any order, gives the cost that the search reported.
- Every result includes all the required items, and results never overlap.
- In a result or a comparison, each shortage, surplus, other symbol and cost agrees exactly with a
  direct count of its items. None is left out or listed twice.
- Each `duration`, `time_cost` and `is_within_max_duration` is as described above.
- Results keep to the lengths, `max_duration`, `max_cost` and `max_results`. They come cheapest
  first, and ties are broken as described above.
- A window that has the required items, and keeps to the lengths, `max_duration` and `max_cost`, is
  left out only if a better result overlaps it or shares its period, or better results fill
  `max_results`. So a window that lasts too long, or was skipped, never crowds out another.
- With a period, no two results belong to the same one. So of any three results, the earliest and
  the latest start more than a period apart. Two can still be close, on either side of a boundary.
- Adding the same amount to every time changes no result or comparison, with or without a period.
- A mix, a search or a comparison is refused in exactly the cases given above, and its error
  names the true cause.
- Every call ends, and none overflows or panics, unless it runs out of memory.

The rules take counts, costs, periods and Timing settings to be from 0 up. A negative one panics at
the line where you pass it in, so check a number from outside with `Count.of(n)` or `Cost.of(n)`.

The proofs cover symbols of Text, Str, Int and u8, and one sample variant and one sample record.
Other types of symbol run the same code, but these proofs aren't checked for them.

`stet add` still lists 5 guards and 3 loops as unproved, since it doesn't run those proofs. To have
the last rule proved for your own type of symbol, write `claim never panics` and `claim terminates`
in the function that calls the package, as test/importer.sh does. A file with `must not panic` can't
search or compare, and one with `must terminate` can't search, with or without times, since Stet
checks those lines without the package's claims. `must only panic explicitly` works.

`Count.of`, `Cost.of`, the defaults and the wording of errors are only tested. So is speed, on large
logs with runs of free items, time costs, long windows and periods. Memory use is only measured.
