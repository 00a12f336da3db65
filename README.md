# ingredients
This Stet package finds the stretches of a sequence whose contents resemble a wanted mix in any
order, such as roughly three retries, a timeout and a restart close together in a log. "Close
together" can be a number of items or a length of time.

## A first search
You describe a *mix*, which says what you want, and what each missing or extra item costs. A search
works out the cost of each *window*, or run of neighboring items. It returns the cheapest windows
that don't overlap, and lists what each lacks or adds.

In your project, run `stet add DIR local/ingredients`, where DIR is this folder. Then put this in
src/main.stet, and run `stet run`.

```stet
import local/ingredients { Ingredient, Mix, Others }

fn main() {
  incident = Mix<Text>.new(
    [
      Ingredient { symbols: ["retry"], wanted: 3, shortage_cost: 2 },
      Ingredient { symbols: ["timeout", "reset"], shortage_cost: 4 },
      Ingredient { symbols: ["restart"], required: 1 },
    ],
    Others { tolerated: 1 },
  )

  names = incident.ingredients.map(ingredient => ingredient.symbols[0])
  log: List<Text> = ["login", "retry", "ping", "reset", "retry", "restart", "login"]
  for stretch in incident.find(log, shortest: 3, longest: 8, max_cost: 3) {
    Console.print("{stretch.start}..{stretch.end} costs {stretch.cost}")
    for lack in stretch.shortages { Console.print("lacks {lack.count} {names[lack.ingredient]}") }
    for extra in stretch.surpluses { Console.print("adds {extra.count} {names[extra.ingredient]}") }
    for symbol, count in stretch.others { Console.print("adds {count} {symbol}") }
  }
}
```
```text
1..6 costs 2
lacks 1 retry
adds 1 ping
```

To see a longer log searched, run `stet run demo/main.stet` in this folder.

Take care if you count results, since that can miscount incidents in two ways:
- A result needs no wanted item unless you require one or limit the cost. So a log that has no
  incident can still have results.
- The cheapest window wins even if it overlaps two dearer ones, whatever that does to the results'
  total cost. If you require an a and a b, the only result in "a p b a p b" is the middle "b a".

## What's proved, and what's only tested
These rules are proved, both for plain searches and for those by time:

- Every result includes all the required items, and results never overlap.
- In a result or a comparison, each shortage, surplus, other symbol and cost agrees exactly with a
  direct count of its items. None is left out or listed twice. Each `duration`, `time_cost` and
  `is_within_max_duration` agrees with its times.
- Shuffling a window's symbols, while any times stay put, changes neither its cost nor whether it
  has the required items. Comparing a result's items in any order gives that result's cost.
- Results keep to your limits on length, duration, cost and number, and the best come first.
- A window that has the required items, and keeps to your limits, is left out only if a better
  result overlaps it or shares its period, or better results fill `max_results`.
- No two results belong to the same period. So with a period, the earliest and the latest of any
  three results start more than a period apart. Two can still be close, across a boundary.
- Adding the same amount to every time changes no result or comparison.
- A mix, a search or a comparison is refused in exactly the cases under "Errors" below, and its
  error names the true cause.
- Every call ends, and none overflows or panics, unless it runs out of memory.

The proofs cover symbols of Text, Str, Int and u8, and one sample variant and one sample record.
Other types of symbol run the same code, but these proofs aren't checked for them.

The proofs take counts, costs, periods and Timing settings to be whole numbers from 0 up. A negative
one panics at the line where you pass it in, so check a number from outside with `Count.of(n)` or
`Cost.of(n)`.

`Count.of`, `Cost.of`, the defaults and the wording of errors are only tested. So is speed, on logs
of a million items. Memory use is only measured. `stet prove` runs the proofs, and
`stet test --scripts` runs the tests.

## Describing a mix
`Mix<T>.new(ingredients, others)` makes a mix for symbols of type T. A symbol can be text, a number,
a byte, or a variant or record of your own that can be a Map's key.

| An Ingredient's | Means | Default |
|-|-|-|
| `symbols` | The interchangeable symbols that count as this ingredient | |
| `wanted` | How many a stretch should have | 1 |
| `required` | How many it must have, whatever it costs | 0 |
| `tolerated` | How many beyond `wanted` cost nothing | 0 |
| `shortage_cost` | The cost of each one that's missing | 1 |
| `surplus_cost` | The cost of each one beyond those wanted and tolerated | 1 |

`Others` gives one `tolerated` and one `surplus_cost` to all the items that belong to no ingredient,
with the same defaults. A window's cost is the sum of all these charges.

## Searching
`mix.find(sequence, shortest, longest, max_cost, max_results)` considers every window of `shortest`
to `longest` items that has the required ones. It returns the best, then the best that doesn't
overlap that, and so on. The better of two windows is the cheaper, then the one that ends first, and
then the one with fewer items. The last two arguments are optional, but without them the results go
on down to the poorest window that still fits. `longest` may be more than the sequence has.

| A Stretch's | Means |
|-|-|
| `start`, `end` | It is `sequence[start..end]` |
| `cost` | Its whole cost |
| `shortages`, `surpluses` | A `Difference` for each ingredient that's below or above its wanted count, in the mix's order: the `ingredient`'s position in `mix.ingredients`, the `count` it's off by, and that `cost`. A tolerated surplus is listed too |
| `others`, `others_cost` | How often each other symbol occurs, and what they cost together |

`mix.compare(items)` gives the same costs and lists for one window of your choice, along with
`has_required`. It can show why a search left that window out.

## Searching by time
`mix.find_timed(sequence, times, timing, shortest, longest, max_cost, max_results, period)` searches
as `find` does, but only among the windows that don't last too long. The last five arguments are
optional: `shortest` is then 1, and the others set no limit. demo/timed.stet has this example:

```stet
import local/ingredients { Ingredient, Mix, Others, Timing }

fn main() {
  incident = Mix<Text>.new(
    [
      Ingredient { symbols: ["retry"], wanted: 2, shortage_cost: 3 },
      Ingredient { symbols: ["restart"], required: 1 },
    ],
    Others { surplus_cost: 0 },
  )

  log: List<Text> = ["retry", "retry", "restart", "retry", "restart", "retry", "retry", "restart"]
  seconds = [0, 10, 20, 100, 101, 102, 500, 900]
  timing = Timing { max_duration: 30, tolerated: 18, rate: 1 }
  for stretch in incident.find_timed(log, seconds, timing) {
    Console.print("{stretch.start}..{stretch.end} lasts {stretch.duration}, costs {stretch.cost}")
  }

  for stretch in incident.find_timed(log, seconds, timing, period: 600) {
    Console.print("{stretch.start}..{stretch.end} is the best of its ten minutes")
  }
}
```
```text
3..6 lasts 2, costs 0
0..3 lasts 20, costs 2
7..8 lasts 0, costs 6
3..6 is the best of its ten minutes
7..8 is the best of its ten minutes
```

`times` has one whole number for each item, in any unit. Times may be negative and may repeat, but
never fall. A window's duration is its last item's time minus its first's, whatever their symbols,
so one item, or none, lasts 0. A window may begin or end among items that share a time.

| A Timing's | Means | Default |
|-|-|-|
| `max_duration` | The longest that a result may last. Exactly that long qualifies | |
| `tolerated` | How long a window can last at no cost | 0 |
| `rate` | The cost of each unit of time beyond that | 0 |

The time cost is part of a window's whole `cost`, so it counts in the ranking and against
`max_cost`. A duration never breaks a tie.

A `TimedStretch` has all that a Stretch has, and its `duration` and `time_cost`.
`mix.compare_timed(items, times, timing)` gives all that `compare` does, those two, and
`is_within_max_duration`. A window that lasts too long is still costed in full.

### The best of each hour
One long spell of trouble can fill a list of results. Give a `period` in the unit of your times,
such as `period: 3600`, to get at most one result for each period. The default of 0 means no
periods. A period changes no cost, and a comparison takes none.

The first period begins at the first item's time, whatever its symbol, and the others follow with no
gaps. A time exactly on a boundary is in the later period. A window belongs to the period of its
first item, and may run on into later ones.

**Periods don't follow the clock.** A log that starts at 9:20 has hours from 9:20, 10:20 and so on.
So trimming a log's start can change the results all through it, even if the items that you cut
belong to no ingredient.

The search skips a window whose period already has a result. A skipped window takes no room from
others, and doesn't count toward `max_results`. If a better result overlaps a period's best window,
the period gets the best one that still fits, if there is one.

## Errors
`Mix.new` fails with a `MixError` if an ingredient has no symbols, requires more than it wants, or
shares a symbol with another. A search or a comparison fails with the first of these that applies:

| Error | When |
|-|-|
| `InvalidLengths` | A search doesn't have `1 <= shortest <= longest` |
| `TimeCountMismatch` | There aren't as many `times` as `items`. It has both numbers |
| `FallingTime` | A time is less than the one before it. `position` is the first such, from 0 |
| `DurationOverflow` | The last time minus the first doesn't fit in an Int |
| `CostOverflow` | All the worst shortages and surpluses, and the worst time cost, wouldn't fit in an Int together |

The worst surpluses go by the length of the call's longest window, which is the whole sequence if
you give no `longest`. A comparison's worst time cost is its window's own. A search's is that of
`max_duration` or of the whole sequence's duration, whichever is less.

## Speed and memory
A search's time usually grows with the sequence's size times the number of lengths. A million items
at lengths 5 to 20 take under a second. A window's *reach* is bounded by `longest`, by
`max_duration`, and by the duration that `max_cost` can pay for if there's a `rate`.

**Free items are quick to cross, but tolerated ones aren't.** An item is *free* if its
`surplus_cost` is 0, and it belongs to no ingredient or to one with none wanted. A search crosses a
run of free items in one step, though they still count toward lengths and durations, and are still
listed. So a million items, all but a thousand of them free, take under a second at any reach. A
tolerated item costs nothing either, but has to be counted. If other items should never cost
anything, write `Others { surplus_cost: 0 }`, and not a large `tolerated`.

Two kinds of search are slow, if a great many items that aren't free lie within one window's reach.
A shorter reach cures both, but it leaves out the longer windows, so it can change the results.
- **Windows keep growing** where a wanted item is rare or absent, or `wanted` is large. Twice the
  items can then take four times as long, so a million can take hours, or a second or two with a
  reach of 100. A window stops once its surplus alone costs more than `max_cost`, or as much as the
  best from its start. So a low `max_cost` helps too, but not over a wanted ingredient whose
  `surplus_cost` is 0, or within a large `tolerated`.
- **A start is searched again** each time that a better result cuts into its best window. If results
  keep doing so, as where `wanted` is large and each burst is bigger than the last, 20,000 items can
  take a minute. One ingredient is enough for that. A low `max_results` helps much less than a short
  reach, and a `max_cost` may hardly help at all.

A `period` can leave `max_results` unfilled, so such a search can take about as long as one with
neither. Where every item is a result in a period of its own, it takes about half as long again.
Periods that have no items take no time or memory.

Memory grows with the sequence's size and with the results. A million Int items and three
ingredients take about 100 MB at lengths 5 to 20, and about 300 MB if every item is a result. Each
result takes time for every ingredient, and memory for each one that it lacks or adds, however many
symbols that has. With 1,000 ingredients, 12,000 results can take 400 MB, so set `max_results` or
`max_cost`.

## Proving your own program
`stet add` lists 5 guards and 3 loops as unproved, since it doesn't run the package's proofs. To
prove that the calls end and never panic for your own type of symbol, write `claim never panics` and
`claim terminates` in the function that makes them, as test/importer.sh does.

Stet checks a file's `must` lines without the package's claims. So a file with `must not panic`
can't search or compare, and one with `must terminate` can't search. `must only panic explicitly`
works.
