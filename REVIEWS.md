# Reviews

## 2027-01-08, at 0365aa6
No wrong answer was found. There's one bug, which is about speed.

### What was tried
All of it was through a program that imports the package.
- The ticket's seven cases, and README.md's two examples.
- 40,000 random timed searches of up to 35 items, against a new slow model in Python. They had many
  ties, shared times, times at both ends of an Int, periods from 0 to the largest Int, huge counts
  and costs, empty mixes and logs, and all five refusals. Each result was also compared with its
  symbols reversed. All agreed.
- Times with and without a period, mostly on a million items: random logs, all ties, times 2^40
  apart, time costs, very long windows, and limits on results just above and below what's there.
- A negative period, limit and duration, and an importer with each of the three `must` lines. They
  do what README.md says.

### Bug: a period can make a search 20 times slower
The ticket, NOTES.md and README.md all say that a search is about as fast with a period as without.
README.md's worst case is "half as long again". The worst seen here took seconds, not minutes, and
its log was built for the purpose.

**Input.** The mix is `[Ingredient { symbols: ['x'], required: 1, surplus_cost: 0 }]`, with
`Others {}`. The log has `count` storms, each followed by a quiet spell, for about a million items.
- Storm k, from 0, is `size` x's at times `k * 7_200_000 + i`, for i from 0. Storm 0 has twice as
  many.
- Its quiet spell is `size + slack` p's at times `k * 7_200_000 + 3_600_000 + i * 100`.

Call `mix.find_timed(log, times, Timing { max_duration: 3_600_000 }, size, size + slack,
max_results: count + 1, period: period)`.

**What it did.** The two times in each row should be about the same. Each was measured twice.

| `size` | `slack` | `count` | Period 0 | Period 3,600,000 |
|-|-|-|-|-|
| 25,000 | 1,000 | 19 | 0.12 s, 20 results | 2.7 s, 19 results |
| 10,000 | 500 | 48 | 0.09 s, 49 results | 1.6 s, 48 results |
| 1,000 | 50 | 490 | 0.05 s, 491 results | 0.27 s, 490 results |
| 100 | 10 | 4,700 | 0.05 s, 4,701 results | 0.23 s, 4,700 results |

With `max_results` one lower, the search with a period is fast. With it one higher, the search with
no period is slow too.

A plain random log shows a milder form. Take a million items at times 0, 1, 2 and so on, 20% r, 10%
x and the rest free. Want 6,000 r and 3,000 x, with the ticket's costs and one x required. The best
20 windows of exactly 30,000 items, of any duration, take 0.09 s with no period and 0.26 s with
period 60,000.

### For the owner to decide
These are documented, so they aren't bugs, but each could hurt a user.
1. **Should hours follow the clock?** Periods count from the first item, so an unrelated item can
   decide whether an incident is reported. The ticket's case 4 gives both incidents. Without its
   leading p, it gives only the first. So trimming a log's start can change results all through it.
   NOTES.md has this question too.
2. **Should a time cost bound the work?** Take the ticket's mix and the first 40,000 items of case
   7, with `rate: 1`, `max_cost: 10` and the largest `max_duration`. No result can last more than
   10, yet the search takes 3 s. Case 7's whole million take 0.3 s.
3. **Is it all right that a burst is slow unless `longest` is given?** With the ticket's mix and
   greatest duration, 39,999 p and then an x, all at one time, take 12 s. A log with coarse times
   could have such a burst.

## 2027-01-08, at 0fde726
No new bug was found. The review above tried the timed calls, so this one tried the others. The code
hasn't changed, so the bug above is still open.

### What was tried
All of it was through a program that imports the package.
- 36,000 random cases of `Mix.new`, `find` and `compare`, of up to 29 items, against a new slow
  model in Python. They had many ties, huge counts and costs, empty mixes and logs, and every
  refusal. All agreed, in each listed difference and in each error's words.
- Those cases used twelve types of symbol. Six aren't covered by the proofs: Char, i128, a tuple, a
  list of bytes, and an optional Int and Text. The symbols were easy to confuse, such as none and 0,
  "" and a NUL, records of ("ab", "") and ("a", "b"), and numbers that differ only above bit 63.
- Searches of a million items: with a million different symbols, long texts that are nearly alike,
  multiples of 2^40, an ingredient of 500,000 symbols, the best 20 for 100,000 ingredients, and
  narrow ranges of lengths from 10 to 500,000. Each took under a second.
- README.md's figures for memory, which hold for Int symbols. With Text, a whole program took 171 MB
  where README.md says about 100, and 351 MB where it says about 300.

### For the owner to decide
These are documented, so they aren't bugs, but each could hurt a user. Settings that aren't given
are the defaults.
1. **Is it all right that growing bursts can make a search 40 times slower?** README.md warns that
   windows are searched again "with many ingredients", but one is enough. Want 10,000 r. The log is
   "r p" 5,000 times, and then k r's and k p's for each k from 1 to 100, so 20,100 items.
   `find(log, 1, Int.max_value())` takes 79 s, and 1.9 s with the log reversed. Both give 15,150
   results. That log was built for the purpose, and it takes a large `wanted`: with 1,000, the times
   are 0.9 s and 0.4 s. Random logs showed no such effect.
2. **Should a result need at least one wanted item?** Want one r, and search nine p's at lengths 1
   to 8. That gives nine results, each a p alone at cost 2. So a caller who sets neither `required`
   nor `max_cost` finds incidents in a log that has none.
3. **Is it all right that two incidents can be reported as one that's neither?** Require one a and
   one b, and search a p b a p b at lengths 2 to 3. The only result is 2..4 at cost 0, the end of
   the first and the start of the second. 0..3 and 3..6, at cost 1 each, are both left out. NOTES.md
   says that the cheapest comes first, so counting results can undercount incidents.
