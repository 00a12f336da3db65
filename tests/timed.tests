// Examples of the timed calls, made from outside the package.

import ingredients {
  CostOverflow, Difference, DurationOverflow, FallingTime, Ingredient, InvalidLengths, Mix, Others,
  TimeCountMismatch, TimedComparison, TimedStretch, Timing,
}

const most = Int.max_value()
const within_30 = Timing { max_duration: 30 }
const one_r = Difference { ingredient: 0, count: 1, cost: 3 }

fn incident() -> Mix<u8> {
  Mix<u8>.new(
    [
      Ingredient { symbols: ['r'], wanted: 2, shortage_cost: 3 },
      Ingredient { symbols: ['x'], required: 1 },
    ],
    Others { surplus_cost: 0 },
  )
}

fn places(found: [TimedStretch<u8>]) -> List<(Int, Int, Int)> {
  found.map(stretch => (stretch.start, stretch.end, stretch.cost))
}

// Defaults and wording.

test "no time is tolerated or charged for by default" {
  expect within_30 == Timing { max_duration: 30, tolerated: 0, rate: 0 }
}

test "each error about times says what's wrong" {
  expect "{TimeCountMismatch { items: 3, times: 2 }}"
    == "each item needs one time, but there are 3 items and 2 times"
  expect "{FallingTime { position: 2 }}" == "the time at position 2 is less than the one before it"
  expect "{DurationOverflow {}}" == "the first and last times are too far apart to subtract"
}

// Comparisons.

test "a window that lasts too long is costed in full, in any order" {
  timing = Timing { max_duration: 30, tolerated: 10, rate: 2 }
  items = each("xprr", "rrpx")
  expect incident().compare_timed(items, [0, 5, 20, 40], timing) == TimedComparison {
    cost: 60,
    has_required: true,
    shortages: [],
    surpluses: [],
    others: Map<u8, Int>.of_pairs([('p', 1)]),
    others_cost: 0,
    duration: 40,
    time_cost: 60,
    is_within_max_duration: false,
  }
}

test "a window that lasts exactly the greatest duration keeps to it" {
  expect incident().compare_timed("rx", [-10, 20], within_30).is_within_max_duration
  expect not incident().compare_timed("rx", [-10, 21], within_30).is_within_max_duration
}

test "one item, or none, lasts 0" {
  timing = Timing { max_duration: 30, tolerated: 10, rate: 2 }
  empty = incident().compare_timed("", [], timing)
  expect (empty.cost, empty.duration, empty.time_cost) == (7, 0, 0)
  expect empty.is_within_max_duration and not empty.has_required
  expect incident().compare_timed("x", [each(Int.min_value(), 99, most)], timing).duration == 0
}

test "a comparison reports the first fault in its times" {
  mix = incident()
  costly = Timing { max_duration: 30, rate: most }
  expect mix.compare_timed("rrx", [5, 4], costly) fails TimeCountMismatch { items: 3, times: 2 }
  expect mix.compare_timed("", [5], costly) fails TimeCountMismatch { items: 0, times: 1 }
  expect mix.compare_timed("rrxr", [5, 5, 4, 3], costly) fails FallingTime { position: 2 }
  expect mix.compare_timed("rrx", [-1, -2, most], costly) fails FallingTime { position: 1 }
  expect mix.compare_timed("rx", [-1, most], costly) fails DurationOverflow {}
}

test "a comparison is refused for its own time cost, whatever the greatest duration" {
  timing = Timing { max_duration: each(30, 1), rate: 1 << 62 }
  expect incident().compare_timed("rx", [0, 2], timing) fails CostOverflow { length: 2 }
}

test "a comparison's time cost has to fit together with the mix's worst cost" {
  // At worst, two items lack 7 and add 1. These two cost 3.
  timing = Timing { max_duration: 30, rate: 1 }
  expect incident().compare_timed("rx", [0, most - 8], timing).cost == most - 5
  expect incident().compare_timed("rx", [0, most - 7], timing) fails CostOverflow { length: 2 }
}

// Searches within a greatest duration.

test "a window may last exactly the greatest duration, and no longer" {
  times = each([0, 10, 30], [-100, -90, -70])
  whole = incident().find_timed("rrx", times, within_30)
  expect places(whole) == [(0, 3, 0)] and whole[0].duration == 30

  cut = incident().find_timed("rrx", times, Timing { max_duration: 29 })
  expect places(cut) == [(1, 3, 3)] and cut[0].duration == 20 and cut[0].shortages == [one_r]
}

test "a window that lasts too long doesn't crowd out one that qualifies" {
  found = incident().find_timed("rrxr", [0, 1000, 1001, 1002], within_30)
  expect places(found) == [(1, 4, 0)] and found[0].duration == 2
  expect incident().find("rrxr", 1, 4).map(each => (each.start, each.end)) == [(0, 3)]
}

test "a window may begin or end among items that share a time" {
  (times, instant) = ([7; 7], Timing { max_duration: 0 })
  found = incident().find_timed("rprxxrr", times, instant)
  expect places(found) == [(0, 4, 0), (4, 7, 0)]
  expect found[0].others == Map<u8, Int>.of_pairs([('p', 1)])
  expect places(incident().find_timed("rprxxrr", times, instant, longest: 3))
    == [(4, 7, 0), (2, 4, 3)]
}

test "a search of too few items finds nothing" {
  expect incident().find_timed("", [], Timing { max_duration: most, rate: most }).is_empty()
  expect incident().find_timed("rx", [0, 1], within_30, shortest: each(3, most)).is_empty()
}

test "a sequence may last as long as the largest Int" {
  times = each([0, most], [Int.min_value(), -1])
  expect places(incident().find_timed("rx", times, within_30)) == [(1, 2, 6)]
  expect places(incident().find_timed("rx", times, Timing { max_duration: most })) == [(0, 2, 3)]
}

// Time costs, and the greatest cost.

test "the time cost counts in the ranking, and against max_cost" {
  (mix, times) = (incident(), [0, 10, 20, 100, 101, 102])
  expect places(mix.find_timed("rrxrxr", times, within_30)) == [(0, 3, 0), (3, 6, 0)]

  timing = Timing { max_duration: 30, tolerated: 18, rate: 1 }
  found = mix.find_timed("rrxrxr", times, timing)
  expect places(found) == [(3, 6, 0), (0, 3, 2)] and found[1].time_cost == 2
  expect places(mix.find_timed("rrxrxr", times, timing, max_cost: 1)) == [(3, 6, 0)]
  expect places(mix.find_timed("rrxrxr", times, timing, max_results: 1)) == [(3, 6, 0)]
}

test "a tight window that lacks an item can beat a slow one that has them all" {
  timing = Timing { max_duration: 30, tolerated: 5, rate: 1 }
  tight = incident().find_timed("rrx", [0, 8, 10], timing)
  expect places(tight) == [(1, 3, 3)] and tight[0].shortages == [one_r]
  expect (tight[0].duration, tight[0].time_cost) == (2, 0)

  slow = incident().find_timed("rrx", [0, 8, 10], timing, shortest: 3)
  expect places(slow) == [(0, 3, 5)]
  expect (slow[0].duration, slow[0].time_cost) == (10, 5)
}

test "the time cost decides which free items make up the shortest length" {
  two_r = Difference { ingredient: 0, count: 2, cost: 6 }
  two_p = Map<u8, Int>.of_pairs([('p', 2)])
  untimed = incident().find("ppxpp", 3, most)
  expect untimed.map(each => (each.start, each.end, each.cost)) == [(0, 3, 6)]
  expect untimed[0].shortages == [two_r] and untimed[0].others == two_p

  timing = Timing { max_duration: 30, rate: 1 }
  timed = incident().find_timed("ppxpp", [0, 10, 20, 21, 22], timing, shortest: 3)
  expect places(timed) == [(2, 5, 8)] and (timed[0].duration, timed[0].time_cost) == (2, 2)
  expect timed[0].shortages == [two_r] and timed[0].others == two_p
}

test "the greatest duration still holds where a longer one is tolerated" {
  timing = Timing { max_duration: 10, tolerated: 100, rate: 7 }
  expect places(incident().find_timed("rrx", [1, 5, 11], timing, max_cost: 3)) == [(0, 3, 0)]

  cut = incident().find_timed("rrx", [0, 5, 11], timing, max_cost: 3)
  expect places(cut) == [(1, 3, 3)] and (cut[0].duration, cut[0].time_cost) == (6, 0)
}

test "a result may last exactly as long as the greatest cost pays for" {
  timing = Timing { max_duration: 3600, tolerated: 5, rate: 2 }
  expect places(incident().find_timed("rrx", [0, 0, 7], timing, max_cost: 4)) == [(0, 3, 4)]
  expect incident().find_timed("rrx", [0, 0, 8], timing, max_cost: each(4, 5)).is_empty()
}

// Searches that are refused.

test "a search reports the first fault in its arguments" {
  mix = incident()
  costly = Timing { max_duration: 30, rate: most }
  expect mix.find_timed("rrx", [5, 4], costly, 3, 2) fails InvalidLengths {
    shortest: 3,
    longest: 2,
  }

  expect mix.find_timed("rrx", [5, 4], costly, shortest: 0) fails InvalidLengths { shortest: 0, .. }
  expect mix.find_timed("rrx", [5, 4], costly, longest: 0) fails InvalidLengths { longest: 0, .. }

  timing = each(within_30, costly)
  expect mix.find_timed("rrx", [5, 4], timing) fails TimeCountMismatch { items: 3, times: 2 }
  expect mix.find_timed("rrxr", [5, 5, 4, 3], timing) fails FallingTime { position: 2 }
  expect mix.find_timed("rrx", [-1, -2, most], timing) fails FallingTime { position: 1 }
  expect mix.find_timed("rx", [-1, most], timing) fails DurationOverflow {}
}

test "a search for no results finds none, but is still refused for a falling time" {
  mix = incident()
  expect mix.find_timed("rrx", [0, 1, 2], within_30, max_results: 0, period: 60).is_empty()
  expect mix.find_timed("rrx", [0, 2, 1], within_30, max_results: 0, period: 60) fails FallingTime {
    position: 2,
  }
}

test "a search's worst time cost is that of the limit or the whole sequence, whichever is less" {
  mix = incident()
  loose = Timing { max_duration: 30, rate: 1 << 62 }
  expect mix.find_timed("rx", [0, 2], loose) fails CostOverflow { length: 2 }
  expect places(mix.find_timed("rx", [0, 2], Timing { ..loose, max_duration: 1 })) == [(1, 2, 6)]
  expect places(mix.find_timed("rx", [0, 1], loose)) == [(1, 2, 6)]
}

test "a search's worst time cost has to fit together with the mix's worst cost" {
  (mix, timing) = (incident(), Timing { max_duration: most, rate: 1 })
  expect places(mix.find_timed("rx", [0, most - 8], timing, shortest: 2)) == [(0, 2, most - 5)]
  expect mix.find_timed("rx", [0, most - 7], timing) fails CostOverflow { length: 2 }
  expect places(mix.find_timed("rx", [0, most - 7], timing, longest: 1)) == [(1, 2, 6)]
}

test "a search is refused for a time cost that its greatest cost would rule out" {
  timing = Timing { max_duration: 1 << 62, rate: 2 }
  expect incident().find_timed("xx", [0, 1 << 62], timing, max_cost: 10) fails CostOverflow {
    length: 2,
  }
}

// Which period a window belongs to.

test "periods are counted from the first item's time" {
  first = each(0, 1, 59, -1, -61, Int.min_value(), most - 120)
  times = [0, 30, 59, 60, 119, 120].map(time => first + time)
  found = incident().find_timed("pxxxxx", times, within_30, period: 60)
  expect places(found) == [(1, 2, 6), (3, 4, 6), (5, 6, 6)]
}

test "trimming a log's start can change the results with a period" {
  (mix, log, times) = (incident(), "prrxrrx", [0, 58, 59, 61, 100, 101, 102])
  expect mix.find_timed(log, times, within_30, period: 60).size == 2
  expect mix.find_timed(log[1..], times[1..], within_30, period: 60).size == 1
}

test "a time on a boundary is in the later period" {
  found = incident().find_timed("rrxrrx", [0, 1, 2, 60, 61, 62], within_30, period: 60)
  expect places(found) == [(0, 3, 0), (3, 6, 0)]
}

test "a window belongs to the period of its first item, and may run on into the next" {
  found = incident().find_timed("prrxrrx", [0, 58, 59, 61, 100, 101, 102], within_30, period: 60)
  expect places(found) == [(1, 4, 0), (4, 7, 0)] and found[0].duration == 3
}

test "items that share a time share a period, and no items have no results" {
  expect places(incident().find_timed("rrxrrx", [0; 6], within_30, period: 1)) == [(0, 3, 0)]
  expect incident().find_timed("", [], within_30, period: 1).is_empty()
}

test "a period may be as short or as long as an Int allows" {
  (mix, times) = (incident(), [Int.min_value(), -2, -1])
  expect places(mix.find_timed("xxx", times, within_30, period: 1))
    == [(0, 1, 6), (1, 2, 6), (2, 3, 6)]
  expect places(mix.find_timed("xxx", times, within_30, period: most)) == [(0, 1, 6), (2, 3, 6)]
}

// Choosing each period's result.

test "a period has at most one result, and a skipped window doesn't count toward max_results" {
  (mix, log, times) = (incident(), "rrxrrxrrx", [0, 1, 2, 10, 11, 12, 100, 101, 102])
  all = mix.find_timed(log, times, within_30)
  expect places(all) == [(0, 3, 0), (3, 6, 0), (6, 9, 0)]
  expect mix.find_timed(log, times, within_30, period: 0) == all

  found = mix.find_timed(log, times, within_30, period: 60)
  expect places(found) == [(0, 3, 0), (6, 9, 0)]
  expect mix.find_timed(log, times, within_30, max_results: 2, period: 60) == found
}

test "a period's result is its best window, and the best still come first" {
  (mix, times) = (incident(), [0, 1, 40, 41, 42])
  expect places(mix.find_timed("rxrrx", times, within_30, period: 60)) == [(2, 5, 0)]
  expect places(mix.find_timed("rxrrx", times, within_30, period: 40)) == [(2, 5, 0), (0, 2, 3)]
}

test "a skipped window takes no room from others" {
  (mix, times) = (incident(), [0, 1, 2, 59, 60, 61])
  found = mix.find_timed("rrxrrx", times, within_30, period: 60)
  expect places(found) == [(0, 3, 0), (4, 6, 3)] and found[1].shortages == [one_r]
  expect places(mix.find_timed("rrxrrx", times, within_30, max_cost: 2, period: 60)) == [(0, 3, 0)]
}

test "the time cost counts in choosing a period's result" {
  (mix, times) = (incident(), [0, 10, 20, 100, 101, 102])
  expect places(mix.find_timed("rrxrxr", times, within_30, period: 1000)) == [(0, 3, 0)]

  timing = Timing { max_duration: 30, tolerated: 18, rate: 1 }
  expect places(mix.find_timed("rrxrxr", times, timing, period: 1000)) == [(3, 6, 0)]
}

test "a period falls back on its next best window if another period's result cuts into its best" {
  // The result 1..4 runs on into the second period, and takes the r that 3..5 needs.
  earlier = incident().find_timed("prxrxx", [0, 58, 59, 60, 61, 119], within_30, period: 60)
  expect places(earlier) == [(1, 4, 0), (4, 5, 6)]

  // The first period's best is 1..3, which runs on into the result 2..5.
  later = incident().find_timed("xrxrr", [0, 40, 60, 80, 81], within_30, period: 60)
  expect places(later) == [(2, 5, 0), (0, 1, 6)]
}

test "a free item can begin a result, to put it in a period that has none" {
  // The second period's result is 4..7, so its r x only gets in behind the first period's p.
  times = [0, 59, 60, 61, 100, 101, 102]
  found = incident().find_timed("pprxrrx", times, within_30, period: 60)
  expect places(found) == [(4, 7, 0), (1, 4, 3)]
}
