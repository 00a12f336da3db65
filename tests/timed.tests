// Examples of the timed calls, made from outside the package.

import ingredients {
  CostOverflow, Difference, DurationOverflow, FallingTime, Ingredient, Mix, Others,
  TimeCountMismatch, TimedComparison, Timing,
}

const most = Int.max_value()
const within_30 = Timing { max_duration: 30 }

fn incident() -> Mix<u8> {
  Mix<u8>.new(
    [
      Ingredient { symbols: ['r'], wanted: 2, shortage_cost: 3 },
      Ingredient { symbols: ['x'], required: 1 },
    ],
    Others { surplus_cost: 0 },
  )
}

test "no time is tolerated or charged for by default" {
  expect within_30 == Timing { max_duration: 30, tolerated: 0, rate: 0 }
}

test "a window that lasts too long is costed in full, in any order" {
  timing = Timing { max_duration: 30, tolerated: 10, rate: 2 }
  items = each("xprr", "rrpx")
  expect incident().compare_timed(items, [0, 5, 20, 40], timing) == TimedComparison {
    cost: 60,
    has_required: true,
    shortages: [],
    surpluses: [],
    others: Map<u8, Int>.of_pairs([('p', 1)]),
    others_cost: 0,
    duration: 40,
    time_cost: 60,
    is_within_max_duration: false,
  }
}

test "a window that lasts exactly the greatest duration keeps to it" {
  expect incident().compare_timed("rx", [-10, 20], within_30).is_within_max_duration
  expect not incident().compare_timed("rx", [-10, 21], within_30).is_within_max_duration
}

test "one item, or none, lasts 0" {
  timing = Timing { max_duration: 30, tolerated: 10, rate: 2 }
  empty = incident().compare_timed("", [], timing)
  expect (empty.cost, empty.duration, empty.time_cost) == (7, 0, 0)
  expect empty.is_within_max_duration and not empty.has_required
  expect incident().compare_timed("x", [each(Int.min_value(), 99, most)], timing).duration == 0
}

test "a comparison reports the first fault in its times" {
  mix = incident()
  costly = Timing { max_duration: 30, rate: most }
  expect mix.compare_timed("rrx", [5, 4], costly) fails TimeCountMismatch { items: 3, times: 2 }
  expect mix.compare_timed("", [5], costly) fails TimeCountMismatch { items: 0, times: 1 }
  expect mix.compare_timed("rrxr", [5, 5, 4, 3], costly) fails FallingTime { position: 2 }
  expect mix.compare_timed("rrx", [-1, -2, most], costly) fails FallingTime { position: 1 }
  expect mix.compare_timed("rx", [-1, most], costly) fails DurationOverflow {}
}

test "a comparison is refused for its own time cost, whatever the greatest duration" {
  timing = Timing { max_duration: each(30, 1), rate: 1 << 62 }
  expect incident().compare_timed("rx", [0, 2], timing) fails CostOverflow { length: 2 }
}

test "a comparison's time cost has to fit together with the mix's worst cost" {
  // At worst, two items lack 7 and add 1. These two cost 3.
  timing = Timing { max_duration: 30, rate: 1 }
  expect incident().compare_timed("rx", [0, most - 8], timing).cost == most - 5
  expect incident().compare_timed("rx", [0, most - 7], timing) fails CostOverflow { length: 2 }
}

test "each error about times says what's wrong" {
  expect "{TimeCountMismatch { items: 3, times: 2 }}"
    == "each item needs one time, but there are 3 items and 2 times"
  expect "{FallingTime { position: 2 }}" == "the time at position 2 is less than the one before it"
  expect "{DurationOverflow {}}" == "the first and last times are too far apart to subtract"
}
