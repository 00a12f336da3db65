// Long windows mustn't make a search slow where it has to go through all of them, as it does when
// a period or a high limit leaves the limit on results unfilled.

import ingredients { Ingredient, Others, Timing }
import random
import ./support/searches { Search, most }

const hour = 3_600_000

// Each storm of x's is followed by a quiet spell, and the first storm is twice the size.
fn storms() -> Search {
  var log = List<u8>(), times = List<Int>()
  for k in 0..19 {
    for i in 0..if k == 0 { 50_000 } else { 25_000 } {
      log.push('x')
      times.push(2 * k * hour + i)
    }

    for i in 0..26_000 {
      log.push('p')
      times.push((2 * k + 1) * hour + 100 * i)
    }
  }

  Search {
    name: "the best 20 of the storms",
    ingredients: [Ingredient { symbols: ['x'], required: 1, surplus_cost: 0 }],
    others: Others {},
    log,
    times,
    timing: Timing { max_duration: hour },
    shortest: 25_000,
    longest: 26_000,
    max_results: 20,
  }
}

fn check_storms() {
  starts = List.filled_by(19, k => if k == 0 { 0 } else { 25_000 + k * 51_000 })
  one_each = starts.map(start => (start, start + 25_000, 0))
  var all = copy one_each
  all.insert(1, (25_000, 50_000, 0))

  filled = storms()
  quick = filled.run()
  quick.check_places(all)

  unfilled = Search { ..filled, name: "the best 21 of the storms", max_results: 21 }
  unfilled.check_keeps_up_with(quick).check_places(all)

  hourly = Search { ..filled, name: "the best of each hour's storms", period: hour }
  hourly.check_keeps_up_with(quick).check_places(one_each)
}

// Storms cut into the windows that start in the quiet spells between them. Both are mixes of two
// kinds of item, and none is free.
fn random_storms(seed: u64) -> Search {
  var rng = random.new(seed), log = List<u8>()
  (shortest, slack) = (5000 + rng.below(30_000), 200 + rng.below(500))
  while log.size < 1_000_000 {
    for _ in 0..shortest { log.push("rx".bytes[rng.below(2)]) }
    for _ in 0..shortest + slack { log.push("yp".bytes[rng.below(2)]) }
  }

  Search {
    name: "seed {seed}",
    ingredients: [
      Ingredient { symbols: ['r'], surplus_cost: 0 },
      Ingredient { symbols: ['x'], required: rng.below(2), shortage_cost: 2000, surplus_cost: 0 },
      Ingredient { symbols: ['y'], wanted: rng.below(3) },
    ],
    others: Others {},
    log,
    times: List.filled_by(log.size, at => at),
    timing: Timing { max_duration: most },
    shortest,
    longest: shortest + slack,
    period: [0, 1000, 2 * shortest][rng.below(3)],
  }
}

// Every window has to be tried just to find the best, and finding the rest shouldn't add much.
fn check_random_storms(seed: u64) {
  all = random_storms(seed)
  best = Search { ..all, name: "seed {seed}, the best one", max_results: 1, period: 0 }
  _ = all.check_keeps_up_with(best.run())
}

fn main() {
  check_storms()
  for seed in 0..12 { check_random_storms(u64(seed)) }
}
