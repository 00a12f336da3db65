// Long runs of other items that have no surplus cost mustn't make a search slow.

import ingredients { Ingredient, Others, Timing }
import random
import ./support/searches { Search, most }

const item_count = 1_000_000

fn check_busy_log() {
  var log = List.filled(item_count, u8('p'))
  starts = List.filled_by(10, at => 50_000 + at * 100_000)
  for start in starts {
    (log[start], log[start + 1], log[start + 2]) = ('r', 'r', 'x')
  }

  Search {
    name: "a busy log",
    log,
    times: List.filled_by(item_count, at => at / 1000),
  }.check_finds(starts.map(start => (start, start + 3, 0)))
}

fn check_one_burst() {
  log: List<u8> = List.filled_by(item_count, at => if at == 999_999 { 'x' } else { 'p' })
  burst = Search { name: "one burst", log, times: List.filled(item_count, 0) }
  burst.check_finds([(999_999, 1_000_000, 6)])
  Search { ..burst, name: "one burst, untimed", times: none }.check_finds([(999_999, 1_000_000, 6)])
  Search { ..burst, name: "one burst, 3 or more", shortest: 3 }.check_finds([
    (999_997, 1_000_000, 6),
  ])
}

// No item is ever a z, so a mix that wants one has windows that grow to look for it.
fn random_ingredients(edit rng: random.Rng) -> List<Ingredient<u8>> {
  "rxz".bytes.map(symbol => {
    wanted = rng.below(4)
    required = if symbol == 'x' { rng.below(wanted + 1) } else { 0 }
    Ingredient<u8> { symbols: [symbol], wanted, required, surplus_cost: rng.below(2) }
  })
}

// Up to 500 items belong to an ingredient, and the others are of two symbols.
fn random_log(edit rng: random.Rng, size: Int) -> List<u8> {
  var log = List.filled_by(size, _ => "pq".bytes[rng.below(2)])
  for _ in 0..rng.below(500) { log[rng.below(size)] = "rx".bytes[rng.below(2)] }
  log
}

fn random_times(edit rng: random.Rng, size: Int) -> List<Int>? {
  match rng.below(5) {
    0 => none
    1 => List.filled_by(size, at => at / 1000)
    2 => List.filled_by(size, at => at)
    // These slow down or speed up, so that a time cost ranks the windows from either end.
    3 => List.filled_by(size, at => at * at)
    else => List.filled_by(size, at => at * (2 * size - at))
  }
}

// However far a window may grow, the free items should take no longer than if it couldn't grow.
fn check_random_search(seed: u64) {
  var rng = random.new(seed)
  size = 200_000
  search = Search {
    name: "seed {seed}",
    ingredients: random_ingredients(edit rng),
    others: Others { tolerated: rng.below(3), surplus_cost: 0 },
    log: random_log(edit rng, size),
    times: random_times(edit rng, size),
    timing: Timing { max_duration: [most, 30_000][rng.below(2)], rate: rng.below(2) },
    shortest: [1, 2, 3, 5000][rng.below(4)],
    longest: [most, most, 50_000][rng.below(3)],
    period: [0, 0, 1, 50, 10_000][rng.below(5)],
  }

  fixed = Search { ..search, name: "seed {seed}, at one length", longest: search.shortest }
  _ = search.check_keeps_up_with(fixed.run())
}

fn main() {
  check_busy_log()
  check_one_burst()
  for seed in 0..100 { check_random_search(u64(seed)) }
}
