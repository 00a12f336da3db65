// Searches a million items: with short windows, with ones that are too long to recount each time,
// with other items that have no surplus cost, and with a result for every item.

import ingredients { Ingredient, Others }
import random
import ./support/searches { Search }

const item_count = 1_000_000
const spacing = 1000
const burst_count = item_count / spacing

// Every thousand items begin with a shuffled burst of five, and the rest are noise.
fn planted_bursts() -> List<u8> {
  var rng = random.new(1), sequence = List<u8>(), burst = copy "aaabc".bytes
  for _ in 0..burst_count {
    rng.shuffle(edit burst)
    sequence.extend(burst)
    sequence.grow_by(spacing - burst.size, 'x')
  }

  sequence
}

fn bursts(count: Int) -> List<Ingredient<u8>> {
  [
    Ingredient { symbols: ['a'], wanted: 3 * count },
    Ingredient { symbols: ['b'], wanted: count },
    Ingredient { symbols: ['c'], wanted: count, required: count },
  ]
}

fn main() {
  log = planted_bursts()
  each_burst = List.filled_by(burst_count, at => (at * spacing, at * spacing + 5, 0))
  Search {
    name: "short windows",
    ingredients: bursts(1),
    others: Others {},
    log,
    longest: item_count,
    max_cost: 4,
  }.check_finds(each_burst)

  length = 100 * spacing
  Search {
    name: "long windows",
    ingredients: bursts(100),
    others: Others { surplus_cost: 0 },
    log,
    shortest: length,
    longest: length + 20,
  }.check_finds(List.filled_by(item_count / length, at => (at * length, (at + 1) * length, 0)))

  // The noise before a burst is free, but a tie goes to the shorter window.
  Search {
    name: "free others",
    ingredients: bursts(1),
    others: Others { surplus_cost: 0 },
    log,
    longest: 100,
    max_cost: 0,
  }.check_finds(each_burst)

  // Without max_cost and max_results, nothing is cut off.
  singles = Search {
    name: "single items",
    ingredients: [Ingredient { symbols: ['a'] }],
    others: Others {},
    log,
    longest: 1,
  }

  each_item = List.filled_by(item_count, at => (at, at + 1, if log[at] == 'a' { 0 } else { 2 }))
  singles.check_finds(each_item.sorted_by(((_, _, cost)) => cost))
}
