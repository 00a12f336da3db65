// Searches a million items: with short windows, with ones that are too long to recount each time,
// with other items that are free, and with a result for every item.

import ingredients { Ingredient, Mix, Others }
import random

const item_count = 1_000_000
const spacing = 1000
const burst_count = item_count / spacing

data WrongAnswer { search: Text }

// Every thousand items begin with a shuffled burst of five, and the rest are noise.
fn planted_bursts() -> List<u8> {
  var rng = random.new(1), sequence = List<u8>(), burst = copy "aaabc".bytes
  for _ in 0..burst_count {
    rng.shuffle(edit burst)
    sequence.extend(burst)
    sequence.grow_by(spacing - burst.size, 'x')
  }

  sequence
}

fn bursts(count: Int, others: Others) -> Mix<u8> {
  Mix<u8>.new(
    [
      Ingredient { symbols: ['a'], wanted: 3 * count },
      Ingredient { symbols: ['b'], wanted: count },
      Ingredient { symbols: ['c'], wanted: count, required: count },
    ],
    others,
  )
}

fn main() {
  sequence = planted_bursts()

  short = bursts(1, Others {}).find(sequence, 1, item_count, max_cost: 4)
  expected = List.filled_by(burst_count, at => (at * spacing, at * spacing + 5, 0))
  if short.map(each => (each.start, each.end, each.cost)) != expected {
    fail WrongAnswer { search: "short windows" }
  }

  length = 100 * spacing
  long = bursts(100, Others { surplus_cost: 0 }).find(sequence, length, length + 20)
  tiles = List.filled_by(item_count / length, at => (at * length, (at + 1) * length, 0))
  if long.map(each => (each.start, each.end, each.cost)) != tiles {
    fail WrongAnswer { search: "long windows" }
  }

  // The noise before a burst is free, but a tie goes to the shorter window.
  free = bursts(1, Others { surplus_cost: 0 }).find(sequence, 1, 100, max_cost: 0)
  if free.map(each => (each.start, each.end, each.cost)) != expected {
    fail WrongAnswer { search: "free others" }
  }

  // Without max_cost and max_results, nothing is cut off.
  singles = Mix<u8>.new([Ingredient { symbols: ['a'] }]).find(sequence, 1, 1)
  if singles.size != item_count { fail WrongAnswer { search: "single items" } }
}
