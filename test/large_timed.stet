// Searches a million items with no longest length, so that only their times bound the work. Other
// items are free, and a wanted one never occurs.

import ingredients { Ingredient, Mix, Others, Timing }

const item_count = 1_000_000
const spacing = 1000

data WrongAnswer { search: Text }
data TooSlow { search: Text, took: Duration }

fn check_search(search: Str, times: [Int], timing: Timing) {
  mix = Mix<u8>.new(
    [
      Ingredient { symbols: ['r'], wanted: 2, shortage_cost: 3 },
      Ingredient { symbols: ['x'], required: 1 },
    ],
    Others { surplus_cost: 0 },
  )

  sequence: List<u8> =
    List.filled_by(item_count, at => if (at + 1) % spacing == 0 { 'x' } else { 'p' })
  began = Clock.monotonic()
  found = mix.find_timed(sequence, times, timing)
  took = Clock.monotonic() - began
  if took >= 10s { fail TooSlow { search, took } }

  expected =
    List.filled_by(item_count / spacing, at => ((at + 1) * spacing - 1, (at + 1) * spacing, 6))
  if found.map(each => (each.start, each.end, each.cost)) != expected {
    fail WrongAnswer { search }
  }
}

fn main() {
  check_search("steady times", List.filled_by(item_count, at => at), Timing { max_duration: 100 })
  check_search("shared times", List.filled_by(item_count, at => at / 100), Timing {
    max_duration: 0,
  })

  // One busy moment mustn't slow down the search of the rest.
  check_search("a busy moment", List.filled_by(item_count, at => max(at, 5000)), Timing {
    max_duration: 10,
  })
}
