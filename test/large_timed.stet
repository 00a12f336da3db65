// Searches a million items with no longest length, and with times and periods of several shapes.
// Other items are free, and a wanted one never occurs.

import ingredients { Ingredient, Mix, Others, Timing }

const item_count = 1_000_000
const spacing = 1000

data WrongAnswer { search: Text }
data TooSlow { search: Text, took: Duration }

// The results should be the first x, and then one every `step` items.
fn check_search(search: Str, times: [Int], timing: Timing, period: Int = 0, step: Int = spacing) {
  mix = Mix<u8>.new(
    [
      Ingredient { symbols: ['r'], wanted: 2, shortage_cost: 3 },
      Ingredient { symbols: ['x'], required: 1 },
    ],
    Others { surplus_cost: 0 },
  )

  sequence: List<u8> =
    List.filled_by(item_count, at => if (at + 1) % spacing == 0 { 'x' } else { 'p' })
  began = Clock.monotonic()
  found = mix.find_timed(sequence, times, timing, period: period)
  took = Clock.monotonic() - began
  if took >= 10s { fail TooSlow { search, took } }

  expected =
    List.filled_by(item_count / step, at => (at * step + spacing - 1, at * step + spacing, 6))
  if found.map(each => (each.start, each.end, each.cost)) != expected {
    fail WrongAnswer { search }
  }
}

fn main() {
  steady = List.filled_by(item_count, at => at)
  check_search("steady times", steady, Timing { max_duration: 100 })
  check_search("shared times", List.filled_by(item_count, at => at / 100), Timing {
    max_duration: 0,
  })

  // One busy moment mustn't slow down the search of the rest.
  check_search("a busy moment", List.filled_by(item_count, at => max(at, 5000)), Timing {
    max_duration: 10,
  })

  within_30 = Timing { max_duration: 30 }
  check_search("long periods", steady, within_30, period: 10_000, step: 10_000)
  check_search("short periods", steady, within_30, period: 1)
  check_search("one period", steady, within_30, period: Int.max_value(), step: item_count)

  // Nearly all of these 10^18 periods are empty.
  check_search("empty periods", steady.map(time => time * 1_000_000_000_000), within_30, period: 1)
}
