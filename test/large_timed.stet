// Searches a million items with no longest length, and with times and periods of several shapes.
// Other items have no surplus cost, and a wanted one never occurs.

import ingredients { Timing }
import ./support/searches { Search, most }

const item_count = 1_000_000
const spacing = 1000

// The results should be the first x, and then one every `step` items.
fn check_search(name: Str, times: [Int], max_duration: Int, period: Int = 0, step: Int = spacing) {
  expected =
    List.filled_by(item_count / step, at => (at * step + spacing - 1, at * step + spacing, 6))
  Search {
    name,
    log: List.filled_by(item_count, at => if (at + 1) % spacing == 0 { 'x' } else { 'p' }),
    times,
    timing: Timing { max_duration },
    period,
  }.check_finds(expected)
}

fn main() {
  steady = List.filled_by(item_count, at => at)
  check_search("steady times", steady, max_duration: 100)
  check_search("shared times", steady.map(time => time / 100), max_duration: 0)

  // One busy moment mustn't slow down the search of the rest.
  check_search("a busy moment", steady.map(time => max(time, 5000)), max_duration: 10)

  check_search("long periods", steady, max_duration: 30, period: 10_000, step: 10_000)
  check_search("short periods", steady, max_duration: 30, period: 1)
  check_search("one period", steady, max_duration: 30, period: most, step: item_count)

  // Nearly all of these 10^18 periods are empty.
  far_apart = steady.map(time => time * 1_000_000_000_000)
  check_search("empty periods", far_apart, max_duration: 30, period: 1)
}
