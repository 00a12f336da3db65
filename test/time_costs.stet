// Durations that the greatest cost rules out mustn't make a search slow.

import ingredients { Ingredient, Timing }
import ./support/searches { Search, incident, most }

const item_count = 1_000_000

// An x ends every thousand items, and each result is the last `length` of them.
fn check_filled_with(filler: u8, ingredients: [Ingredient<u8>], length: Int, cost: Int) {
  lowered = Search {
    name: "{Char(filler)} within 10",
    ingredients,
    log: List.filled_by(item_count, at => if at % 1000 == 999 { 'x' } else { filler }),
    times: List.filled_by(item_count, at => at),
    timing: Timing { max_duration: 10, rate: 1 },
    max_cost: 10,
  }

  quick = lowered.run()
  expected = List.filled_by(1000, at => ((at + 1) * 1000 - length, (at + 1) * 1000, cost))
  quick.check_places(expected)

  var loose = lowered
  for max_duration in [3600, most] {
    loose.name = "{Char(filler)} within {max_duration}"
    loose.timing.max_duration = max_duration
    loose.check_keeps_up_with(quick).check_places(expected)
  }
}

fn main() {
  check_filled_with('p', incident, length: 1, cost: 6)
  check_filled_with('r', [Ingredient { ..incident[0], surplus_cost: 0 }, incident[1]], 3, cost: 2)
}
