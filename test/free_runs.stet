// Long runs of other items that have no surplus cost mustn't make a search slow.

import ./support/searches { Search }

const item_count = 1_000_000

fn check_busy_log() {
  var log = List.filled(item_count, u8('p'))
  starts = List.filled_by(10, at => 50_000 + at * 100_000)
  for start in starts {
    (log[start], log[start + 1], log[start + 2]) = ('r', 'r', 'x')
  }

  Search {
    name: "a busy log",
    log,
    times: List.filled_by(item_count, at => at / 1000),
  }.check_finds(starts.map(start => (start, start + 3, 0)))
}

fn check_one_burst() {
  log: List<u8> = List.filled_by(item_count, at => if at == 999_999 { 'x' } else { 'p' })
  burst = Search { name: "one burst", log, times: List.filled(item_count, 0) }
  burst.check_finds([(999_999, 1_000_000, 6)])
  Search { ..burst, name: "one burst, untimed", times: none }.check_finds([(999_999, 1_000_000, 6)])
  Search { ..burst, name: "one burst, 3 or more", shortest: 3 }.check_finds([
    (999_997, 1_000_000, 6),
  ])
}

fn main() {
  check_busy_log()
  check_one_burst()
}
