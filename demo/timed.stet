// Searches a log for two retries and a restart within 30 seconds, and prefers the tighter bursts.

import ingredients { Ingredient, Mix, Others, Timing }

fn main() {
  incident = Mix<Text>.new(
    [
      Ingredient { symbols: ["retry"], wanted: 2, shortage_cost: 3 },
      Ingredient { symbols: ["restart"], required: 1 },
    ],
    Others { surplus_cost: 0 },
  )

  log: List<Text> = ["retry", "retry", "restart", "retry", "restart", "retry", "retry", "restart"]
  seconds = [0, 10, 20, 100, 101, 102, 500, 900]
  timing = Timing { max_duration: 30, tolerated: 18, rate: 1 }
  for stretch in incident.find_timed(log, seconds, timing) {
    Console.print("{stretch.start}..{stretch.end} lasts {stretch.duration}, costs {stretch.cost}")
  }

  for stretch in incident.find_timed(log, seconds, timing, period: 600) {
    Console.print("{stretch.start}..{stretch.end} is the best of its ten minutes")
  }
}
