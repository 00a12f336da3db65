// Searches a log for roughly three retries, a timeout and a restart close together.

import ingredients { Difference, Ingredient, Mix, Others }

const log: List<Text> = [
  "login", "retry", "ping", "reset", "retry", "restart", "login", "login",
  "retry", "timeout", "retry", "restart", "retry", "ping", "login", "ping",
  "retry", "retry", "retry", "timeout", "login", "ping", "login", "ping", "login", "ping",
  "retry", "timeout", "retry", "reset", "retry", "restart",
]

fn describe(mix: Mix<Text>, difference: Difference) -> Text {
  symbols = mix.ingredients[difference.ingredient].symbols
  "{difference.count} {symbols.join(" or ")}"
}

fn main() {
  incident = Mix<Text>.new(
    [
      Ingredient { symbols: ["retry"], wanted: 3, shortage_cost: 2 },
      Ingredient { symbols: ["timeout", "reset"], shortage_cost: 4 },
      Ingredient { symbols: ["restart"], required: 1 },
    ],
    Others { tolerated: 1 },
  )

  for stretch in incident.find(log, shortest: 3, longest: 8, max_cost: 3) {
    events = log[stretch.start..stretch.end].join(" ")
    Console.print("{stretch.start}..{stretch.end} costs {stretch.cost}: {events}")
    for shortage in stretch.shortages { Console.print("  lacks {describe(incident, shortage)}") }
    for surplus in stretch.surpluses { Console.print("  adds {describe(incident, surplus)}") }
    for symbol, count in stretch.others { Console.print("  adds {count} {symbol}") }
  }
}
