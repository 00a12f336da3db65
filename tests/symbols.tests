// Uses a caller's own types as symbols.

import ingredients { Difference, Ingredient, Mix, Others }

type Event = retry | timeout | exit(Int) | message(Text)
data Request { path: Text, status: u16 }

test "a variant's cases are symbols, and differ by what they hold" {
  crash = Mix<Event>.new(
    [
      Ingredient { symbols: [:retry], wanted: 2, shortage_cost: 3 },
      Ingredient { symbols: [:exit(1), :message("panic")], required: 1 },
    ],
    Others { tolerated: 1 },
  )

  log: List<Event> = [:retry, :exit(0), :message("panic"), :timeout, :exit(1), :retry, :retry]
  found = crash.find(log, shortest: 3, longest: 3)
  expect found.map(each => (each.start, each.end, each.cost)) == [(4, 7, 0), (0, 3, 3)]
  expect found[1].shortages == [Difference { ingredient: 0, count: 1, cost: 3 }]
  expect found[1].others == Map<Event, Int>.of_pairs([(:exit(0), 1)])
  expect not crash.compare([:exit(2), :message("calm")]).has_required
}

test "records are the same symbol only if all of their fields are equal" {
  denied = Request { path: "/login", status: 401 }
  allowed = Request { path: "/login", status: 200 }
  elsewhere = Request { path: "/admin", status: 401 }
  break_in = Mix<Request>.new([
    Ingredient { symbols: [denied], wanted: 2, required: 1, tolerated: 1 },
    Ingredient { symbols: [allowed], required: 1 },
  ])

  log = [elsewhere, allowed, denied, elsewhere, denied, denied, allowed]
  found = break_in.find(log, shortest: 5, longest: 5)
  expect found.map(each => (each.start, each.end, each.cost)) == [(1, 6, 1)]
  expect found[0].surpluses == [Difference { ingredient: 0, count: 1, cost: 0 }]
  expect found[0].others == Map<Request, Int>.of_pairs([(elsewhere, 1)])
}

test "two ingredients can't share a symbol, but may share its case" {
  failed = Ingredient<Event> { symbols: [:exit(1)] }
  expect Mix<Event>.new([failed, Ingredient { symbols: [:exit(2)] }]) succeeds
  expect Mix<Event>.new([failed, Ingredient { symbols: [:exit(1)] }]) fails :shared_symbol(0, 1)
}
