fn incident() -> Mix<Text> {
  Mix<Text>.new(
    [
      Ingredient { symbols: ["retry"], wanted: 3, tolerated: 1, surplus_cost: 2 },
      Ingredient { symbols: ["timeout", "reset"], shortage_cost: 5 },
      Ingredient { symbols: ["restart"], required: 1 },
    ],
    Others { tolerated: 1, surplus_cost: 3 },
  )
}

fn events(line: Str) -> List<Text> { line.words().map(word => "{word}") }

test "the wanted items cost nothing, in any order and by any of their symbols" {
  line = each("retry retry retry timeout restart", "restart retry reset retry retry")
  expect incident().compare(events(line)) == Comparison {
    cost: 0,
    has_required: true,
    shortages: [],
    surpluses: [],
    others: Map(),
    others_cost: 0,
  }
}

test "each shortage is charged at its own ingredient's cost" {
  comparison = incident().compare(events("retry restart"))
  expect comparison.cost == 7 and comparison.has_required
  expect comparison.shortages == [
    Difference { ingredient: 0, count: 2, cost: 2 },
    Difference { ingredient: 1, count: 1, cost: 5 },
  ]
}

test "a tolerated surplus is listed, and only the rest is charged" {
  (retries, count, cost) = each((4, 1, 0), (5, 2, 2), (6, 3, 4))
  comparison = incident().compare(events("timeout restart" + " retry".repeat(retries)))
  expect comparison.surpluses == [Difference { ingredient: 0, count, cost }]
  expect comparison.cost == cost
}

test "other items are listed by symbol, and share one tolerance" {
  comparison = incident().compare(events("retry ping retry login retry ping reset restart"))
  expect comparison.others == Map<Text, Int>.of_pairs([("ping", 2), ("login", 1)])
  expect comparison.others_cost == 6 and comparison.cost == 6
}

test "the defaults are those that the README gives" {
  expect Ingredient<u8> { symbols: ['a'] } == Ingredient<u8> {
    symbols: ['a'],
    wanted: 1,
    required: 0,
    tolerated: 0,
    shortage_cost: 1,
    surplus_cost: 1,
  }

  expect Mix<u8>.new([]).others == Others { tolerated: 0, surplus_cost: 1 }
}

test "an empty window lacks everything" {
  comparison = incident().compare([])
  expect comparison.cost == 9 and not comparison.has_required
}

test "a mix that makes no sense is refused" {
  a = Ingredient<u8> { symbols: ['a'] }
  expect Mix<u8>.new([a, Ingredient { symbols: [] }]) fails :no_symbols(1)
  expect Mix<u8>.new([Ingredient { ..a, required: 2 }]) fails :requires_more_than_wanted(0)
  expect Mix<u8>.new([a, Ingredient { symbols: ['b', 'a'] }]) fails :shared_symbol(0, 1)
}

test "each error says what's wrong" {
  expect "{MixError.no_symbols(1)}" == "ingredient 1 has no symbols"
  expect "{MixError.requires_more_than_wanted(2)}"
    == "ingredient 2 requires more items than it wants"
  expect "{MixError.shared_symbol(0, 1)}" == "ingredients 0 and 1 share a symbol"
  expect "{CostOverflow { length: 7 }}"
    == "the costs are too large to add up for a window of length 7"
  expect "{InvalidLengths { shortest: 3, longest: 2 }}"
    == "lengths need 1 <= shortest <= longest, but those are 3 and 2"
}

test "a count or a cost from outside is accepted from 0 up" {
  number = each(0, 1, Int.max_value())
  expect Count.of(number) == number and Cost.of(number) == number
}

test "a negative count or cost from outside is refused" {
  number = each(-1, Int.min_value())
  expect Count.of(number) == none and Cost.of(number) == none
}

test "a symbol that's repeated within an ingredient is counted once" {
  expect Mix<u8>.new([Ingredient { symbols: ['a', 'a'] }]).compare("a").cost == 0
}

test "with no ingredients, every item is one of the others" {
  expect Mix<u8>.new([]).compare("aab").others_cost == 3
}

test "symbols can be borrowed" {
  mix = Mix<Str>.new([Ingredient { symbols: ["retry"], wanted: 2 }])
  expect mix.compare("retry ping".words().list()).cost == 2
}

test "a cost can reach the largest Int, and is refused beyond it" {
  most = Int.max_value()
  fussy = Mix<u8>.new([], Others { surplus_cost: most })
  expect fussy.compare("x").cost == most
  expect fussy.compare("xx") fails CostOverflow { length: 2 }

  greedy = Mix<u8>.new([Ingredient { symbols: ['a'], wanted: most, shortage_cost: most }])
  expect greedy.compare("a") fails CostOverflow { length: 1 }
}

fn places<T: Key + Copy>(found: [Stretch<T>]) -> List<(Int, Int, Int)> {
  found.map(stretch => (stretch.start, stretch.end, stretch.cost))
}

fn one_of_each(letters: Str, others: Others = Others {}) -> Mix<u8> {
  Mix<u8>.new(
    letters.bytes.map(letter => Ingredient<u8> { symbols: [letter], shortage_cost: 2 }),
    others,
  )
}

test "a search returns the cheapest stretch first, and says what each lacks or adds" {
  log = events("retry ping reset retry restart ping ping retry timeout retry restart retry retry")
  found = incident().find(log, shortest: 3, longest: 7)
  expect places(found) == [(7, 12, 0), (0, 5, 1)]
  expect found[1].shortages == [Difference { ingredient: 0, count: 1, cost: 1 }]
  expect found[1].others == Map<Text, Int>.of_pairs([("ping", 1)])
}

const two_r_and_an_x: List<Ingredient<u8>> = [
  Ingredient { symbols: ['r'], wanted: 2, shortage_cost: 3 },
  Ingredient { symbols: ['x'], required: 1 },
]

test "an unwanted ingredient with no surplus cost is listed, and doesn't use up others' tolerance" {
  harmless = Ingredient<u8> { symbols: ['h'], wanted: 0, surplus_cost: 0 }
  mix = Mix<u8>.new(two_r_and_an_x + [harmless], Others { tolerated: 1, surplus_cost: 5 })
  found = mix.find("hrhhprxh", 1, Int.max_value())
  expect places(found) == [(1, 7, 0)]
  expect found[0].surpluses == [Difference { ingredient: 2, count: 2, cost: 0 }]
  expect found[0].others == Map<u8, Int>.of_pairs([('p', 1)])
}

test "a result takes in an unwanted ingredient only if that costs less than the shortage" {
  cheap = Ingredient<u8> { symbols: ['d'], wanted: 0, surplus_cost: 2 }
  whole = Mix<u8>.new(two_r_and_an_x + [cheap], Others { surplus_cost: 0 })
    .find("rdrx", 1, Int.max_value())
  expect places(whole) == [(0, 4, 2)]
  expect whole[0].surpluses == [Difference { ingredient: 2, count: 1, cost: 2 }]

  dear = Ingredient { ..cheap, surplus_cost: 3 }
  cut = Mix<u8>.new(two_r_and_an_x + [dear], Others { surplus_cost: 0 })
    .find("rdrx", 1, Int.max_value())
  expect places(cut) == [(2, 4, 3)]
  expect cut[0].shortages == [Difference { ingredient: 0, count: 1, cost: 3 }]
}

test "a shortage that costs nothing is still listed, and the required items are still needed" {
  mix = Mix<u8>.new(
    [Ingredient { symbols: ['t', 'u'], wanted: 3, required: 2, shortage_cost: 0 }],
    Others { surplus_cost: 0 },
  )

  found = mix.find("tpu", 1, Int.max_value())
  expect places(found) == [(0, 3, 0)]
  expect found[0].shortages == [Difference { ingredient: 0, count: 1, cost: 0 }]
  expect found[0].others == Map<u8, Int>.of_pairs([('p', 1)])
  expect mix.find("tpp", 1, Int.max_value()).is_empty()
}

test "a cheap window that lacks a required item loses to a costly one that has it" {
  log = events("retry retry retry timeout ping ping ping restart")
  expect places(incident().find(log, 4, 4)) == [(4, 8, 14)]
  expect incident().find(log[..7], 1, 7).is_empty()
}

test "a window that a better one cuts into is tried again at a shorter length" {
  expect places(one_of_each("abc").find("abxcab", 2, 4)) == [(3, 6, 0), (0, 2, 2)]
}

test "a result needs no wanted item, unless one is required or the cost is limited" {
  mix = one_of_each("r")
  expect places(mix.find("pp", 1, 2)) == [(0, 1, 3), (1, 2, 3)]
  expect mix.find("pp", 1, 2, max_cost: 1).is_empty()
}

test "the cheapest window wins even if it overlaps two dearer ones" {
  mix = Mix<u8>.new("ab".bytes.map(letter => Ingredient<u8> { symbols: [letter], required: 1 }))
  expect places(mix.find("apbapb", 1, 6)) == [(2, 4, 0)]
}

test "ties go to the window that ends first, and then to the shorter one" {
  mix = one_of_each("ab", Others { surplus_cost: 0 })
  expect places(mix.find("xaxbaxbx", 1, 8, max_cost: 0)) == [(1, 4, 0), (4, 7, 0)]
}

test "max_cost and max_results cut off the worst results" {
  mix = one_of_each("ab")
  expect places(mix.find("xxaxab", 2, 2)) == [(4, 6, 0), (1, 3, 3)]
  expect places(mix.find("xxaxab", 2, 2, max_cost: 3)) == [(4, 6, 0), (1, 3, 3)]
  expect places(mix.find("xxaxab", 2, 2, max_cost: 2)) == [(4, 6, 0)]
  expect places(mix.find("xxaxab", 2, 2, max_results: 1)) == [(4, 6, 0)]
  expect mix.find("xxaxab", 2, 2, max_results: 0).is_empty()
}

test "the lengths may be more than the sequence has" {
  mix = one_of_each("ab")
  most = Int.max_value()
  expect places(mix.find("ba", 1, most)) == [(0, 2, 0)]
  expect mix.find("ba", each(3, most), most).is_empty()
  expect mix.find("", 1, 5).is_empty()
}

test "lengths that are swapped or less than 1 are refused" {
  (shortest, longest) = each((3, 2), (0, 2), (Int.min_value(), -1))
  expect one_of_each("ab").find("ab", shortest, longest) fails InvalidLengths { .. }
}

test "a search is refused if its longest window's cost might overflow" {
  most = Int.max_value()
  fussy = Mix<u8>.new([], Others { surplus_cost: most })
  expect places(fussy.find("xx", 1, 1)) == [(0, 1, most), (1, 2, most)]
  expect fussy.find("xx", 1, 9) fails CostOverflow { length: 2 }
}

test "results don't grow with the number of interchangeable symbols" {
  blocked = List.filled_by(5000, at => "10.0.{at / 256}.{at % 256}")
  mix = Mix<Text>.new([Ingredient { symbols: blocked, wanted: 3, required: 1 }])
  found = mix.find(events("10.0.0.7 ping ".repeat(20)), 2, 2)
  expect found.size == 20

  // A result's printed size stands in for its memory.
  for stretch in found { expect "{stretch}".size < 500 }
}
