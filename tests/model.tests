// Checks the package from outside, against a slow model that shares none of its code.

import ingredients {
  Comparison, CostOverflow, Difference, Ingredient, Mix, Others, Stretch, TimedComparison,
  TimedStretch, Timing,
}
import random

data Search {
  ingredients: List<Ingredient<Int>>,
  others: Others,
  sequence: List<Int>,
  shortest: Int,
  longest: Int,
  max_cost: Int,
  max_results: Int,
}

// Few symbols and small costs make ties and overlaps common.
fn random_search(edit rng: random.Rng) -> Search {
  var wanted_list = List<Ingredient<Int>>(), symbol_count = 0
  for _ in 0..rng.below(4) {
    symbols = List.filled_by(1 + rng.below(2), at => symbol_count + at)
    symbol_count += symbols.size
    wanted = rng.below(4)
    wanted_list.push(Ingredient {
      symbols,
      wanted,
      required: if rng.below(2) == 0 { 0 } else { rng.below(wanted + 1) },
      tolerated: rng.below(3),
      shortage_cost: rng.below(6),
      surplus_cost: rng.below(4),
    })
  }

  shortest = 1 + rng.below(5)
  length = rng.below(30)
  Search {
    ingredients: wanted_list,
    others: Others { tolerated: rng.below(3), surplus_cost: rng.below(3) },
    sequence: List.filled_by(length, _ => rng.below(symbol_count + 2)),
    shortest,
    longest: shortest + rng.below(12),
    max_cost: if rng.below(2) == 0 { rng.below(10) } else { Int.max_value() },
    max_results: if rng.below(4) == 0 { rng.below(4) } else { Int.max_value() },
  }
}

fn Search.mix(self) -> Mix<Int> { Mix<Int>.new(@ingredients, @others) }

fn Search.run(self) -> List<Stretch<Int>> {
  @mix().find(@sequence, @shortest, @longest, @max_cost, @max_results)
}

fn Search.count_directly(self, items: [Int]) -> Comparison<Int> {
  var shortages = List<Difference>(), surpluses = List<Difference>(), has_required = true
  for ingredient, rule in @ingredients {
    found = items.count(item => rule.symbols.has(item))
    count = (found - rule.wanted).abs()
    if found < rule.required { has_required = false }
    if found < rule.wanted {
      shortages.push(Difference { ingredient, count, cost: count * rule.shortage_cost })
    } else if found > rule.wanted {
      cost = max(count - rule.tolerated, 0) * rule.surplus_cost
      surpluses.push(Difference { ingredient, count, cost })
    }
  }

  unlisted = items.filter(item => not @ingredients.any(rule => rule.symbols.has(item)))
  others = Map<Int, Int>.of(unlisted, symbol => (symbol, items.count(item => item == symbol)))
  others_cost = max(unlisted.size - @others.tolerated, 0) * @others.surplus_cost
  total = (shortages + surpluses).sum(difference => difference.cost) + others_cost
  Comparison { cost: total, has_required, shortages, surpluses, others, others_cost }
}

fn Search.qualifying_windows(self) -> List<Stretch<Int>> {
  var windows = List<Stretch<Int>>()
  for start in 0..@sequence.size {
    for end in start..=@sequence.size {
      if not @shortest <= end - start <= @longest { continue }
      Comparison { cost, has_required, shortages, surpluses, others, others_cost } =
        @count_directly(@sequence[start..end])
      if has_required and cost <= @max_cost {
        windows.push(Stretch { start, end, cost, shortages, surpluses, others, others_cost })
      }
    }
  }

  windows
}

fn overlap(a: Stretch<Int>, b: Stretch<Int>) -> Bool { a.start < b.end and b.start < a.end }

test "a search agrees with sorting every window and taking those that still fit" (seed: u64) {
  var rng = random.new(seed)
  for _ in 0..10 {
    search = random_search(edit rng)
    var expected = List<Stretch<Int>>()
    for window in search.qualifying_windows()
        .sorted_by(each => (each.cost, each.end, -each.start)) {
      if not expected.any(chosen => overlap(chosen, window)) { expected.push(window) }
    }

    expect search.run() == expected.first_items(search.max_results)
  }
}

test "a comparison agrees with a direct count, however the items are shuffled" (seed: u64) {
  var rng = random.new(seed)
  search = random_search(edit rng)
  var shuffled = copy search.sequence
  rng.shuffle(edit shuffled)
  expect search.mix().compare(shuffled) == search.count_directly(search.sequence)
}

// No item is negative, so the symbols that this adds never occur.
fn Search.with_unused_symbols(self, edit rng: random.Rng) -> Search {
  var extended = copy self, unused = -1
  for edit ingredient in extended.ingredients {
    for _ in 0..rng.below(20) {
      ingredient.symbols.insert(rng.below(ingredient.symbols.size + 1), unused)
      unused -= 1
    }
  }

  extended
}

// An answer describes the items. If it also carried the mix's symbols, a search's memory would grow
// with the results times those symbols.
test "symbols that never occur leave no trace in an answer" (seed: u64) {
  var rng = random.new(seed)
  search = random_search(edit rng)
  extended = search.with_unused_symbols(edit rng)
  expect extended.run() == search.run()
  expect extended.mix().compare(search.sequence) == search.mix().compare(search.sequence)
}

test "no other choice would have had more stretches at the lowest cost" (seed: u64) {
  var rng = random.new(seed)
  search = Search { ..random_search(edit rng), max_results: Int.max_value() }
  windows = search.qualifying_windows()
  lowest = windows.map(window => window.cost).min() else return

  // most[at] is how many separate windows of that cost fit in sequence[..at].
  var most = List.filled(search.sequence.size + 1, 0)
  for at in 1..most.size {
    most[at] = most[at - 1]
    for window in windows {
      if window.end == at and window.cost == lowest {
        most[at] = max(most[at], most[window.start] + 1)
      }
    }
  }

  expect search.run().count(stretch => stretch.cost == lowest) == most[search.sequence.size]
}

test "with huge costs, a search is either refused or scales exactly" (seed: u64) {
  var rng = random.new(seed)
  small = Search { ..random_search(edit rng), max_cost: Int.max_value() }
  found = small.run()
  for bits in 54..=60 {
    scale = 1 << bits
    var huge = copy small
    huge.others.surplus_cost *= scale
    for edit ingredient in huge.ingredients {
      ingredient.shortage_cost *= scale
      ingredient.surplus_cost *= scale
    }

    scaled = huge.run() catch CostOverflow(_) {
      expect bits > 54
      continue
    }

    expect scaled.map(each => (each.start, each.end, each.cost))
      == found.map(each => (each.start, each.end, each.cost * scale))
  }
}

data TimedSearch { search: Search, times: List<Int>, timing: Timing, period: Int = 0 }

// Most times are equal or close, with a long gap now and then.
fn random_timed_search(edit rng: random.Rng) -> TimedSearch {
  var search = random_search(edit rng), times = List<Int>(), now = rng.below(100) - 50
  if rng.below(2) == 0 { search.shortest = 1 }
  if rng.below(2) == 0 { search.longest = Int.max_value() }
  for _ in search.sequence {
    times.push(now)
    now += if rng.below(6) == 0 { rng.below(30) } else { rng.below(3) }
  }

  timing = Timing {
    max_duration: if rng.below(6) == 0 { Int.max_value() } else { rng.below(15) },
    tolerated: rng.below(6),
    rate: rng.below(4),
  }

  TimedSearch { search, times, timing }
}

// From periods that are shorter than most windows, to ones that outlast the sequence.
fn TimedSearch.with_random_period(self, edit rng: random.Rng) -> TimedSearch {
  TimedSearch { ..self, period: 1 + rng.below([3, 12, 100][rng.below(3)]) }
}

fn TimedSearch.run(self) -> List<TimedStretch<Int>> {
  Search { sequence, shortest, longest, max_cost, max_results, .. } = @search
  @search.mix()
    .find_timed(sequence, @times, @timing, shortest, longest, max_cost, max_results, @period)
}

fn TimedSearch.compare(self) -> TimedComparison<Int> {
  @search.mix().compare_timed(@search.sequence, @times, @timing)
}

fn TimedSearch.count_directly(self, start: Int, end: Int) -> TimedComparison<Int> {
  Comparison { cost, has_required, shortages, surpluses, others, others_cost } =
    @search.count_directly(@search.sequence[start..end])
  var duration = 0
  for at in start + 1..end { duration += @times[at] - @times[at - 1] }
  var time_cost = 0
  for _ in @timing.tolerated..duration { time_cost += @timing.rate }

  TimedComparison {
    cost: cost + time_cost,
    has_required,
    shortages,
    surpluses,
    others,
    others_cost,
    duration,
    time_cost,
    is_within_max_duration: duration <= @timing.max_duration,
  }
}

fn TimedSearch.qualifying_windows(self) -> List<TimedStretch<Int>> {
  var windows = List<TimedStretch<Int>>()

  // Times can only add to a window's cost, so none qualifies that wouldn't without them.
  for window in @search.qualifying_windows() {
    Stretch { start, end, shortages, surpluses, others, others_cost, .. } = window
    TimedComparison { cost, duration, time_cost, is_within_max_duration, .. } =
      @count_directly(start, end)
    if is_within_max_duration and cost <= @search.max_cost {
      windows.push(TimedStretch {
        start,
        end,
        cost,
        shortages,
        surpluses,
        others,
        others_cost,
        duration,
        time_cost,
      })
    }
  }

  windows
}

// Steps through the periods, one after another, until one holds this item.
fn TimedSearch.start_of_period(self, at: Int) -> Int {
  var start = @times[0]
  while start + @period <= @times[at] { start += @period }
  start
}

fn TimedSearch.choose_slowly(self) -> List<TimedStretch<Int>> {
  var results = List<TimedStretch<Int>>()
  for window in @qualifying_windows().sorted_by(each => (each.cost, each.end, -each.start)) {
    fits = results.all(chosen => chosen.end <= window.start or window.end <= chosen.start)
    is_skipped = @period > 0
      and results.any(chosen => @start_of_period(chosen.start) == @start_of_period(window.start))
    if fits and not is_skipped { results.push(window) }
  }

  results.first_items(@search.max_results)
}

test "a timed search agrees with sorting every window and taking those that still fit" (seed: u64) {
  var rng = random.new(seed)
  for _ in 0..10 {
    timed = random_timed_search(edit rng)
    expect timed.run() == timed.choose_slowly()
  }
}

test "a search with a period also skips each window whose period has a result" (seed: u64) {
  var rng = random.new(seed)
  for _ in 0..10 {
    timed = random_timed_search(edit rng).with_random_period(edit rng)
    expect timed.run() == timed.choose_slowly()
  }
}

// Other items cost nothing, and come in runs that make up most of the sequence.
fn TimedSearch.with_free_runs(self, edit rng: random.Rng) -> TimedSearch {
  var sparse = copy self, is_in_run = true
  sparse.search.others.surplus_cost = 0
  for edit item in sparse.search.sequence {
    if rng.below(if is_in_run { 4 } else { 2 }) == 0 { is_in_run = not is_in_run }
    if is_in_run { item = -1 }
  }

  sparse
}

test "runs of free items are searched as any others are, with or without a period" (seed: u64) {
  var rng = random.new(seed)
  for _ in 0..5 {
    sparse = random_timed_search(edit rng).with_free_runs(edit rng)
    expect sparse.run() == sparse.choose_slowly()

    periodic = sparse.with_random_period(edit rng)
    expect periodic.run() == periodic.choose_slowly()
  }
}

test "a timed comparison agrees with a direct count, however the symbols are shuffled" (seed: u64) {
  var rng = random.new(seed)
  timed = random_timed_search(edit rng)
  var shuffled = copy timed
  rng.shuffle(edit shuffled.search.sequence)
  expect shuffled.compare() == timed.count_directly(0, timed.times.size)
}

test "adding the same amount to every time changes no answer" (seed: u64, amount: i32) {
  var rng = random.new(seed)
  timed = random_timed_search(edit rng)
  periodic = timed.with_random_period(edit rng)
  first = timed.times.first() else return
  duration = timed.times[timed.times.size - 1] - first
  for new_first in [first + amount, Int.min_value(), Int.max_value() - duration] {
    shifted = TimedSearch { ..timed, times: timed.times.map(time => time - first + new_first) }
    expect shifted.run() == timed.run()
    expect shifted.compare() == timed.compare()
    expect TimedSearch { ..periodic, times: shifted.times }.run() == periodic.run()
  }
}

test "symbols that never occur leave no trace in a timed answer" (seed: u64) {
  var rng = random.new(seed)
  timed = random_timed_search(edit rng)
  extended = TimedSearch { ..timed, search: timed.search.with_unused_symbols(edit rng) }
  expect extended.run() == timed.run()
  expect extended.compare() == timed.compare()
}
