// The terms that the package's claims use. Each is a direct count of the caller's own symbols, and
// uses none of the code that it checks.

part of ingredients

pub spec fn Ingredient.count_in(self, items: [T]) -> Int { items.count(item => @symbols.has(item)) }

pub spec fn Ingredient.shortage_cost_in(self, items: [T]) -> Int {
  max(@wanted - @count_in(items), 0) * @shortage_cost
}

pub spec fn Ingredient.surplus_cost_in(self, items: [T]) -> Int {
  max(@count_in(items) - @wanted - @tolerated, 0) * @surplus_cost
}

pub spec fn Mix.is_other(self, item: T) -> Bool {
  every ingredient in @ingredients { not ingredient.symbols.has(item) }
}

pub spec fn Mix.others_cost_in(self, items: [T]) -> Int {
  max(items.count(item => @is_other(item)) - @others.tolerated, 0) * @others.surplus_cost
}

pub spec fn Mix.cost_of(self, items: [T]) -> Int {
  @ingredients.sum(ingredient => ingredient.shortage_cost_in(items))
    + @ingredients.sum(ingredient => ingredient.surplus_cost_in(items))
    + @others_cost_in(items)
}

// The worst shortage and the worst surplus of everything at once, in a window of this length.
pub spec fn Mix.cost_ceiling(self, length: Int) -> Int {
  @ingredients.sum(
    each => each.wanted * each.shortage_cost
      + max(length - each.wanted - each.tolerated, 0) * each.surplus_cost
  ) + max(length - @others.tolerated, 0) * @others.surplus_cost
}

pub spec fn Mix.has_required_in(self, items: [T]) -> Bool {
  every ingredient in @ingredients { ingredient.count_in(items) >= ingredient.required }
}

pub spec fn Mix.is_comparison_of(self, items: [T], comparison: Comparison<T>) -> Bool {
  comparison.cost == @cost_of(items)
    and comparison.has_required == @has_required_in(items)
    and are_shortages_of(@ingredients, items, comparison.shortages)
    and are_surpluses_of(@ingredients, items, comparison.surpluses)
    and @are_others_of(items, comparison.others)
    and comparison.others_cost == @others_cost_in(items)
}

pub spec fn Mix.is_timed_comparison_of(
  self,
  items: [T],
  times: [Int],
  timing: Timing,
  comparison: TimedComparison<T>,
) -> Bool {
  comparison.duration == duration_of(times)
    and comparison.is_within_max_duration == (duration_of(times) <= timing.max_duration)
    and comparison.time_cost == timing.cost_of(duration_of(times))
    and comparison.cost == @cost_of(items) + comparison.time_cost
    and comparison.has_required == @has_required_in(items)
    and are_shortages_of(@ingredients, items, comparison.shortages)
    and are_surpluses_of(@ingredients, items, comparison.surpluses)
    and @are_others_of(items, comparison.others)
    and comparison.others_cost == @others_cost_in(items)
}

pub spec fn Mix.is_stretch_of(self, sequence: [T], stretch: Stretch<T>) -> Bool {
  if not 0 <= stretch.start < stretch.end <= sequence.size { return false }

  items = sequence[stretch.start..stretch.end]
  @has_required_in(items)
    and stretch.cost == @cost_of(items)
    and are_shortages_of(@ingredients, items, stretch.shortages)
    and are_surpluses_of(@ingredients, items, stretch.surpluses)
    and @are_others_of(items, stretch.others)
    and stretch.others_cost == @others_cost_in(items)
}

pub spec fn Mix.is_timed_stretch_of(
  self,
  sequence: [T],
  times: [Int],
  timing: Timing,
  stretch: TimedStretch<T>,
) -> Bool {
  if not 0 <= stretch.start < stretch.end <= sequence.size or times.size != sequence.size {
    return false
  }

  items = sequence[stretch.start..stretch.end]
  @has_required_in(items)
    and stretch.duration == times[stretch.end - 1] - times[stretch.start]
    and stretch.time_cost == timing.cost_of(stretch.duration)
    and stretch.cost == @cost_of(items) + stretch.time_cost
    and are_shortages_of(@ingredients, items, stretch.shortages)
    and are_surpluses_of(@ingredients, items, stretch.surpluses)
    and @are_others_of(items, stretch.others)
    and stretch.others_cost == @others_cost_in(items)
}

// Compares a result with a window that has this cost. The cheaper one is better, then the one that
// ends first, and then the shorter one. So two windows are only as good as each other if they're
// the same.
pub spec fn Stretch.is_as_good_as(self, start: Int, end: Int, cost: Int) -> Bool {
  @cost < cost
    or (@cost == cost and @end < end)
    or (@cost == cost and @end == end and @end - @start <= end - start)
}

// The same order. A duration never breaks a tie.
pub spec fn TimedStretch.is_as_good_as(self, start: Int, end: Int, cost: Int) -> Bool {
  @cost < cost
    or (@cost == cost and @end < end)
    or (@cost == cost and @end == end and @end - @start <= end - start)
}

// Every entry is a true shortage, and every true shortage has one entry.
pub spec fn are_shortages_of<T: Key + Copy>(
  ingredients: [Ingredient<T>],
  items: [T],
  listed: [Difference],
) -> Bool {
  is_in_order(listed)
    and (every entry in listed {
      ingredients.get(entry.ingredient) is some(ingredient)
        and entry.count == ingredient.wanted - ingredient.count_in(items)
        and entry.count > 0
        and entry.cost == ingredient.shortage_cost_in(items)
    })
    and every at, ingredient in ingredients {
      ingredient.count_in(items) >= ingredient.wanted
        or any entry in listed { entry.ingredient == at }
    }
}

pub spec fn are_surpluses_of<T: Key + Copy>(
  ingredients: [Ingredient<T>],
  items: [T],
  listed: [Difference],
) -> Bool {
  is_in_order(listed)
    and (every entry in listed {
      ingredients.get(entry.ingredient) is some(ingredient)
        and entry.count == ingredient.count_in(items) - ingredient.wanted
        and entry.count > 0
        and entry.cost == ingredient.surplus_cost_in(items)
    })
    and every at, ingredient in ingredients {
      ingredient.count_in(items) <= ingredient.wanted
        or any entry in listed { entry.ingredient == at }
    }
}

pub spec fn Mix.are_others_of(self, items: [T], listed: Map<T, Int>) -> Bool {
  every symbol: T {
    if @is_other(symbol) and items.has(symbol) {
      listed.get(symbol) is some(count) and count == items.count(item => item == symbol)
    } else {
      not listed.has(symbol)
    }
  }
}

spec fn is_in_order(listed: [Difference]) -> Bool {
  every at in 1..listed.size { listed[at - 1].ingredient < listed[at].ingredient }
}
