// Lemmas that connect counts of kinds, which the code keeps, to counts of symbols.

part of ingredients

spec fn Mix.is_of_kind(self, item: T, kind: Int) -> Bool {
  if kind == @ingredients.size {
    @is_other(item)
  } else {
    0 <= kind < @ingredients.size and @ingredients[kind].symbols.has(item)
  }
}

spec fn Mix.are_counts_of(self, items: [T], counts: [Int]) -> Bool {
  counts.size == @ingredients.size + 1
    and (every kind, ingredient in @ingredients { counts[kind] == ingredient.count_in(items) })
    and counts[@ingredients.size] == items.count(item => @is_other(item))
}

spec fn Mix.are_targets(self, targets: [Target]) -> Bool {
  targets.size == @ingredients.size + 1
    and (every kind, ingredient in @ingredients { targets[kind] == ingredient.target() })
    and targets[@ingredients.size] == @others.target()
}

spec fn Mix.are_kinds_of(self, items: [T], kinds: [Int]) -> Bool {
  kinds.size == items.size and every at, item in items { @is_of_kind(item, kinds[at]) }
}

proof fn Mix.counts_agree(self, items: [T], kinds: [Int], kind: Int) {
  require @are_kinds_of(items, kinds), 0 <= kind <= @ingredients.size

  claim kinds.count_of(kind)
    == if kind == @ingredients.size {
      items.count(item => @is_other(item))
    } else {
      @ingredients[kind].count_in(items)
    }

  if items.size > 0 {
    @counts_agree(items[..items.size - 1], kinds[..items.size - 1], kind)
  }
}

proof fn Mix.costs_agree(self, targets: [Target], items: [T], kinds: [Int]) {
  require @are_targets(targets), @are_kinds_of(items, kinds)

  claim target.counted_cost(targets, kinds) == @cost_of(items)
  claim target.includes_required(targets, kinds) == @has_required_in(items)

  prove every kind, ingredient in @ingredients {
    kinds.count_of(kind) == ingredient.count_in(items)
  } by {
    @counts_agree(items, kinds, kind)
  }

  @counts_agree(items, kinds, @ingredients.size)
  listed = range_list(0, @ingredients.size)
  prove listed.sum(kind => targets[kind].exact_shortage_cost(kinds.count_of(kind)))
    == @ingredients.sum(ingredient => ingredient.shortage_cost_in(items))
  prove listed.sum(kind => targets[kind].exact_surplus_cost(kinds.count_of(kind)))
    == @ingredients.sum(ingredient => ingredient.surplus_cost_in(items))
}

proof fn Mix.ceilings_agree(self, targets: [Target], length: Int) {
  require @are_targets(targets)

  claim targets.sum(each => each.cost_ceiling(length)) == @cost_ceiling(length)

  prove targets == @ingredients.map(ingredient => ingredient.target()) + [@others.target()]
}

spec fn is_as_good(span: search.Span, start: Int, end: Int, cost: Int) -> Bool {
  span.cost < cost
    or (span.cost == cost and (span.end < end or (span.end == end and span.start >= start)))
}

// As search.qualifies, but by a count of the symbols.
spec fn Mix.qualifies(self, span: search.Span, sequence: [T], limits: search.Limits) -> Bool {
  0 <= span.start < span.end <= sequence.size
    and limits.shortest <= span.end - span.start <= limits.longest
    and limits.is_in_time(span.start, span.end)
    and @has_required_in(sequence[span.start..span.end])
    and span.cost
      == @cost_of(sequence[span.start..span.end]) + limits.time_cost_of(span.start, span.end)
    and span.cost <= limits.max_cost
}

// As search.leaves_nothing_better, but by a count of the symbols.
spec fn Mix.leaves_nothing_better(
  self,
  spans: [search.Span],
  sequence: [T],
  limits: search.Limits,
) -> Bool {
  every start in 0..sequence.size {
    every end in start + limits.shortest..=min(start + limits.longest, sequence.size) {
      @accounts_for(spans, start, end, sequence, limits)
    }
  }
}

// The window start..end doesn't qualify, or else it's one of the spans or gives way to them.
spec fn Mix.accounts_for(
  self,
  spans: [search.Span],
  start: Int,
  end: Int,
  sequence: [T],
  limits: search.Limits,
) -> Bool {
  require 0 <= start <= end <= sequence.size

  if @has_required_in(sequence[start..end]) and limits.is_in_time(start, end) {
    cost = @cost_of(sequence[start..end]) + limits.time_cost_of(start, end)
    cost > limits.max_cost
      or (any span in spans {
        ((span.start < end and start < span.end) or limits.share_period(span.start, start))
          and is_as_good(span, start, end, cost)
      })
      or (spans.size == limits.max_results
        and every span in spans { is_as_good(span, start, end, cost) })
  } else {
    true
  }
}

// What the search over kinds says of its spans is also true of the symbols in them.
proof fn Mix.spans_agree(
  self,
  targets: [Target],
  sequence: [T],
  kinds: [Int],
  limits: search.Limits,
  spans: [search.Span],
) {
  require @are_targets(targets), @are_kinds_of(sequence, kinds), sequence.size <= Size.max_items()
  require search.leaves_nothing_better(spans, targets, kinds, limits)

  claim every start in 0..sequence.size {
    every end in start..=sequence.size {
      target.counted_cost(targets, kinds[start..end]) == @cost_of(sequence[start..end])
        and target.includes_required(targets, kinds[start..end])
          == @has_required_in(sequence[start..end])
    }
  } by {
    @costs_agree(targets, sequence[start..end], kinds[start..end])
  }

  claim @leaves_nothing_better(spans, sequence, limits)

  prove every start in 0..sequence.size {
    every end in start + limits.shortest..=min(start + limits.longest, sequence.size) {
      @accounts_for(spans, start, end, sequence, limits)
    }
  } by {
    @costs_agree(targets, sequence[start..end], kinds[start..end])
    prove if @has_required_in(sequence[start..end]) and limits.is_in_time(start, end) {
      counted = @cost_of(sequence[start..end]) + limits.time_cost_of(start, end)
      counted > limits.max_cost
        or search.qualifies(search.Span { start, end, cost: counted }, targets, kinds, limits)
    }
  }
}
