// Finds the stretches of a sequence whose contents resemble a wanted mix, in any order.

pub module

part counting, timed, proofs/ceilings, proofs/kinds

import ./search
import ./target { Target }
import ./timeline {
  Timeline, are_in_same_period, are_valid_times, duration_of, first_falls_at, never_falls,
}

// Both are whole numbers from 0 up. `Count.of(n)` and `Cost.of(n)` check a number from outside.
pub type Count = target.Count
pub type Cost = target.Cost

// One thing that a stretch should hold.
pub data Ingredient<T: Key + Copy> {
  // These are interchangeable: an item that equals any of them counts as this ingredient.
  symbols: List<T>,
  wanted: Count = 1,
  // A window that has fewer than this is never a result, however little it costs.
  required: Count = 0,
  // This many items beyond the wanted ones cost nothing.
  tolerated: Count = 0,
  // The cost of each wanted item that's missing.
  shortage_cost: Cost = 1,
  // The cost of each item beyond the wanted and the tolerated ones.
  surplus_cost: Cost = 1,
}

// How to charge for the items that belong to no ingredient. They share one tolerance.
pub data Others { tolerated: Count = 0, surplus_cost: Cost = 1 }

// Each number is an ingredient's position in the list, from 0.
pub type MixError = no_symbols(Int) | requires_more_than_wanted(Int) | shared_symbol(Int, Int)

MixError is Shown {
  fn text(self) -> Text {
    match self {
      :no_symbols(at) => "ingredient {at} has no symbols"
      :requires_more_than_wanted(at) => "ingredient {at} requires more items than it wants"
      :shared_symbol(first, second) => "ingredients {first} and {second} share a symbol"
    }
  }
}

// What to look for. One mix can search any number of sequences.
//
// An item's kind is the position of its ingredient. The other items all have the kind after those.
pub type Mix<T: Key + Copy> {
  pub readonly ingredients: List<Ingredient<T>>,
  pub readonly others: Others,
  kinds: Map<T, Int>,
}
  claim every kind, ingredient in @ingredients {
    every symbol in ingredient.symbols { @kinds.get(symbol) == kind }
  }
  claim every symbol, kind in @kinds {
    0 <= kind < @ingredients.size and @ingredients[kind].symbols.has(symbol)
  }

pub fn Mix.new(take ingredients: List<Ingredient<T>>, others: Others = Others {}) -> Mix<T>
    fails MixError {
  spec given = old ingredients

  claim never panics
  claim terminates
  claim if succeeds { result.ingredients == given and result.others == others }
  claim succeeds == every at, ingredient in given {
    not ingredient.symbols.is_empty()
      and ingredient.required <= ingredient.wanted
      and every earlier in 0..at {
        every symbol in ingredient.symbols { not given[earlier].symbols.has(symbol) }
      }
  }

  // An error names ingredients that really have that fault.
  claim if fails :no_symbols(at) { given[at].symbols.is_empty() }
  claim if fails :requires_more_than_wanted(at) { given[at].required > given[at].wanted }
  claim if fails :shared_symbol(first, second) {
    first < second and any symbol in given[second].symbols { given[first].symbols.has(symbol) }
  }

  var kinds = Map<T, Int>()
  for kind, ingredient in ingredients {
    invariant every symbol, at in kinds { 0 <= at < kind and ingredients[at].symbols.has(symbol) }

    if ingredient.symbols.is_empty() { fail :no_symbols(kind) }
    if ingredient.required > ingredient.wanted { fail :requires_more_than_wanted(kind) }
    for position, symbol in ingredient.symbols {
      invariant every at in 0..kind {
        every each in ingredients[at].symbols { kinds.get(each) == at }
      }

      invariant every each in ingredient.symbols[..position] { kinds.get(each) == kind }

      // An item that could be counted in two ways would have no one shortage or surplus.
      if kinds.get(symbol) is some(first) and first != kind { fail :shared_symbol(first, kind) }
      kinds[symbol] = kind
    }
  }

  Mix { ingredients, others, kinds }
}

// How many items of one ingredient a window lacks or adds.
pub data Difference {
  // The ingredient's position in the mix's `ingredients`, which has its symbols.
  ingredient: Int,
  // How far the window is from the wanted count. A surplus includes the tolerated items.
  count: Int,
  cost: Int,
}

// How a window differs from a mix.
pub data Comparison<T: Key + Copy> {
  // The costs of the shortages, the surpluses and the others, added up.
  cost: Int,
  has_required: Bool,
  shortages: List<Difference>,
  surpluses: List<Difference>,
  // How often each symbol that belongs to no ingredient occurs.
  others: Map<T, Int>,
  others_cost: Int,
}

// The mix's costs are so large that a window of this length might cost more than an Int holds.
pub data CostOverflow { length: Int }

CostOverflow is Shown {
  fn text(self) -> Text {
    "the costs are too large to add up for a window of length {@length}"
  }
}

// Counts all of the items as one window. This can show why a search didn't return that window.
pub fn Mix.compare(self, items: [T]) -> Comparison<T> fails CostOverflow {
  claim never panics
  claim terminates
  claim succeeds == (@cost_ceiling(items.size) <= Int.max_value())
  claim if fails CostOverflow { length } { length == items.size }
  claim if succeeds { @is_comparison_of(items, result) }

  @check_costs_fit(items.size)
  @comparison(items)
}

// A window that a search found, which is sequence[start..end]. The rest is as in a Comparison.
pub data Stretch<T: Key + Copy> {
  start: Int,
  end: Int,
  cost: Int,
  shortages: List<Difference>,
  surpluses: List<Difference>,
  others: Map<T, Int>,
  others_cost: Int,
}

pub data InvalidLengths { shortest: Int, longest: Int }

InvalidLengths is Shown {
  fn text(self) -> Text {
    "lengths need 1 <= shortest <= longest, but those are {@shortest} and {@longest}"
  }
}

// Returns the best stretches that don't overlap, cheapest first. Each has from shortest to longest
// items, including all the required ones. Of two windows that cost the same, the one that ends
// first is better, and then the shorter one.
pub fn Mix.find(
  self,
  sequence: [T],
  shortest: Int,
  longest: Int,
  max_cost: Cost = Int.max_value(),
  max_results: Count = Int.max_value(),
) -> List<Stretch<T>> fails InvalidLengths | CostOverflow {
  claim never panics
  claim terminates
  claim succeeds
    == (1 <= shortest <= longest and @cost_ceiling(min(longest, sequence.size)) <= Int.max_value())

  // Bad lengths are reported before an overflow, and each error has the lengths that caused it.
  claim if fails {
    if 1 <= shortest <= longest {
      fails CostOverflow { length } and length == min(longest, sequence.size)
    } else {
      fails InvalidLengths { shortest: low, longest: high } and low == shortest and high == longest
    }
  }

  // Each result has the required items, agrees with a direct count, and keeps to the limits.
  claim if succeeds {
    result.size <= max_results and every stretch in result {
      @is_stretch_of(sequence, stretch)
        and shortest <= stretch.end - stretch.start <= longest
        and stretch.cost <= max_cost
    }
  }

  // Results never overlap, and the best come first.
  claim if succeeds {
    every at, later in result {
      every earlier in result[..at] {
        (earlier.end <= later.start or later.end <= earlier.start)
          and earlier.is_as_good_as(later.start, later.end, later.cost)
      }
    }
  }

  // A window that qualifies is never passed over for a worse one, even in a tie.
  claim if succeeds {
    every start in 0..sequence.size {
      every end in start + shortest..=min(start + longest, sequence.size) {
        cost = @cost_of(sequence[start..end])
        if @has_required_in(sequence[start..end]) and cost <= max_cost {
          (any stretch in result {
            stretch.start < end and start < stretch.end and stretch.is_as_good_as(start, end, cost)
          })
            or (result.size == max_results
              and every stretch in result { stretch.is_as_good_as(start, end, cost) })
        }
      }
    }
  }

  limits = checked_limits(shortest, longest, max_cost, max_results)
  spans = @best_spans(sequence, limits)

  // Without this step, the proof takes a long search.
  prove every one: Int, other: Int { not limits.share_period(one, other) }

  spans.map(span => @stretch(sequence, span))
}

// Returns the limits of a search without times.
fn checked_limits(shortest: Int, longest: Int, max_cost: Cost, max_results: Count) -> search.Limits
    fails InvalidLengths {
  // Returning nothing would hide that the caller had swapped the lengths.
  if not 1 <= shortest <= longest { fail InvalidLengths { shortest, longest } }

  search.Limits { shortest, longest, max_cost, max_results }
}

// The search behind both `find` and `find_timed`. It turns symbols into kinds, and searches those.
fn Mix.best_spans(self, sequence: [T], limits: search.Limits) -> List<search.Span>
    fails CostOverflow {
  proved require limits.times_match(sequence.size)

  spec most_items = min(limits.longest, sequence.size)

  claim succeeds == (@cost_ceiling(most_items) + limits.time_cost_ceiling() <= Int.max_value())
  claim if fails CostOverflow { length } { length == most_items }
  claim if succeeds {
    result.size <= limits.max_results
      and (every span in result { @qualifies(span, sequence, limits) })
      and search.is_ranking(result)
      and limits.has_one_per_period(result)
      and @leaves_nothing_better(result, sequence, limits)
  }

  // The ceiling only grows with the length, so the check below covers each span.
  claim if succeeds {
    every span in result { @cost_ceiling(span.end - span.start) <= Int.max_value() }
  }

  length = min(limits.longest, sequence.size)
  time_cost = limits.worst_time_cost() else fail CostOverflow { length }
  @check_costs_fit(length, time_cost)

  targets = @targets()
  kinds = sequence.map(item => @kind_of(item))
  proof @ceilings_agree(targets, length)
  spans = search.best_spans(targets, kinds, limits)
  proof @spans_agree(targets, sequence, kinds, limits, spans)
  spans
}

// Checking once, before any window is counted, keeps the failure from depending on the items.
fn Mix.check_costs_fit(self, length: Size, time_cost: Cost = 0) fails CostOverflow {
  claim succeeds == (@cost_ceiling(length) + time_cost <= Int.max_value())
  claim if fails CostOverflow { length: named } { named == length }

  targets = @targets()
  if not target.costs_fit(targets, length, time_cost) { fail CostOverflow { length } }
}

fn Mix.stretch(self, sequence: [T], span: search.Span) -> Stretch<T> {
  proved require 0 <= span.start <= span.end <= sequence.size
  proved require @cost_ceiling(span.end - span.start) <= Int.max_value()

  claim result.start == span.start and result.end == span.end and result.cost == span.cost

  Comparison { shortages, surpluses, others, others_cost, .. } =
    @comparison(sequence[span.start..span.end])
  Stretch {
    start: span.start,
    end: span.end,
    cost: span.cost,
    shortages,
    surpluses,
    others,
    others_cost,
  }
}

fn Mix.comparison(self, items: [T]) -> Comparison<T> {
  proved require @cost_ceiling(items.size) <= Int.max_value()

  claim @is_comparison_of(items, result)

  proof @cost_is_within_ceiling(items)
  (counts, others) = @count_kinds(items)
  var shortages = List<Difference>(), surpluses = List<Difference>()
  for kind, ingredient in @ingredients {
    invariant are_shortages_of(@ingredients[..kind], items, shortages)
    invariant are_surpluses_of(@ingredients[..kind], items, surpluses)
    invariant shortages.sum(each => each.cost)
      == @ingredients[..kind].sum(each => each.shortage_cost_in(items))
    invariant surpluses.sum(each => each.cost)
      == @ingredients[..kind].sum(each => each.surplus_cost_in(items))

    found = counts[kind]
    if found < ingredient.wanted { shortages.push(ingredient.difference(kind, found)) }
    if found > ingredient.wanted { surpluses.push(ingredient.difference(kind, found)) }
  }

  others_cost = @others.target().cost_of_surplus(counts[@ingredients.size])
  Comparison {
    cost: shortages.sum(each => each.cost) + surpluses.sum(each => each.cost) + others_cost,
    has_required: every kind, ingredient in @ingredients { counts[kind] >= ingredient.required },
    shortages,
    surpluses,
    others,
    others_cost,
  }
}

// Returns how many items there are of each kind, and of each symbol that belongs to no ingredient.
fn Mix.count_kinds(self, items: [T]) -> (List<Count>, Map<T, Int>) {
  claim result.0.size == @ingredients.size + 1
  claim @are_counts_of(items, result.0) and @are_others_of(items, result.1)

  var counts: List<Count> = List.filled(@ingredients.size + 1, 0), others = Map<T, Int>()
  for at, item in items {
    invariant @are_counts_of(items[..at], counts) and @are_others_of(items[..at], others)

    kind = @kind_of(item)
    counts[kind] += 1
    if kind == @ingredients.size { others.increment(item) }
  }

  (counts, others)
}

fn Mix.kind_of(self, item: T) -> Int {
  claim every kind: Int { (result == kind) == @is_of_kind(item, kind) }

  @kinds.get(item) else @ingredients.size
}

// Returns the target for each kind of item.
fn Mix.targets(self) -> List<Target> {
  claim @are_targets(result)

  @ingredients.map(ingredient => ingredient.target()) + [@others.target()]
}

fn Ingredient.difference(self, position: Int, found: Count) -> Difference {
  proved require @target().exact_shortage_cost(found) + @target().exact_surplus_cost(found)
    <= Int.max_value()

  Difference {
    ingredient: position,
    count: (found - @wanted).abs(),
    cost: @target().cost_of_shortage(found) + @target().cost_of_surplus(found),
  }
}

fn Ingredient.target(self) -> Target {
  Target {
    wanted: @wanted,
    required: @required,
    tolerated: @tolerated,
    shortage_cost: @shortage_cost,
    surplus_cost: @surplus_cost,
  }
}

fn Others.target(self) -> Target {
  Target {
    wanted: 0,
    required: 0,
    tolerated: @tolerated,
    shortage_cost: 0,
    surplus_cost: @surplus_cost,
  }
}
