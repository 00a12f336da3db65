// Chooses the best windows that don't overlap.
//
// Only the best window from each start is queued, so memory doesn't grow with the range of lengths.
// If a chosen window has cut into one by its turn, that start is searched again in the room left.

import ./target { Target }
import ./window { Window }

pub data Limits { shortest: Int, longest: Int, max_cost: Int, max_results: Int }
  where 1 <= shortest <= longest

pub data Span { start: Int, end: Int, cost: Int }

// Among equal costs, taking the span that ends first leaves room for as many as possible.
fn is_better(a: Span, b: Span) -> Bool {
  if a.cost != b.cost { return a.cost < b.cost }
  if a.end != b.end { return a.end < b.end }
  a.start > b.start
}

// Returns the best span, then the best that doesn't overlap it, and so on.
pub fn best_spans(targets: [Target], kinds: [Int], limits: Limits) -> List<Span> {
  var window = Window.new(targets, kinds), queue = Heap<Span>(), chosen = List<Span>()

  // For each start, the furthest that a span may end.
  var reach = List.filled_by(kinds.size, start => start + min(limits.longest, kinds.size - start))

  for start in 0..kinds.size {
    if best_from(edit window, start, reach[start], limits) is some(span) {
      queue.push(span, is_better)
    }
  }

  while chosen.size < limits.max_results {
    span = queue.pop(is_better) else break
    if span.end <= reach[span.start] {
      reserve(edit reach, span)
      chosen.push(span)
    } else if best_from(edit window, span.start, reach[span.start], limits) is some(shorter) {
      queue.push(shorter, is_better)
    }
  }

  chosen
}

// Returns the cheapest span from this start that qualifies, and the shortest of those that tie.
fn best_from(edit window: Window, start: Int, last_end: Int, limits: Limits) -> Span? {
  if last_end - start < limits.shortest { return none }

  var best: Span? = none, budget = limits.max_cost
  for end in start + limits.shortest..last_end + 1 {
    window.move_to(start, end)

    // A surplus only grows with the window, so no longer one could be within the budget.
    if window.surplus_cost() > budget { break }
    if window.has_required() and window.cost() <= budget {
      best = Span { start, end, cost: window.cost() }
      budget = window.cost() - 1
    }
  }

  best
}

// Stops any other span from reaching into this one. An earlier start never reaches further than a
// later one, so the walk back ends at the first that falls short.
fn reserve(edit reach: [Int], span: Span) {
  for start in reverse 0..span.end {
    if reach[start] <= span.start { break }
    reach[start] = span.start
  }
}
