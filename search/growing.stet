// Finds the best span from a start, by growing a window from there.

part of search

// Returns the best span from each start that has one, in order. Padded spans are left out.
fn best_from_each_start(edit window: Window, limits: Limits) -> List<Span> {
  proved require window.longest == min(limits.longest, window.kinds.size)
  proved require limits.times_match(window.kinds.size)
  proved require limits.costs_fit(window.targets, window.kinds.size)

  spec targets = old window.targets
  spec kinds = old window.kinds

  claim window.targets == targets and window.kinds == kinds and window.longest == old window.longest
  claim are_in_order(result) and every span in result { qualifies(span, targets, kinds, limits) }
  claim every span in result { beats_shorter_ones(span, targets, kinds, limits) }
  claim every other: Span {
    if could_win(other, targets, kinds, limits) {
      any span in result { span.start == other.start and is_as_good(span, other) }
    }
  }

  var candidates = List<Span>()
  for start in 0..window.kinds.size {
    invariant are_in_order(candidates)
    invariant every span in candidates { beats_shorter_ones(span, targets, kinds, limits) }
    invariant every span in candidates {
      qualifies(span, targets, kinds, limits) and span.start < start
    }

    invariant every other: Span {
      if could_win(other, targets, kinds, limits) and other.start < start {
        any span in candidates { span.start == other.start and is_as_good(span, other) }
      }
    }

    var last_end = limits.last_allowed_end(start, window.kinds.size)
    if window.targets[window.kinds[start]].is_free() {
      last_end = limits.last_unpadded_end(start, last_end)
    }

    if best_from(edit window, start, last_end, limits) is some(span) { candidates.push(span) }
  }

  candidates
}

// Of the spans from this start that qualify and end by last_end, this is the best, if there are
// any.
spec fn is_best_from(
  best: Span?,
  start: Int,
  last_end: Int,
  targets: [Target],
  kinds: [Int],
  limits: Limits,
) -> Bool {
  (best is not some(span)
      or (qualifies(span, targets, kinds, limits) and span.start == start and span.end <= last_end))
    and every other: Span {
      if qualifies(other, targets, kinds, limits)
          and other.start == start
          and other.end <= last_end {
        best is some(span) and is_as_good(span, other)
      }
    }
}

// Returns the cheapest span from this start that qualifies, and the shortest of those that tie.
fn best_from(edit window: Window, start: Int, last_end: Size, limits: Limits) -> Span? {
  proved require 0 <= start and last_end <= window.kinds.size and last_end - start <= limits.longest
  proved require window.longest == min(limits.longest, window.kinds.size)
  proved require limits.costs_fit(window.targets, window.kinds.size)

  // No time is spent on a window whose duration alone rules it out.
  proved require every end in start + 1..=last_end { limits.can_afford_time(start, end) }

  spec targets = old window.targets
  spec kinds = old window.kinds

  claim window.targets == targets and window.kinds == kinds and window.longest == old window.longest
  claim is_best_from(result, start, last_end, targets, kinds, limits)

  if last_end - start < limits.shortest { return none }

  window.move_to(start, start + limits.shortest)
  var best: Span? = none, budget = limits.max_cost
  loop {
    decreases window.kinds.size - window.end

    invariant window.start == start and start + limits.shortest <= window.end <= last_end
    invariant if best is some(span) {
      qualifies(span, targets, kinds, limits)
        and span.start == start
        and span.end < window.end
        and budget == span.cost - 1
    } else {
      budget == limits.max_cost
    }

    // No shorter span from this start is better than the best so far.
    invariant every other: Span {
      if qualifies(other, targets, kinds, limits)
          and other.start == start
          and other.end < window.end {
        best is some(span) and is_as_good(span, other)
      }
    }

    end = window.end

    // A surplus only grows with the window, so no longer one could be within the budget.
    if window.surplus_cost() > budget {
      prove every further in end..last_end + 1 {
        counted_cost(targets, kinds[start..further]) > budget
      } by {
        target.surplus_only_grows(targets, kinds, start, end, further)
      }

      break
    }

    // Most windows stop here, so a search without times doesn't pay for them.
    if window.has_required() and window.cost() <= budget {
      cost = window.cost() + limits.time_cost(start, end)
      if cost <= budget {
        best = Span { start, end, cost }
        budget = cost - 1
      }
    }

    // Free items at its end never make a window better, so those ends aren't tried.
    prove every other: Span {
      if qualifies(other, targets, kinds, limits)
          and other.start == start
          and are_free(targets, kinds, end, other.end) {
        best is some(span) and is_as_good(span, other)
      }
    } by {
      trimming_costs_nothing(other, start, end, targets, kinds, limits)
    }

    if not window.grow(last_end) { break }
  }

  best
}
