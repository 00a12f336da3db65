// Chooses the best windows that don't overlap, and at most one from each period.
//
// Only the best window from each start is queued, so memory doesn't grow with the range of lengths.
// If a chosen window has cut into one by its turn, that start is searched again in the room left.

must not panic

part contenders, padding, proofs/marks, proofs/trimming

import ./room { Room }
import ./target {
  Cost, Count, Target, are_free, are_kinds, counted_cost, includes_required, total_ceiling,
}
import ./timeline { Timeline, duration_of }
import ./window { Window }

pub data Limits {
  shortest: Int,
  longest: Int,
  max_cost: Cost,
  max_results: Count,
  // Without one, a span can last any time at no cost, and there are no periods.
  timeline: Timeline? = none,
} where 1 <= shortest <= longest

pub data Span { start: Int, end: Int, cost: Int }

// Among equal costs, taking the span that ends first leaves room for as many as possible.
fn is_better(a: Span, b: Span) -> Bool {
  if a.cost != b.cost { return a.cost < b.cost }
  if a.end != b.end { return a.end < b.end }
  a.start > b.start
}

pub spec fn Limits.time_cost_of(self, start: Int, end: Int) -> Int {
  opaque

  require @is_in_time(start, end)

  claim result >= 0

  timeline = @timeline else return 0
  timeline.timing.cost_of(duration_of(timeline.times[start..end]))
}

pub spec fn Limits.is_in_time(self, start: Int, end: Int) -> Bool {
  opaque
  timeline = @timeline else return true
  timeline.allows(start, end)
}

pub spec fn Limits.time_cost_ceiling(self) -> Int {
  opaque

  claim result >= 0

  timeline = @timeline else return 0
  timeline.timing.cost_ceiling(timeline.times)
}

pub spec fn Limits.period_number_of(self, at: Int) -> Int? {
  opaque
  timeline = try @timeline
  timeline.period_number_of(at)
}

pub spec fn Limits.share_period(self, one: Int, other: Int) -> Bool {
  @period_number_of(one) is not none and @period_number_of(one) == @period_number_of(other)
}

// Whether a span that lasts this long could be a result, if its items cost nothing.
spec fn Limits.can_afford_time(self, start: Int, end: Int) -> Bool {
  @is_in_time(start, end) and @time_cost_of(start, end) <= @max_cost
}

// If there are times, there's one for each item of a sequence of this size.
pub spec fn Limits.times_match(self, size: Int) -> Bool {
  if @timeline is some(timeline) { timeline.times.size == size } else { true }
}

// No span's whole cost can overflow, in a sequence of this size.
pub spec fn Limits.costs_fit(self, targets: [Target], size: Int) -> Bool {
  total_ceiling(targets, min(@longest, size)) + @time_cost_ceiling() <= Int.max_value()
}

// Whether a span could be a result, and has the cost that a direct count gives.
pub spec fn qualifies(span: Span, targets: [Target], kinds: [Int], limits: Limits) -> Bool {
  0 <= span.start < span.end <= kinds.size
    and limits.shortest <= span.end - span.start <= limits.longest
    and limits.is_in_time(span.start, span.end)
    and includes_required(targets, kinds[span.start..span.end])
    and span.cost
      == counted_cost(targets, kinds[span.start..span.end])
        + limits.time_cost_of(span.start, span.end)
    and span.cost <= limits.max_cost
}

pub spec fn overlap(a: Span, b: Span) -> Bool { a.start < b.end and b.start < a.end }

// The order that the claims rank spans in. It checks is_better, so it mustn't call that.
pub spec fn is_as_good(a: Span, b: Span) -> Bool {
  a.cost < b.cost
    or (a.cost == b.cost and a.end < b.end)
    or (a.cost == b.cost and a.end == b.end and a.start >= b.start)
}

// The spans are separate, and the best come first.
pub spec fn is_ranking(spans: [Span]) -> Bool {
  every later in 0..spans.size {
    every earlier in 0..later {
      not overlap(spans[earlier], spans[later]) and is_as_good(spans[earlier], spans[later])
    }
  }
}

pub spec fn Limits.has_one_per_period(self, spans: [Span]) -> Bool {
  every later in 0..spans.size {
    every earlier in 0..later { not @share_period(spans[earlier].start, spans[later].start) }
  }
}

pub spec fn leaves_nothing_better(
  chosen: [Span],
  targets: [Target],
  kinds: [Int],
  limits: Limits,
) -> Bool {
  every other: Span {
    if qualifies(other, targets, kinds, limits) {
      limits.is_displaced(other, chosen)
        or (chosen.size == limits.max_results and every span in chosen { is_as_good(span, other) })
    }
  }
}

// A span that was chosen counts as displacing itself.
pub spec fn Limits.is_displaced(self, other: Span, chosen: [Span]) -> Bool {
  any span in chosen {
    (overlap(span, other) or @share_period(span.start, other.start)) and is_as_good(span, other)
  }
}

// Before it chooses anything worse, the search will come back to this span's start, or give its
// period a result.
spec fn Limits.is_pending(self, other: Span, queued: [Span], candidates: [Span]) -> Bool {
  any span in queued {
    is_as_good(span, other)
      and (span.start == other.start
        or (@share_period(span.start, other.start) and @is_sheltered(span, candidates)))
  }
}

// A start that's searched again only gives a shorter span than its first candidate.
spec fn is_cut_from(span: Span, candidates: [Span]) -> Bool {
  any first in candidates { first.start == span.start and span.end <= first.end }
}

// So if this span's start is searched again, the next one is no better.
spec fn beats_shorter_ones(span: Span, targets: [Target], kinds: [Int], limits: Limits) -> Bool {
  opaque
  every other: Span {
    if qualifies(other, targets, kinds, limits)
        and other.start == span.start
        and other.end <= span.end {
      is_as_good(span, other)
    }
  }
}

spec fn are_marked(chosen: [Span], room: Room) -> Bool {
  every at, is_taken in room.is_taken {
    is_taken == any span in chosen { span.start <= at < span.end }
  }
}

// Returns the best span, then the best that doesn't overlap it or share its period, and so on.
internal fn best_spans(targets: [Target], kinds: [Int], limits: Limits) -> List<Span> {
  proved require are_kinds(targets, kinds)
  proved require limits.times_match(kinds.size) and limits.costs_fit(targets, kinds.size)

  claim result.size <= limits.max_results
  claim every span in result { qualifies(span, targets, kinds, limits) }
  claim is_ranking(result)
  claim limits.has_one_per_period(result)
  claim leaves_nothing_better(result, targets, kinds, limits)

  var window = Window.new(targets, kinds, min(limits.longest, kinds.size))
  var candidates = best_from_each_start(edit window, limits)
  spec all_candidates = candidates
  if limits.has_periods() { candidates = limits.contenders(candidates) }

  var queue = Heap.of(candidates, is_better), chosen = List<Span>(), filled_periods = Set<Int>()
  var room = Room.new(kinds.size, limits.shortest)

  // Results leave most spans no room, and one sweep of the queue is far quicker than popping them
  // all. But a sweep may find few, so it waits until this many more have been popped.
  var until_sweep = queue.size / 16
  while chosen.size < limits.max_results {
    // Each pass removes a span, or replaces it with one that ends sooner.
    decreases queue.items().sum(queued => queued.end)

    invariant room.shortest == limits.shortest and room.is_taken.size == kinds.size
    invariant is_heap(queue.items(), is_better)
    invariant every queued in queue.items() { qualifies(queued, targets, kinds, limits) }
    invariant every queued in queue.items() { beats_shorter_ones(queued, targets, kinds, limits) }
    invariant every taken in chosen { qualifies(taken, targets, kinds, limits) }
    invariant every taken in chosen {
      every queued in queue.items() { is_as_good(taken, queued) }
    }

    invariant is_ranking(chosen) and are_marked(chosen, room)
    invariant every other: Span {
      if could_win(other, targets, kinds, limits) {
        limits.is_pending(other, queue.items(), all_candidates)
          or limits.is_displaced(other, chosen)
      }
    }

    invariant every queued in queue.items() { is_cut_from(queued, all_candidates) }
    invariant every taken in chosen { is_cut_from(taken, all_candidates) }
    invariant limits.has_one_per_period(chosen)
    invariant every number: Int {
      filled_periods.has(number)
        == any taken in chosen { limits.period_number_of(taken.start) == number }
    }

    spec waiting = queue.items()
    span = queue.pop(is_better) else break
    prove every queued in queue.items() { is_as_good(span, queued) }
    prove every taken in chosen { is_as_good(taken, span) }
    if not room.fits(span.start) {
      until_sweep -= 1
      if until_sweep <= 0 {
        sweep(edit queue, room)
        until_sweep = queue.size / 4
      }

      proof limits.spans_without_room_can_go(waiting, queue.items(), chosen, all_candidates, room)
      continue
    }

    period_number = limits.period_number(span.start)

    // Any shorter span from this start is in the same period, so there's no need to search again.
    if period_number is some(number) and filled_periods.has(number) {
      prove every other: Span {
        if other.start < other.end and limits.is_pending(other, [span], all_candidates) {
          limits.is_displaced(other, chosen)
        }
      }

      continue
    }

    // Every result so far is from another period, so none has cut into a sheltered span.
    prove every taken in chosen { not limits.share_period(taken.start, span.start) }
    prove if limits.is_sheltered(span, all_candidates) { room.is_clear(span.start, span.end) }

    proof shorter_spans_are_affordable(span, targets, kinds, limits)
    last_end = room.last_clear_end(span.start, span.end)
    prove last_end == span.end or every other: Span {
      if other.start == span.start and other.end > last_end and is_as_good(span, other) {
        limits.is_displaced(other, chosen)
      }
    }

    if last_end == span.end {
      proof clear_span_overlaps_none(span, chosen, room)
      room.reserve(span.start, span.end)
      chosen.push(span)
      if period_number is some(number) { filled_periods.add(number) }
    } else if best_from(edit window, span.start, last_end, limits) is some(shorter) {
      spec rest = queue.items()
      prove is_as_good(span, shorter) and beats_shorter_ones(shorter, targets, kinds, limits)
      queue.push(shorter, is_better)
      prove every other: Span {
        if limits.is_pending(other, rest, all_candidates) {
          limits.is_pending(other, queue.items(), all_candidates)
        }
      }
    }
  }

  proof padded_spans_lose_too(chosen, targets, kinds, limits)
  chosen
}

// Returns the best span from each start that has one, in order. Padded spans are left out.
fn best_from_each_start(edit window: Window, limits: Limits) -> List<Span> {
  proved require window.longest == min(limits.longest, window.kinds.size)
  proved require limits.times_match(window.kinds.size)
  proved require limits.costs_fit(window.targets, window.kinds.size)

  spec targets = old window.targets
  spec kinds = old window.kinds

  claim window.targets == targets and window.kinds == kinds and window.longest == old window.longest
  claim are_in_order(result) and every span in result { qualifies(span, targets, kinds, limits) }
  claim every span in result { beats_shorter_ones(span, targets, kinds, limits) }
  claim every other: Span {
    if could_win(other, targets, kinds, limits) {
      any span in result { span.start == other.start and is_as_good(span, other) }
    }
  }

  var candidates = List<Span>()
  for start in 0..window.kinds.size {
    invariant are_in_order(candidates)
    invariant every span in candidates { beats_shorter_ones(span, targets, kinds, limits) }
    invariant every span in candidates {
      qualifies(span, targets, kinds, limits) and span.start < start
    }

    invariant every other: Span {
      if could_win(other, targets, kinds, limits) and other.start < start {
        any span in candidates { span.start == other.start and is_as_good(span, other) }
      }
    }

    var last_end = limits.last_allowed_end(start, window.kinds.size)
    if window.targets[window.kinds[start]].is_free() {
      last_end = limits.last_unpadded_end(start, last_end)
    }

    if best_from(edit window, start, last_end, limits) is some(span) { candidates.push(span) }
  }

  candidates
}

// Drops the spans that have no room left, if that's most of them. Otherwise it wouldn't be worth
// putting the queue in order again.
fn sweep(edit queue: Heap<Span>, room: Room) {
  proved require is_heap(queue.items(), is_better)
  proved require every span in queue.items() { span.end >= 0 }

  spec before = (old queue).items()

  claim is_heap(queue.items(), is_better)
  claim every span in queue.items() { before.has(span) }
  claim every span in before {
    queue.items().has(span) or not room.is_clear(span.start, span.start + room.shortest)
  }

  claim queue.items().sum(span => span.end) <= before.sum(span => span.end)

  if queue.unordered().count(span => room.fits(span.start)) < queue.size / 2 {
    var spans = replace(edit queue, Heap()).into_list()
    spans.retain(span => room.fits(span.start))
    queue = Heap.of(spans, is_better)
  }
}

// The furthest end that the length, the duration and its cost allow, in a sequence of this size.
fn Limits.last_allowed_end(self, start: Int, size: Size) -> Size {
  proved require 0 <= start < size
  proved require @times_match(size)

  claim result <= size and result - start <= @longest
  claim every end in start + 1..=min(start + @longest, size) {
    (end <= result) == @can_afford_time(start, end)
  }

  in_time = if @timeline is some(timeline) {
    timeline.last_affordable_end(start, @max_cost)
  } else {
    size
  }

  start + min(@longest, in_time - start)
}

fn Limits.time_cost(self, start: Int, end: Int) -> Int {
  proved require @is_in_time(start, end) and @time_cost_ceiling() <= Int.max_value()

  claim result == @time_cost_of(start, end) and result <= @time_cost_ceiling()

  if @timeline is some(timeline) { timeline.cost(start, end) } else { 0 }
}

fn Limits.has_periods(self) -> Bool { @timeline is some(timeline) and timeline.period_length > 0 }

// Returns the number of this item's period, or none if there are no periods.
fn Limits.period_number(self, at: Int) -> Int? {
  proved require if @timeline is some(timeline) { 0 <= at < timeline.times.size }

  claim result == @period_number_of(at)

  if @timeline is some(timeline) { timeline.period_number(at) } else { none }
}

// Returns the cheapest span from this start that qualifies, and the shortest of those that tie.
fn best_from(edit window: Window, start: Int, last_end: Size, limits: Limits) -> Span? {
  proved require 0 <= start and last_end <= window.kinds.size and last_end - start <= limits.longest
  proved require window.longest == min(limits.longest, window.kinds.size)
  proved require limits.costs_fit(window.targets, window.kinds.size)

  // No time is spent on a window whose duration alone rules it out.
  proved require every end in start + 1..=last_end { limits.can_afford_time(start, end) }

  spec targets = old window.targets
  spec kinds = old window.kinds

  claim window.targets == targets and window.kinds == kinds and window.longest == old window.longest
  claim if result is some(span) {
    qualifies(span, targets, kinds, limits) and span.start == start and span.end <= last_end
  }

  claim every other: Span {
    if qualifies(other, targets, kinds, limits) and other.start == start and other.end <= last_end {
      result is some(span) and is_as_good(span, other)
    }
  }

  if last_end - start < limits.shortest { return none }

  window.move_to(start, start + limits.shortest)
  var best: Span? = none, budget = limits.max_cost
  loop {
    decreases window.kinds.size - window.end

    invariant window.start == start and start + limits.shortest <= window.end <= last_end
    invariant if best is some(span) {
      qualifies(span, targets, kinds, limits)
        and span.start == start
        and span.end < window.end
        and budget == span.cost - 1
    } else {
      budget == limits.max_cost
    }

    // No shorter span from this start is better than the best so far.
    invariant every other: Span {
      if qualifies(other, targets, kinds, limits)
          and other.start == start
          and other.end < window.end {
        best is some(span) and is_as_good(span, other)
      }
    }

    end = window.end

    // A surplus only grows with the window, so no longer one could be within the budget.
    if window.surplus_cost() > budget {
      prove every further in end..last_end + 1 {
        counted_cost(targets, kinds[start..further]) > budget
      } by {
        target.surplus_only_grows(targets, kinds, start, end, further)
      }

      break
    }

    // Most windows stop here, so a search without times doesn't pay for them.
    if window.has_required() and window.cost() <= budget {
      cost = window.cost() + limits.time_cost(start, end)
      if cost <= budget {
        best = Span { start, end, cost }
        budget = cost - 1
      }
    }

    // Free items at its end never make a window better, so those ends aren't tried.
    prove every other: Span {
      if qualifies(other, targets, kinds, limits)
          and other.start == start
          and are_free(targets, kinds, end, other.end) {
        best is some(span) and is_as_good(span, other)
      }
    } by {
      trimming_costs_nothing(other, start, end, targets, kinds, limits)
    }

    if not window.grow(last_end) { break }
  }

  best
}
