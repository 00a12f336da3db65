// Chooses the best windows that don't overlap, and at most one from each period.
//
// Only the best window from each start is queued, so memory doesn't grow with the range of lengths.
// If a chosen window has cut into one by its turn, that start is searched again in the room left.

must not panic

part search/contenders, search/growing, search/limits, search/padding, search/queue
part search/selection, search/terms
part proofs/choosing, proofs/limits, proofs/marks, proofs/trimming

import ./room { Room }
import ./target {
  Cost, Count, Target, are_free, are_kinds, counted_cost, includes_required, total_ceiling,
}
import ./timeline { Timeline, duration_of }
import ./window { Window }

pub data Span { start: Int, end: Int, cost: Int }

// Among equal costs, taking the span that ends first leaves room for as many as possible.
fn is_better(a: Span, b: Span) -> Bool {
  if a.cost != b.cost { return a.cost < b.cost }
  if a.end != b.end { return a.end < b.end }
  a.start > b.start
}

// Returns the best span, then the best that doesn't overlap it or share its period, and so on.
internal fn best_spans(targets: [Target], kinds: [Int], limits: Limits) -> List<Span> {
  proved require are_kinds(targets, kinds)
  proved require limits.times_match(kinds.size) and limits.costs_fit(targets, kinds.size)

  claim result.size <= limits.max_results
  claim every span in result { qualifies(span, targets, kinds, limits) }
  claim is_ranking(result)
  claim limits.has_one_per_period(result)
  claim leaves_nothing_better(result, targets, kinds, limits)

  var window = Window.new(targets, kinds, min(limits.longest, kinds.size))
  var candidates = best_from_each_start(edit window, limits)
  spec problem = Problem { targets, kinds, limits, candidates }
  if limits.has_periods() { candidates = limits.contenders(candidates) }

  var queue = Queue.new(candidates), selection = Selection.new(kinds.size, limits)
  while not selection.is_full() {
    // Each pass removes a span, or replaces it with one that ends sooner.
    decreases queue.sum_of_ends()

    invariant problem.is_for(selection) and problem.is_on_track(queue.spans(), selection.spans)

    spec waiting = queue.spans()
    next = queue.pop_best(selection.room)
    proof problem.spans_without_room_can_go(waiting, along_with(queue.spans(), next), selection)
    span = next else break

    // Any shorter span from this start is in the same period, so there's no need to search again.
    if selection.has_filled_period_of(span) {
      proof problem.skipping_stays_on_track(span, queue.spans(), selection.spans)
      continue
    }

    last_end = selection.room.last_clear_end(span.start, span.end)
    if last_end == span.end {
      proof problem.taking_stays_on_track(span, queue.spans(), selection.spans)
      selection.add(span)
    } else {
      proof shorter_spans_are_affordable(span, targets, kinds, limits)
      shorter = best_from(edit window, span.start, last_end, limits)
      proof problem.shortening_stays_on_track(span, last_end, shorter, queue.spans(), selection)
      spec refilled = along_with(queue.spans(), shorter)
      if shorter is some(replacement) { queue.push(replacement) }
      proof problem.reordering_stays_on_track(refilled, queue.spans(), selection.spans)
    }
  }

  proof padded_spans_lose_too(selection.spans, targets, kinds, limits)
  selection.spans
}
