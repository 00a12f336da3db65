// Chooses the best windows that don't overlap, and at most one from each period.
//
// Only the best window from each start is queued, so memory doesn't grow with the range of lengths.
// If a chosen window has cut into one by its turn, that start is searched again in the room left.

must not panic

part search/contenders, search/growing, search/limits, search/padding, search/queue, search/terms
part proofs/choosing, proofs/limits, proofs/marks, proofs/trimming

import ./room { Room }
import ./target {
  Cost, Count, Target, are_free, are_kinds, counted_cost, includes_required, total_ceiling,
}
import ./timeline { Timeline, duration_of }
import ./window { Window }

pub data Span { start: Int, end: Int, cost: Int }

// Among equal costs, taking the span that ends first leaves room for as many as possible.
fn is_better(a: Span, b: Span) -> Bool {
  if a.cost != b.cost { return a.cost < b.cost }
  if a.end != b.end { return a.end < b.end }
  a.start > b.start
}

// Returns the best span, then the best that doesn't overlap it or share its period, and so on.
internal fn best_spans(targets: [Target], kinds: [Int], limits: Limits) -> List<Span> {
  proved require are_kinds(targets, kinds)
  proved require limits.times_match(kinds.size) and limits.costs_fit(targets, kinds.size)

  claim result.size <= limits.max_results
  claim every span in result { qualifies(span, targets, kinds, limits) }
  claim is_ranking(result)
  claim limits.has_one_per_period(result)
  claim leaves_nothing_better(result, targets, kinds, limits)

  var window = Window.new(targets, kinds, min(limits.longest, kinds.size))
  var candidates = best_from_each_start(edit window, limits)
  spec all_candidates = candidates
  if limits.has_periods() { candidates = limits.contenders(candidates) }

  var queue = Queue.new(candidates), chosen = List<Span>(), filled_periods = Set<Int>()
  var room = Room.new(kinds.size, limits.shortest)
  while chosen.size < limits.max_results {
    // Each pass removes a span, or replaces it with one that ends sooner.
    decreases queue.sum_of_ends()

    invariant room.shortest == limits.shortest and room.is_taken.size == kinds.size
    invariant every queued in queue.spans() { qualifies(queued, targets, kinds, limits) }
    invariant every queued in queue.spans() { beats_shorter_ones(queued, targets, kinds, limits) }
    invariant every taken in chosen { qualifies(taken, targets, kinds, limits) }
    invariant every taken in chosen {
      every queued in queue.spans() { is_as_good(taken, queued) }
    }

    invariant is_ranking(chosen) and are_marked(chosen, room)
    invariant every other: Span {
      if could_win(other, targets, kinds, limits) {
        limits.is_pending(other, queue.spans(), all_candidates)
          or limits.is_displaced(other, chosen)
      }
    }

    invariant every queued in queue.spans() { is_cut_from(queued, all_candidates) }
    invariant every taken in chosen { is_cut_from(taken, all_candidates) }
    invariant limits.has_one_per_period(chosen)
    invariant every number: Int {
      filled_periods.has(number)
        == any taken in chosen { limits.period_number_of(taken.start) == number }
    }

    spec waiting = queue.spans()
    next = queue.pop_best(room)
    spec remaining = if next is some(best) { queue.spans() + [best] } else { queue.spans() }
    proof limits.spans_without_room_can_go(waiting, remaining, chosen, all_candidates, room)
    span = next else break
    prove every taken in chosen { is_as_good(taken, span) }
    period_number = limits.period_number(span.start)

    // Any shorter span from this start is in the same period, so there's no need to search again.
    if period_number is some(number) and filled_periods.has(number) {
      prove every other: Span {
        if other.start < other.end and limits.is_pending(other, [span], all_candidates) {
          limits.is_displaced(other, chosen)
        }
      }

      continue
    }

    // Every result so far is from another period, so none has cut into a sheltered span.
    prove every taken in chosen { not limits.share_period(taken.start, span.start) }
    prove if limits.is_sheltered(span, all_candidates) { room.is_clear(span.start, span.end) }

    proof shorter_spans_are_affordable(span, targets, kinds, limits)
    last_end = room.last_clear_end(span.start, span.end)
    prove last_end == span.end or every other: Span {
      if other.start == span.start and other.end > last_end and is_as_good(span, other) {
        limits.is_displaced(other, chosen)
      }
    }

    if last_end == span.end {
      proof clear_span_overlaps_none(span, chosen, room)
      room.reserve(span.start, span.end)
      chosen.push(span)
      if period_number is some(number) { filled_periods.add(number) }
    } else if best_from(edit window, span.start, last_end, limits) is some(shorter) {
      spec rest = queue.spans()
      prove is_as_good(span, shorter) and beats_shorter_ones(shorter, targets, kinds, limits)
      queue.push(shorter)
      prove every other: Span {
        if limits.is_pending(other, rest, all_candidates) {
          limits.is_pending(other, queue.spans(), all_candidates)
        }
      }
    }
  }

  proof padded_spans_lose_too(chosen, targets, kinds, limits)
  chosen
}
