// Chooses the best windows that don't overlap, and at most one from each period.
//
// Only the best window from each start is queued, so memory doesn't grow with the range of lengths.
// If a chosen window has cut into one by its turn, that start is searched again in the room left.

must not panic

part search/contenders, search/growing, search/limits, search/padding, search/terms
part proofs/choosing, proofs/limits, proofs/marks, proofs/trimming

import ./room { Room }
import ./target {
  Cost, Count, Target, are_free, are_kinds, counted_cost, includes_required, total_ceiling,
}
import ./timeline { Timeline, duration_of }
import ./window { Window }

pub data Span { start: Int, end: Int, cost: Int }

// Among equal costs, taking the span that ends first leaves room for as many as possible.
fn is_better(a: Span, b: Span) -> Bool {
  if a.cost != b.cost { return a.cost < b.cost }
  if a.end != b.end { return a.end < b.end }
  a.start > b.start
}

// Returns the best span, then the best that doesn't overlap it or share its period, and so on.
internal fn best_spans(targets: [Target], kinds: [Int], limits: Limits) -> List<Span> {
  proved require are_kinds(targets, kinds)
  proved require limits.times_match(kinds.size) and limits.costs_fit(targets, kinds.size)

  claim result.size <= limits.max_results
  claim every span in result { qualifies(span, targets, kinds, limits) }
  claim is_ranking(result)
  claim limits.has_one_per_period(result)
  claim leaves_nothing_better(result, targets, kinds, limits)

  var window = Window.new(targets, kinds, min(limits.longest, kinds.size))
  var candidates = best_from_each_start(edit window, limits)
  spec all_candidates = candidates
  if limits.has_periods() { candidates = limits.contenders(candidates) }

  var queue = Heap.of(candidates, is_better), chosen = List<Span>(), filled_periods = Set<Int>()
  var room = Room.new(kinds.size, limits.shortest)

  // Results leave most spans no room, and one sweep of the queue is far quicker than popping them
  // all. But a sweep may find few, so it waits until this many more have been popped.
  var until_sweep = queue.size / 16
  while chosen.size < limits.max_results {
    // Each pass removes a span, or replaces it with one that ends sooner.
    decreases queue.items().sum(queued => queued.end)

    invariant room.shortest == limits.shortest and room.is_taken.size == kinds.size
    invariant is_heap(queue.items(), is_better)
    invariant every queued in queue.items() { qualifies(queued, targets, kinds, limits) }
    invariant every queued in queue.items() { beats_shorter_ones(queued, targets, kinds, limits) }
    invariant every taken in chosen { qualifies(taken, targets, kinds, limits) }
    invariant every taken in chosen {
      every queued in queue.items() { is_as_good(taken, queued) }
    }

    invariant is_ranking(chosen) and are_marked(chosen, room)
    invariant every other: Span {
      if could_win(other, targets, kinds, limits) {
        limits.is_pending(other, queue.items(), all_candidates)
          or limits.is_displaced(other, chosen)
      }
    }

    invariant every queued in queue.items() { is_cut_from(queued, all_candidates) }
    invariant every taken in chosen { is_cut_from(taken, all_candidates) }
    invariant limits.has_one_per_period(chosen)
    invariant every number: Int {
      filled_periods.has(number)
        == any taken in chosen { limits.period_number_of(taken.start) == number }
    }

    spec waiting = queue.items()
    span = queue.pop(is_better) else break
    prove every queued in queue.items() { is_as_good(span, queued) }
    prove every taken in chosen { is_as_good(taken, span) }
    if not room.fits(span.start) {
      until_sweep -= 1
      if until_sweep <= 0 {
        sweep(edit queue, room)
        until_sweep = queue.size / 4
      }

      proof limits.spans_without_room_can_go(waiting, queue.items(), chosen, all_candidates, room)
      continue
    }

    period_number = limits.period_number(span.start)

    // Any shorter span from this start is in the same period, so there's no need to search again.
    if period_number is some(number) and filled_periods.has(number) {
      prove every other: Span {
        if other.start < other.end and limits.is_pending(other, [span], all_candidates) {
          limits.is_displaced(other, chosen)
        }
      }

      continue
    }

    // Every result so far is from another period, so none has cut into a sheltered span.
    prove every taken in chosen { not limits.share_period(taken.start, span.start) }
    prove if limits.is_sheltered(span, all_candidates) { room.is_clear(span.start, span.end) }

    proof shorter_spans_are_affordable(span, targets, kinds, limits)
    last_end = room.last_clear_end(span.start, span.end)
    prove last_end == span.end or every other: Span {
      if other.start == span.start and other.end > last_end and is_as_good(span, other) {
        limits.is_displaced(other, chosen)
      }
    }

    if last_end == span.end {
      proof clear_span_overlaps_none(span, chosen, room)
      room.reserve(span.start, span.end)
      chosen.push(span)
      if period_number is some(number) { filled_periods.add(number) }
    } else if best_from(edit window, span.start, last_end, limits) is some(shorter) {
      spec rest = queue.items()
      prove is_as_good(span, shorter) and beats_shorter_ones(shorter, targets, kinds, limits)
      queue.push(shorter, is_better)
      prove every other: Span {
        if limits.is_pending(other, rest, all_candidates) {
          limits.is_pending(other, queue.items(), all_candidates)
        }
      }
    }
  }

  proof padded_spans_lose_too(chosen, targets, kinds, limits)
  chosen
}

// Drops the spans that have no room left, if that's most of them. Otherwise it wouldn't be worth
// putting the queue in order again.
fn sweep(edit queue: Heap<Span>, room: Room) {
  proved require is_heap(queue.items(), is_better)
  proved require every span in queue.items() { span.end >= 0 }

  spec before = (old queue).items()

  claim is_heap(queue.items(), is_better)
  claim every span in queue.items() { before.has(span) }
  claim every span in before {
    queue.items().has(span) or not room.is_clear(span.start, span.start + room.shortest)
  }

  claim queue.items().sum(span => span.end) <= before.sum(span => span.end)

  if queue.unordered().count(span => room.fits(span.start)) < queue.size / 2 {
    var spans = replace(edit queue, Heap()).into_list()
    spans.retain(span => room.fits(span.start))
    queue = Heap.of(spans, is_better)
  }
}
