// Leaves out the spans that can't be their period's result, before any is queued.
//
// A search that can't fill max_results only ends when its queue is empty. A sweep shortens the
// queue too, but only by the spans that have no room. A long period's one result leaves room for
// most of that period's other spans, so without this they would each have to be popped.

part of search

// A span is sheltered if no other period's result can cut into it. This keeps only the best of each
// period's sheltered spans, and all of those that may not be sheltered.
fn Limits.contenders(self, spans: [Span]) -> List<Span> {
  proved require are_in_order(spans)
  proved require every span in spans {
    0 <= span.start < span.end and @period_number_of(span.end - 1) is not none
  }

  claim every span in result { spans.has(span) }
  claim every span in spans { @is_pending(span, result, spans) }

  proof @periods_are_unbroken()
  var kept = List<Span>(), period_number: Int? = none

  // The furthest end so far, and the furthest in the periods before this one.
  var furthest_end = 0, shelter_start = 0

  // The position in kept of this period's best sheltered span.
  var leader: Int? = none

  for at, span in spans {
    // A span is only left out for a better one that's sheltered in the same period.
    invariant every earlier in spans[..at] { @is_pending(earlier, kept, spans) }

    invariant every earlier in spans[..at] {
      earlier.end <= furthest_end
        and (earlier.end <= shelter_start or @period_number_of(earlier.start) == period_number)
    }

    invariant if leader is some(position) {
      0 <= position < kept.size
        and @period_number_of(kept[position].start) == period_number
        and @is_sheltered(kept[position], spans)
    }

    if @period_number(span.start) != period_number {
      period_number = @period_number(span.start)
      shelter_start = furthest_end
      leader = none
    }

    furthest_end = max(furthest_end, span.end)
    if span.start < shelter_start or @period_number(span.end - 1) != period_number {
      kept.push(span)
    } else if leader is some(position) {
      if is_better(span, kept[position]) { kept[position] = span }
    } else {
      leader = kept.size
      kept.push(span)
    }
  }

  kept
}
