// Leaves out the spans that can't be their period's result, before any is queued.
//
// Long periods may give fewer results than max_results, and then a search only ends when its queue
// is empty. With every start in the queue, that takes two or three times as long.

part of search

// None of these spans from another period overlaps this one, so no such result can cut into it.
spec fn Limits.is_sheltered(self, span: Span, spans: [Span]) -> Bool {
  every other in spans {
    if overlap(other, span) { @share_period(other, span) }
  }
}

// Keeps only the best of each period's sheltered spans, and all of those that aren't sheltered.
fn Limits.contenders(self, spans: [Span]) -> List<Span> {
  var kept = List<Span>(), period: Int? = none

  // The furthest end so far, and the furthest in the periods before this one.
  var furthest_end = 0, shelter_start = 0

  // The position in kept of this period's best sheltered span.
  var leader: Int? = none

  for span in spans {
    if @period_at(span.start) != period {
      period = @period_at(span.start)
      shelter_start = furthest_end
      leader = none
    }

    furthest_end = max(furthest_end, span.end)
    if span.start < shelter_start or @period_at(span.end - 1) != period {
      kept.push(span)
    } else if leader is some(position) {
      if is_better(span, kept[position]) { kept[position] = span }
    } else {
      leader = kept.size
      kept.push(span)
    }
  }

  kept
}
