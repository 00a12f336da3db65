// The invariant of the loop in best_spans, its terms, and a lemma for each step that the loop
// takes.

part of search

spec fn are_in_order(spans: [Span]) -> Bool {
  every later in 0..spans.size {
    every earlier in 0..later { spans[earlier].start < spans[later].start }
  }
}

// Only spans of its own period overlap this one, so no other period's result can cut into it.
spec fn Limits.is_sheltered(self, span: Span, spans: [Span]) -> Bool {
  every other in spans {
    if overlap(other, span) { @share_period(other.start, span.start) }
  }
}

// Before it chooses anything worse, the search will come back to this span's start, or give its
// period a result.
spec fn Limits.is_pending(self, other: Span, queued: [Span], candidates: [Span]) -> Bool {
  any span in queued {
    is_as_good(span, other)
      and (span.start == other.start
        or (@share_period(span.start, other.start) and @is_sheltered(span, candidates)))
  }
}

// A start that's searched again only gives a shorter span than its first candidate.
spec fn is_cut_from(span: Span, candidates: [Span]) -> Bool {
  any first in candidates { first.start == span.start and span.end <= first.end }
}

// So if this span's start is searched again, the next one is no better.
spec fn beats_shorter_ones(span: Span, targets: [Target], kinds: [Int], limits: Limits) -> Bool {
  opaque
  every other: Span {
    if qualifies(other, targets, kinds, limits)
        and other.start == span.start
        and other.end <= span.end {
      is_as_good(span, other)
    }
  }
}

// What stays the same all through a search. The candidates are the best span from each start.
spec data Problem { targets: [Target], kinds: [Int], limits: Limits, candidates: [Span] }

spec fn Problem.is_for(self, selection: Selection) -> Bool {
  selection.limits == @limits and selection.room.is_taken.size == @kinds.size
}

spec fn Problem.offers(self, span: Span) -> Bool {
  qualifies(span, @targets, @kinds, @limits) and is_cut_from(span, @candidates)
}

// No queued span is better than a chosen one, and no span that could win has been lost.
spec fn Problem.is_on_track(self, queued: [Span], chosen: [Span]) -> Bool {
  opaque
  (every taken in chosen { @offers(taken) })
    and (every span in queued {
      @offers(span)
        and beats_shorter_ones(span, @targets, @kinds, @limits)
        and every taken in chosen { is_as_good(taken, span) }
    })
    and every other: Span {
      if could_win(other, @targets, @kinds, @limits) {
        @limits.is_pending(other, queued, @candidates) or @limits.is_displaced(other, chosen)
      }
    }
}

spec fn along_with(spans: [Span], another: Span?) -> [Span] {
  if another is some(span) { spans + [span] } else { spans }
}

proof fn Problem.spans_without_room_can_go(
  self,
  before: [Span],
  after: [Span],
  selection: Selection,
) {
  require @is_for(selection), @is_on_track(before, selection.spans)
  require every span in after { before.has(span) }
  require every span in before {
    after.has(span) or not selection.room.is_clear(span.start, span.start + @limits.shortest)
  }

  claim @is_on_track(after, selection.spans)

  prove every other: Span {
    if other.end - other.start >= @limits.shortest
        and @limits.is_pending(other, before, @candidates) {
      @limits.is_pending(other, after, @candidates) or @limits.is_displaced(other, selection.spans)
    }
  }
}

proof fn Problem.skipping_stays_on_track(self, span: Span, rest: [Span], chosen: [Span]) {
  require @is_on_track(rest + [span], chosen)
  require any taken in chosen { @limits.share_period(taken.start, span.start) }

  claim @is_on_track(rest, chosen)
}

proof fn Problem.taking_stays_on_track(self, span: Span, rest: [Span], chosen: [Span]) {
  require @is_on_track(rest + [span], chosen), every queued in rest { is_as_good(span, queued) }

  claim @is_on_track(rest, chosen + [span])
}

// A result has taken the item at last_end, and `shorter` is the best that ends in time to miss it.
proof fn Problem.shortening_stays_on_track(
  self,
  span: Span,
  last_end: Int,
  shorter: Span?,
  rest: [Span],
  selection: Selection,
) {
  require @is_for(selection), @is_on_track(rest + [span], selection.spans)
  require every taken in selection.spans { not @limits.share_period(taken.start, span.start) }
  require 0 <= span.start < last_end < span.end <= @kinds.size, selection.room.is_taken[last_end]
  require is_best_from(shorter, span.start, last_end, @targets, @kinds, @limits)

  claim @is_on_track(along_with(rest, shorter), selection.spans)

  // Every result so far is from another period, so none has cut into a sheltered span.
  prove not @limits.is_sheltered(span, @candidates)

  // The spans from this start that are too long to be searched again overlap that result.
  prove every other: Span {
    if other.start == span.start and other.end > last_end and is_as_good(span, other) {
      @limits.is_displaced(other, selection.spans)
    }
  }

  if shorter is some(replacement) { prove is_as_good(span, replacement) and @offers(replacement) }
}

proof fn Problem.reordering_stays_on_track(self, before: [Span], after: [Span], chosen: [Span]) {
  require @is_on_track(before, chosen), is_permutation(after, before)

  claim @is_on_track(after, chosen)
}
