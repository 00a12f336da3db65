// The terms that only the proof of best_spans uses.

part of search

spec fn are_in_order(spans: [Span]) -> Bool {
  every later in 0..spans.size {
    every earlier in 0..later { spans[earlier].start < spans[later].start }
  }
}

// Only spans of its own period overlap this one, so no other period's result can cut into it.
spec fn Limits.is_sheltered(self, span: Span, spans: [Span]) -> Bool {
  every other in spans {
    if overlap(other, span) { @share_period(other.start, span.start) }
  }
}

// Before it chooses anything worse, the search will come back to this span's start, or give its
// period a result.
spec fn Limits.is_pending(self, other: Span, queued: [Span], candidates: [Span]) -> Bool {
  any span in queued {
    is_as_good(span, other)
      and (span.start == other.start
        or (@share_period(span.start, other.start) and @is_sheltered(span, candidates)))
  }
}

// A start that's searched again only gives a shorter span than its first candidate.
spec fn is_cut_from(span: Span, candidates: [Span]) -> Bool {
  any first in candidates { first.start == span.start and span.end <= first.end }
}

// So if this span's start is searched again, the next one is no better.
spec fn beats_shorter_ones(span: Span, targets: [Target], kinds: [Int], limits: Limits) -> Bool {
  opaque
  every other: Span {
    if qualifies(other, targets, kinds, limits)
        and other.start == span.start
        and other.end <= span.end {
      is_as_good(span, other)
    }
  }
}

spec fn are_marked(chosen: [Span], room: Room) -> Bool {
  every at, is_taken in room.is_taken {
    is_taken == any span in chosen { span.start <= at < span.end }
  }
}
