// The terms that the claims of best_spans use. None of them calls the code that it checks.

part of search

// Whether a span could be a result, and has the cost that a direct count gives.
pub spec fn qualifies(span: Span, targets: [Target], kinds: [Int], limits: Limits) -> Bool {
  0 <= span.start < span.end <= kinds.size
    and limits.shortest <= span.end - span.start <= limits.longest
    and limits.is_in_time(span.start, span.end)
    and includes_required(targets, kinds[span.start..span.end])
    and span.cost
      == counted_cost(targets, kinds[span.start..span.end])
        + limits.time_cost_of(span.start, span.end)
    and span.cost <= limits.max_cost
}

pub spec fn overlap(a: Span, b: Span) -> Bool { a.start < b.end and b.start < a.end }

// The order that the claims rank spans in. It checks is_better, so it mustn't call that.
pub spec fn is_as_good(a: Span, b: Span) -> Bool {
  a.cost < b.cost
    or (a.cost == b.cost and a.end < b.end)
    or (a.cost == b.cost and a.end == b.end and a.start >= b.start)
}

// The spans are separate, and the best come first.
pub spec fn is_ranking(spans: [Span]) -> Bool {
  every later in 0..spans.size {
    every earlier in 0..later {
      not overlap(spans[earlier], spans[later]) and is_as_good(spans[earlier], spans[later])
    }
  }
}

pub spec fn Limits.has_one_per_period(self, spans: [Span]) -> Bool {
  every later in 0..spans.size {
    every earlier in 0..later { not @share_period(spans[earlier].start, spans[later].start) }
  }
}

// A span that was chosen counts as displacing itself.
pub spec fn Limits.is_displaced(self, other: Span, chosen: [Span]) -> Bool {
  any span in chosen {
    (overlap(span, other) or @share_period(span.start, other.start)) and is_as_good(span, other)
  }
}

// These are the only reasons to leave out a span that qualifies.
pub spec fn Limits.is_beaten(self, other: Span, chosen: [Span]) -> Bool {
  @is_displaced(other, chosen)
    or (chosen.size == @max_results and every span in chosen { is_as_good(span, other) })
}

pub spec fn leaves_nothing_better(
  chosen: [Span],
  targets: [Target],
  kinds: [Int],
  limits: Limits,
) -> Bool {
  every other: Span {
    if qualifies(other, targets, kinds, limits) { limits.is_beaten(other, chosen) }
  }
}
