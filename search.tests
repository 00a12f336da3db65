import ./timeline { Timing }

// Each span is a start, an end and a cost. Every ten items are a period.
fn contenders_among(spans: [(Int, Int, Int)]) -> List<(Int, Int, Int)> {
  times = List.filled_by(30, at => at)
  timeline = Timeline.new(times, times.size, Timing { max_duration: 30 }, period_length: 10)
  limits = Limits { shortest: 1, longest: 30, max_cost: 9, max_results: 9, timeline }
  kept = limits.contenders(spans.map(((start, end, cost)) => Span { start, end, cost }))
  kept.map(span => (span.start, span.end, span.cost))
}

test "only the best of a period's sheltered spans is queued" {
  expect contenders_among([(0, 3, 2), (1, 4, 1), (7, 10, 1), (10, 12, 5), (15, 20, 6)])
    == [(1, 4, 1), (10, 12, 5)]
}

test "a span that another period could cut into is queued, and rules out no other" {
  spans = [(0, 3, 2), (8, 22, 0), (9, 11, 0), (12, 14, 1), (21, 23, 1), (22, 24, 3)]
  expect contenders_among(spans) == spans
}
