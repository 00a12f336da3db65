import ./timeline { Timing }

// Each span is a start, an end and a cost. Every ten items are a period.
fn contenders_among(spans: [(Int, Int, Int)]) -> List<(Int, Int, Int)> {
  times = List.filled_by(30, at => at)
  timeline = Timeline.new(times, times.size, Timing { max_duration: 30 }, period_length: 10)
  limits = Limits { shortest: 1, longest: 30, max_cost: 9, max_results: 9, timeline }
  kept = limits.contenders(spans.map(((start, end, cost)) => Span { start, end, cost }))
  kept.map(span => (span.start, span.end, span.cost))
}

test "only the best of a period's sheltered spans is queued" {
  expect contenders_among([(0, 3, 2), (1, 4, 1), (7, 10, 1), (10, 12, 5), (15, 20, 6)])
    == [(1, 4, 1), (10, 12, 5)]
}

test "a span that another period could cut into is queued, and rules out no other" {
  spans = [(0, 3, 2), (8, 22, 0), (9, 11, 0), (12, 14, 1), (21, 23, 1), (22, 24, 3)]
  expect contenders_among(spans) == spans
}

// There's a span for each of 64 items, and the earlier ones are better.
fn queue_of_single_items() -> Queue {
  Queue.new(List.filled_by(64, start => Span { start, end: start + 1, cost: 0 }))
}

test "a queue gives its spans that have room, best first" {
  var queue = queue_of_single_items(), room = Room.new(64, 1), starts = List<Int>()
  (from, to) = each((0, 3), (0, 20), (5, 60), (0, 64))
  room.reserve(from, to)
  while queue.pop_best(room) is some(span) { starts.push(span.start) }
  expect starts == List.filled_by(64, start => start).filter(start => not from <= start < to)
}

test "a queue is swept only if most of its spans have no room" {
  var queue = queue_of_single_items(), room = Room.new(64, 1)
  (taken_from, left) = each((10, 5), (50, 59))
  room.reserve(0, 4)
  room.reserve(taken_from, 64)
  expect queue.pop_best(room)?.start == 4 and queue.heap.size == left
}
