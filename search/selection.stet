// The results that a search has chosen so far, and the items and periods that those have used up.

part of search

type Selection {
  limits: Limits,
  spans: List<Span>,
  room: Room,
  // The numbers of the periods that have a result.
  filled_periods: Set<Int>,
}
  claim @room.shortest == @limits.shortest and @limits.times_match(@room.is_taken.size)
  claim @spans.size <= @limits.max_results
  claim every span in @spans { span.start < span.end }
  claim is_ranking(@spans) and @limits.has_one_per_period(@spans)
  claim are_marked(@spans, @room)
  claim every number: Int {
    @filled_periods.has(number)
      == any span in @spans { @limits.period_number_of(span.start) == number }
  }

fn Selection.new(size: Size, limits: Limits) -> Selection {
  proved require limits.times_match(size)

  claim result.limits == limits and result.room.is_taken.size == size and result.spans.is_empty()

  Selection { limits, spans: [], room: Room.new(size, limits.shortest), filled_periods: Set() }
}

fn Selection.is_full(self) -> Bool { @spans.size == @limits.max_results }

fn Selection.has_filled_period_of(self, span: Span) -> Bool {
  proved require 0 <= span.start < @room.is_taken.size

  claim result == any taken in @spans { @limits.share_period(taken.start, span.start) }

  @limits.period_number(span.start) is some(number) and @filled_periods.has(number)
}

fn Selection.add(edit self, span: Span) {
  proved require not @is_full() and span.end - span.start >= @limits.shortest
  proved require @room.is_clear(span.start, span.end)
  proved require every taken in @spans {
    is_as_good(taken, span) and not @limits.share_period(taken.start, span.start)
  }

  claim @spans == old @spans + [span]
  claim @limits == old @limits and @room.is_taken.size == (old @room).is_taken.size

  proof clear_span_overlaps_none(span, @spans, @room)
  @room.reserve(span.start, span.end)
  @spans.push(span)
  if @limits.period_number(span.start) is some(number) { @filled_periods.add(number) }
}
