// Leaves out the spans that begin with a free item which they don't need.
//
// Such a span is padded: it loses to the same span without that item. So only a few starts in a run
// of free items have to be tried at more than the shortest length.

part of search

// With periods, the shorter span may belong to the next one, and be skipped there. This one can
// then win in its place, unless it runs right through that period, and so overlaps its result.
spec fn Limits.is_padded(self, span: Span, targets: [Target], kinds: [Int]) -> Bool {
  next_number = @period_number_of(span.start + 1)
  are_free(targets, kinds, span.start, span.start + 1)
    and span.end - span.start > @shortest
    and (next_number == @period_number_of(span.start)
      or next_number != @period_number_of(span.end - 1))
}

// The furthest that a span may end without being padded, if it starts with a free item.
fn Limits.last_unpadded_end(self, start: Int, last_end: Size) -> Size {
  proved require 0 <= start
  proved require if @timeline is some(timeline) { last_end <= timeline.times.size }

  claim min(start + @shortest, last_end) <= result <= last_end
  claim every last in result..last_end {
    @period_number_of(start + 1) == @period_number_of(start)
      or @period_number_of(start + 1) != @period_number_of(last)
  }

  if last_end - start <= @shortest { return last_end }

  proof @periods_are_unbroken()
  var end = start + @shortest
  next_number = @period_number(start + 1)
  if next_number != @period_number(start) {
    while end < last_end and @period_number(end) == next_number { end += 1 }
  }

  end
}

spec fn could_win(span: Span, targets: [Target], kinds: [Int], limits: Limits) -> Bool {
  qualifies(span, targets, kinds, limits) and not limits.is_padded(span, targets, kinds)
}
