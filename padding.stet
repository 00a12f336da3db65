// Leaves out the spans that begin with a free item which they don't need.
//
// Such a span is padded: it loses to the same span without that item. So only a few starts in a run
// of free items have to be tried at more than the shortest length.

part of search

// The furthest that a span may end without being padded, if it starts with a free item.
fn Limits.last_unpadded_end(self, start: Int, last_end: Size) -> Size {
  if last_end - start <= @shortest { return last_end }

  // The last item of a period can win a span that the next period had to skip. That period's result
  // then comes after the span, so the span ends within that period.
  var end = start + @shortest
  next_period = @period_at(start + 1)
  if next_period != @period_at(start) {
    while end < last_end and @period_at(end) == next_period { end += 1 }
  }

  end
}
