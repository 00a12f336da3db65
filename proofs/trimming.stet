// Lemmas about cutting a span shorter. They show that a search loses nothing by skipping the spans
// that have free items at their ends.

part of search

spec fn whole_cost(start: Int, end: Int, targets: [Target], kinds: [Int], limits: Limits) -> Int {
  require 0 <= start <= end <= kinds.size and limits.is_in_time(start, end)

  counted_cost(targets, kinds[start..end]) + limits.time_cost_of(start, end)
}

proof fn shorter_spans_are_affordable(span: Span, targets: [Target], kinds: [Int], limits: Limits) {
  require qualifies(span, targets, kinds, limits)

  claim every end in span.start..=span.end { limits.can_afford_time(span.start, end) }

  prove counted_cost(targets, kinds[span.start..span.end]) >= 0
}

// Without the free items outside start..end, a span still qualifies, and costs no more.
proof fn trimming_costs_nothing(
  span: Span,
  start: Int,
  end: Int,
  targets: [Target],
  kinds: [Int],
  limits: Limits,
) {
  require qualifies(span, targets, kinds, limits), end - start >= limits.shortest
  require are_free(targets, kinds, span.start, start), are_free(targets, kinds, end, span.end)

  claim limits.is_in_time(start, end) and includes_required(targets, kinds[start..end])
  claim 0 <= whole_cost(start, end, targets, kinds, limits) <= span.cost

  target.free_ends_change_nothing(targets, kinds, span.start, start, end, span.end)
  limits.less_time_costs_no_more(span.start, start, end, span.end)
}

proof fn padded_spans_lose_too(chosen: [Span], targets: [Target], kinds: [Int], limits: Limits) {
  require every span in chosen { span.start < span.end }
  require every other: Span {
    if could_win(other, targets, kinds, limits) { limits.is_beaten(other, chosen) }
  }

  claim leaves_nothing_better(chosen, targets, kinds, limits)

  prove every other: Span {
    if qualifies(other, targets, kinds, limits) { limits.is_beaten(other, chosen) }
  } by {
    padded_span_loses(other, chosen, targets, kinds, limits)
  }
}

// Whatever beats a padded span without its first item beats that span too.
proof fn padded_span_loses(
  padded: Span,
  chosen: [Span],
  targets: [Target],
  kinds: [Int],
  limits: Limits,
) {
  require qualifies(padded, targets, kinds, limits), every span in chosen { span.start < span.end }
  require every other: Span {
    if could_win(other, targets, kinds, limits) { limits.is_beaten(other, chosen) }
  }

  claim limits.is_beaten(padded, chosen)
  decreases padded.end - padded.start

  if limits.is_padded(padded, targets, kinds) {
    (start, end) = (padded.start + 1, padded.end)
    trimming_costs_nothing(padded, start, end, targets, kinds, limits)
    trimmed = Span { start, end, cost: whole_cost(start, end, targets, kinds, limits) }
    padded_span_loses(trimmed, chosen, targets, kinds, limits)

    // If the next period's result beat the trimmed span, this one runs right through that period.
    limits.periods_are_unbroken()
  }
}
