// The calls for items that each have a time.

part of ingredients

pub type Timing = timeline.Timing
pub type TimeCountMismatch = timeline.TimeCountMismatch
pub type FallingTime = timeline.FallingTime
pub type DurationOverflow = timeline.DurationOverflow

// A Comparison of a window that has times.
pub data TimedComparison<T: Key + Copy> {
  // The whole cost, including the time cost.
  cost: Int,
  has_required: Bool,
  shortages: List<Difference>,
  surpluses: List<Difference>,
  others: Map<T, Int>,
  others_cost: Int,
  // The last item's time minus the first's, or 0 if there are no items.
  duration: Int,
  time_cost: Int,
  is_within_max_duration: Bool,
}

// Counts all of the items as one window, where times[i] is the time of items[i]. A window that
// lasts too long is still costed in full.
pub fn Mix.compare_timed(self, items: [T], times: [Int], timing: Timing) -> TimedComparison<T>
    fails TimeCountMismatch | FallingTime | DurationOverflow | CostOverflow {
  claim never panics
  claim terminates
  claim succeeds
    == (are_valid_times(times, items.size)
      and @cost_ceiling(items.size) + timing.cost_of(duration_of(times)) <= Int.max_value())

  // The error is the first that applies, and has the numbers that caused it.
  claim if fails {
    if times.size != items.size {
      fails TimeCountMismatch { items: item_count, times: time_count }
        and item_count == items.size
        and time_count == times.size
    } else if not never_falls(times) {
      fails FallingTime { position } and first_falls_at(times, position)
    } else if duration_of(times) > Int.max_value() {
      fails DurationOverflow
    } else {
      fails CostOverflow { length } and length == items.size
    }
  }

  claim if succeeds { @is_timed_comparison_of(items, times, timing, result) }

  duration = Timeline.new(times, items.size, timing).duration(0, items.size)
  time_cost = timing.checked_cost(duration) else fail CostOverflow { length: items.size }
  @check_costs_fit(items.size, time_cost)

  Comparison { cost, has_required, shortages, surpluses, others, others_cost } = @comparison(items)
  TimedComparison {
    cost: cost + time_cost,
    has_required,
    shortages,
    surpluses,
    others,
    others_cost,
    duration,
    time_cost,
    is_within_max_duration: duration <= timing.max_duration,
  }
}

// A window that a timed search found, which is sequence[start..end]. The rest is as in a
// TimedComparison.
pub data TimedStretch<T: Key + Copy> {
  start: Int,
  end: Int,
  cost: Int,
  shortages: List<Difference>,
  surpluses: List<Difference>,
  others: Map<T, Int>,
  others_cost: Int,
  duration: Int,
  time_cost: Int,
}

// Searches as `find` does, where times[i] is the time of sequence[i]. Only the windows that keep to
// timing.max_duration are considered, and each one's cost includes its time cost.
//
// A period above 0 cuts the time into periods of that length, from the first item's time on. Each
// then has at most one result. A window belongs to the period of its first item.
pub fn Mix.find_timed(
  self,
  sequence: [T],
  times: [Int],
  timing: Timing,
  shortest: Int = 1,
  longest: Int = Int.max_value(),
  max_cost: Cost = Int.max_value(),
  max_results: Count = Int.max_value(),
  period: Count = 0,
) -> List<TimedStretch<T>>
    fails InvalidLengths | TimeCountMismatch | FallingTime | DurationOverflow | CostOverflow {
  claim never panics
  claim terminates
  claim succeeds
    == (1 <= shortest <= longest
      and are_valid_times(times, sequence.size)
      and @cost_ceiling(min(longest, sequence.size)) + timing.cost_ceiling(times)
        <= Int.max_value())

  // The error is the first that applies, and has the numbers that caused it.
  claim if fails {
    if not 1 <= shortest <= longest {
      fails InvalidLengths { shortest: low, longest: high } and low == shortest and high == longest
    } else if times.size != sequence.size {
      fails TimeCountMismatch { items: item_count, times: time_count }
        and item_count == sequence.size
        and time_count == times.size
    } else if not never_falls(times) {
      fails FallingTime { position } and first_falls_at(times, position)
    } else if duration_of(times) > Int.max_value() {
      fails DurationOverflow
    } else {
      fails CostOverflow { length } and length == min(longest, sequence.size)
    }
  }

  // Each result has the required items, agrees with a direct count, and keeps to the limits.
  claim if succeeds {
    result.size <= max_results and every stretch in result {
      @is_timed_stretch_of(sequence, times, timing, stretch)
        and shortest <= stretch.end - stretch.start <= longest
        and stretch.duration <= timing.max_duration
        and stretch.cost <= max_cost
    }
  }

  // No two items of a result are further apart in time than the caller allowed.
  claim if succeeds {
    every stretch in result {
      every one in stretch.start..stretch.end {
        every other in stretch.start..stretch.end {
          times[one] - times[other] <= timing.max_duration
        }
      }
    }
  }

  // Results never overlap, and the best come first.
  claim if succeeds {
    every at, later in result {
      every earlier in result[..at] {
        (earlier.end <= later.start or later.end <= earlier.start)
          and earlier.is_as_good_as(later.start, later.end, later.cost)
      }
    }
  }

  // No two results belong to the same period.
  claim if succeeds {
    every at, later in result {
      every earlier in result[..at] {
        not are_in_same_period(times, earlier.start, later.start, period)
      }
    }
  }

  // A window that qualifies only gives way to better results, so never to one that lasts too long
  // or was skipped. A period only rules it out in favor of that period's own result.
  claim if succeeds {
    every start in 0..sequence.size {
      every end in start + shortest..=min(start + longest, sequence.size) {
        duration = duration_of(times[start..end])
        cost = @cost_of(sequence[start..end]) + timing.cost_of(duration)
        if @has_required_in(sequence[start..end])
            and duration <= timing.max_duration
            and cost <= max_cost {
          (any stretch in result {
            ((stretch.start < end and start < stretch.end)
                or are_in_same_period(times, stretch.start, start, period))
              and stretch.is_as_good_as(start, end, cost)
          })
            or (result.size == max_results
              and every stretch in result { stretch.is_as_good_as(start, end, cost) })
        }
      }
    }
  }

  var limits = checked_limits(shortest, longest, max_cost, max_results)
  timeline = Timeline.new(times, sequence.size, timing, period_length: period)
  limits.timeline = timeline
  spans = @best_spans(sequence, limits)

  // The search's time costs are the ones that the claims above describe.
  prove every start in 0..sequence.size {
    every end in start..=sequence.size {
      if duration_of(times[start..end]) <= timing.max_duration {
        limits.is_in_time(start, end)
          and limits.time_cost_of(start, end) == timing.cost_of(duration_of(times[start..end]))
      }
    }
  }

  // So are its periods.
  prove every one: Int, other: Int {
    limits.share_period(one, other) == are_in_same_period(times, one, other, period)
  }

  spans.map(span => @timed_stretch(sequence, timeline, span))
}

fn Mix.timed_stretch(
  self,
  sequence: [T],
  timeline: Timeline,
  span: search.Span,
) -> TimedStretch<T> {
  from self, sequence

  proved require timeline.times.size == sequence.size and timeline.allows(span.start, span.end)
  proved require @cost_ceiling(span.end - span.start) <= Int.max_value()
  proved require timeline.timing.cost_ceiling(timeline.times) <= Int.max_value()

  claim result.start == span.start and result.end == span.end and result.cost == span.cost

  Stretch { start, end, cost, shortages, surpluses, others, others_cost } = @stretch(sequence, span)
  TimedStretch {
    start,
    end,
    cost,
    shortages,
    surpluses,
    others,
    others_cost,
    duration: timeline.duration(start, end),
    time_cost: timeline.cost(start, end),
  }
}
