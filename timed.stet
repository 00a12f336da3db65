// The calls for items that each have a time.

part of ingredients

pub type Timing = timeline.Timing
pub type TimeCountMismatch = timeline.TimeCountMismatch
pub type FallingTime = timeline.FallingTime
pub type DurationOverflow = timeline.DurationOverflow

// A Comparison of a window that has times.
pub data TimedComparison<T: Key + Copy> {
  // The whole cost, including the time cost.
  cost: Int,
  has_required: Bool,
  shortages: List<Difference>,
  surpluses: List<Difference>,
  others: Map<T, Int>,
  others_cost: Int,
  // The last item's time minus the first's, or 0 if there are no items.
  duration: Int,
  time_cost: Int,
  is_within_max_duration: Bool,
}

// Counts all of the items as one window, where times[i] is the time of items[i]. A window that
// lasts too long is still costed in full.
pub fn Mix.compare_timed(self, items: [T], times: [Int], timing: Timing) -> TimedComparison<T>
    fails TimeCountMismatch | FallingTime | DurationOverflow | CostOverflow {
  claim never panics
  claim terminates
  claim succeeds
    == (are_valid_times(times, items.size)
      and @cost_ceiling(items.size) + timing.cost_of(duration_of(times)) <= Int.max_value())

  // The error is the first that applies, and has the numbers that caused it.
  claim if fails {
    if times.size != items.size {
      fails TimeCountMismatch { items: item_count, times: time_count }
        and item_count == items.size
        and time_count == times.size
    } else if not never_falls(times) {
      fails FallingTime { position } and first_falls_at(times, position)
    } else if duration_of(times) > Int.max_value() {
      fails DurationOverflow
    } else {
      fails CostOverflow { length } and length == items.size
    }
  }

  claim if succeeds { @is_timed_comparison_of(items, times, timing, result) }

  duration = Timeline.new(times, items.size, timing).duration(0, items.size)
  time_cost = timing.checked_cost(duration) else fail CostOverflow { length: items.size }
  @check_costs_fit(items.size, time_cost)

  Comparison { cost, has_required, shortages, surpluses, others, others_cost } = @comparison(items)
  TimedComparison {
    cost: cost + time_cost,
    has_required,
    shortages,
    surpluses,
    others,
    others_cost,
    duration,
    time_cost,
    is_within_max_duration: duration <= timing.max_duration,
  }
}
