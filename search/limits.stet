// The lengths, costs and times that a search has to keep to.

part of search

pub data Limits {
  shortest: Int,
  longest: Int,
  max_cost: Cost,
  max_results: Count,
  // Without one, a span can last any time at no cost, and there are no periods.
  timeline: Timeline? = none,
} where 1 <= shortest <= longest

// The furthest end that the length, the duration and its cost allow, in a sequence of this size.
fn Limits.last_allowed_end(self, start: Int, size: Size) -> Size {
  proved require 0 <= start < size
  proved require @times_match(size)

  claim result <= size and result - start <= @longest
  claim every end in start + 1..=min(start + @longest, size) {
    (end <= result) == @can_afford_time(start, end)
  }

  in_time = if @timeline is some(timeline) {
    timeline.last_affordable_end(start, @max_cost)
  } else {
    size
  }

  start + min(@longest, in_time - start)
}

fn Limits.time_cost(self, start: Int, end: Int) -> Int {
  proved require @is_in_time(start, end) and @time_cost_ceiling() <= Int.max_value()

  claim result == @time_cost_of(start, end) and result <= @time_cost_ceiling()

  if @timeline is some(timeline) { timeline.cost(start, end) } else { 0 }
}

// The most that any span can be charged for its time, or none if that doesn't fit an Int.
pub fn Limits.worst_time_cost(self) -> Cost? {
  claim if result is some(cost) {
    cost == @time_cost_ceiling()
  } else {
    @time_cost_ceiling() > Int.max_value()
  }

  timeline = @timeline else return 0
  duration = min(timeline.timing.max_duration, timeline.duration(0, timeline.times.size))
  timeline.timing.checked_cost(duration)
}

fn Limits.has_periods(self) -> Bool { @timeline is some(timeline) and timeline.period_length > 0 }

// Returns the number of this item's period, or none if there are no periods.
fn Limits.period_number(self, at: Int) -> Int? {
  proved require if @timeline is some(timeline) { 0 <= at < timeline.times.size }

  claim result == @period_number_of(at)

  if @timeline is some(timeline) { timeline.period_number(at) } else { none }
}

// The claims describe the limits by these, which use none of the code above.

pub spec fn Limits.is_in_time(self, start: Int, end: Int) -> Bool {
  opaque
  timeline = @timeline else return true
  timeline.allows(start, end)
}

pub spec fn Limits.time_cost_of(self, start: Int, end: Int) -> Int {
  opaque

  require @is_in_time(start, end)

  claim result >= 0

  timeline = @timeline else return 0
  timeline.timing.cost_of(duration_of(timeline.times[start..end]))
}

// Whether a span that lasts this long could be a result, if its items cost nothing.
spec fn Limits.can_afford_time(self, start: Int, end: Int) -> Bool {
  @is_in_time(start, end) and @time_cost_of(start, end) <= @max_cost
}

pub spec fn Limits.time_cost_ceiling(self) -> Int {
  opaque

  claim result >= 0

  timeline = @timeline else return 0
  timeline.timing.cost_ceiling(timeline.times)
}

// No span's whole cost can overflow, in a sequence of this size.
pub spec fn Limits.costs_fit(self, targets: [Target], size: Int) -> Bool {
  total_ceiling(targets, min(@longest, size)) + @time_cost_ceiling() <= Int.max_value()
}

// If there are times, there's one for each item of a sequence of this size.
pub spec fn Limits.times_match(self, size: Int) -> Bool {
  if @timeline is some(timeline) { timeline.times.size == size } else { true }
}

pub spec fn Limits.period_number_of(self, at: Int) -> Int? {
  opaque
  timeline = try @timeline
  timeline.period_number_of(at)
}

pub spec fn Limits.share_period(self, one: Int, other: Int) -> Bool {
  @period_number_of(one) is not none and @period_number_of(one) == @period_number_of(other)
}
