// When each item happened, and what a window is charged for the time that it lasts.

import ./target { Cost, Count }

// How long a window may last, and what that costs. Durations are in the unit of the items' times.
pub data Timing {
  // A window that lasts longer than this is never a result, however little it costs.
  max_duration: Count,
  // A window can last this long at no cost.
  tolerated: Count = 0,
  // The cost of each unit of time beyond the tolerated ones.
  rate: Cost = 0,
}

// There has to be one time for each item. These are how many there were.
pub data TimeCountMismatch { items: Int, times: Int }

TimeCountMismatch is Shown {
  fn text(self) -> Text {
    "each item needs one time, but there are {@items} items and {@times} times"
  }
}

// The first position, from 0, whose time is less than the one before it.
pub data FallingTime { position: Int }

FallingTime is Shown {
  fn text(self) -> Text {
    "the time at position {@position} is less than the one before it"
  }
}

// The last time minus the first is more than an Int holds.
pub data DurationOverflow {}

DurationOverflow is Shown {
  fn text(self) -> Text { "the first and last times are too far apart to subtract" }
}

// Times that have been checked, so that every window's duration is an Int from 0 up.
pub type Timeline {
  pub readonly times: [Int],
  pub readonly timing: Timing,
  // This is 0 if the time isn't cut into periods.
  pub readonly period_length: Count,
}
  claim never_falls(@times) and duration_of(@times) <= Int.max_value()

pub fn Timeline.new(
  times: [Int],
  item_count: Size,
  timing: Timing,
  period_length: Count = 0,
) -> Timeline fails TimeCountMismatch | FallingTime | DurationOverflow {
  claim succeeds == are_valid_times(times, item_count)
  claim if succeeds {
    result.times == times and result.timing == timing and result.period_length == period_length
  }

  claim if fails {
    if times.size != item_count {
      fails TimeCountMismatch { items, times: time_count }
        and items == item_count
        and time_count == times.size
    } else if not never_falls(times) {
      fails FallingTime { position } and first_falls_at(times, position)
    } else {
      fails DurationOverflow
    }
  }

  if times.size != item_count {
    fail TimeCountMismatch { items: item_count, times: times.size }
  }

  for position in 1..times.size {
    if times[position] < times[position - 1] { fail FallingTime { position } }
  }

  if times is [first, .., last] and last.checked_sub(first) is none { fail DurationOverflow {} }
  Timeline { times, timing, period_length }
}

// How long the items in start..end last.
internal fn Timeline.duration(self, start: Int, end: Int) -> Count {
  proved require 0 <= start <= end <= @times.size

  claim result == duration_of(@times[start..end])

  if start == end { 0 } else { @times[end - 1] - @times[start] }
}

// The time cost of the items in start..end.
internal fn Timeline.cost(self, start: Int, end: Int) -> Int {
  proved require @allows(start, end) and @timing.cost_ceiling(@times) <= Int.max_value()

  claim result == @timing.cost_of(duration_of(@times[start..end]))
  claim result <= @timing.cost_ceiling(@times)

  max(@duration(start, end) - @timing.tolerated, 0) * @timing.rate
}

// The furthest that a window from this start may end without lasting too long, or being charged
// more than max_cost for its time.
internal fn Timeline.last_affordable_end(self, start: Int, max_cost: Cost) -> Size {
  proved require 0 <= start < @times.size

  claim start < result <= @times.size
  claim every end in start..=@times.size {
    (end <= result)
      == (@allows(start, end) and @timing.cost_of(duration_of(@times[start..end])) <= max_cost)
  }

  affordable_duration = @timing.max_affordable_duration(max_cost)
  start + @times[start..].partition_point(time => time - @times[start] <= affordable_duration)
}

// The greatest duration that's allowed, and that max_cost can pay for.
fn Timing.max_affordable_duration(self, max_cost: Cost) -> Count {
  claim every duration in 0..=Int.max_value() {
    (duration <= result) == (duration <= @max_duration and @cost_of(duration) <= max_cost)
  }

  if @rate == 0 or max_cost / @rate >= @max_duration - @tolerated { return @max_duration }
  @tolerated + max_cost / @rate
}

// How many whole periods lie between the first item and this one, or none if there are no periods.
// Counting from time 0 instead would let a shift of all the times change a search's results.
internal fn Timeline.period_number(self, at: Int) -> Int? {
  proved require 0 <= at < @times.size

  claim result == @period_number_of(at)

  if @period_length == 0 { return none }
  @duration(0, at + 1) / @period_length
}

// Returns none if the cost doesn't fit an Int.
internal fn Timing.checked_cost(self, duration: Count) -> Cost? {
  claim if result is some(cost) {
    cost == @cost_of(duration)
  } else {
    @cost_of(duration) > Int.max_value()
  }

  if duration <= @tolerated { return 0 }
  try (duration - @tolerated).checked_mul(@rate)
}

// The claims define durations, time costs and periods by these, which use none of the code above.

pub spec fn duration_of(times: [Int]) -> Int {
  if times.is_empty() { 0 } else { times[times.size - 1] - times[0] }
}

pub spec fn Timing.cost_of(self, duration: Int) -> Int { max(duration - @tolerated, 0) * @rate }

// The worst time cost that a search of these times has to allow for.
pub spec fn Timing.cost_ceiling(self, times: [Int]) -> Int {
  @cost_of(min(@max_duration, duration_of(times)))
}

pub spec fn Timeline.allows(self, start: Int, end: Int) -> Bool {
  0 <= start <= end <= @times.size and duration_of(@times[start..end]) <= @timing.max_duration
}

// This numbers the periods. The first is number 0, and begins at the first item's time.
pub spec fn whole_periods_before(times: [Int], at: Int, period_length: Int) -> Int {
  require 0 <= at < times.size and period_length > 0

  // A time that's exactly on a boundary is in the later period.
  claim times[0] + result * period_length <= times[at] < times[0] + (result + 1) * period_length

  (times[at] - times[0]).floor_div(period_length)
}

pub spec fn Timeline.period_number_of(self, at: Int) -> Int? {
  if @period_length == 0 or not 0 <= at < @times.size { return none }
  whole_periods_before(@times, at, @period_length)
}

// Whether the items at these two positions share a period. A length of 0 means that there are none.
pub spec fn are_in_same_period(times: [Int], one: Int, other: Int, period_length: Int) -> Bool {
  // So a period never rules out a window for a result that starts a whole period away.
  claim if result {
    times[one] - times[other] < period_length and times[other] - times[one] < period_length
  }

  period_length > 0
    and 0 <= one < times.size
    and 0 <= other < times.size
    and whole_periods_before(times, one, period_length)
      == whole_periods_before(times, other, period_length)
}

pub spec fn never_falls(numbers: [Int]) -> Bool {
  every later in 0..numbers.size {
    every earlier in 0..later { numbers[earlier] <= numbers[later] }
  }
}

pub spec fn first_falls_at(times: [Int], position: Int) -> Bool {
  0 < position < times.size
    and times[position] < times[position - 1]
    and never_falls(times[..position])
}

pub spec fn are_valid_times(times: [Int], item_count: Int) -> Bool {
  times.size == item_count and never_falls(times) and duration_of(times) <= Int.max_value()
}
