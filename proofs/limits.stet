// Lemmas about a search's times and periods.

part of search

proof fn Limits.less_time_costs_no_more(self, start: Int, from: Int, to: Int, end: Int) {
  require start <= from <= to <= end, @is_in_time(start, end)

  claim @is_in_time(from, to) and @time_cost_of(from, to) <= @time_cost_of(start, end)
}

// An item that's between two of one period is in that period too.
proof fn Limits.periods_are_unbroken(self) {
  claim every first: Int, middle: Int, last: Int {
    if first <= middle <= last
        and @period_number_of(first) is not none
        and @period_number_of(first) == @period_number_of(last) {
      @period_number_of(middle) == @period_number_of(first)
    }
  }
}
