// A lemma that shows that two searches agree, if neither passes over any of the other's results.

part of proved

// The stretches are separate, no two share a period, and the best come first.
spec fn is_ranking<T: Key + Copy>(found: [TimedStretch<T>], times: [Int], period: Int) -> Bool {
  every at, later in found {
    every earlier in found[..at] {
      (earlier.end <= later.start or later.end <= earlier.start)
        and not are_in_same_period(times, earlier.start, later.start, period)
        and earlier.is_as_good_as(later.start, later.end, later.cost)
    }
  }
}

spec fn accounts_for<T: Key + Copy>(
  found: [TimedStretch<T>],
  other: TimedStretch<T>,
  times: [Int],
  period: Int,
  max_results: Int,
) -> Bool {
  (any stretch in found {
    ((stretch.start < other.end and other.start < stretch.end)
        or are_in_same_period(times, stretch.start, other.start, period))
      and stretch.is_as_good_as(other.start, other.end, other.cost)
  })
    or (found.size == max_results
      and every stretch in found { stretch.is_as_good_as(other.start, other.end, other.cost) })
}

// The two have the same first `count` stretches.
proof fn rankings_agree<T: Key + Copy>(
  a: [TimedStretch<T>],
  b: [TimedStretch<T>],
  times: [Int],
  period: Int,
  max_results: Int,
  count: Int,
) {
  require is_ranking(a, times, period), is_ranking(b, times, period)
  require 0 <= count <= max(a.size, b.size) <= max_results
  require every other in b { accounts_for(a, other, times, period, max_results) }
  require every other in a { accounts_for(b, other, times, period, max_results) }

  claim count <= a.size
    and count <= b.size
    and every at in 0..count { has_same_place_and_cost(a[at], b[at]) }

  if count > 0 {
    last = count - 1
    rankings_agree(a, b, times, period, max_results, last)

    // None of the earlier stretches overlaps b's next one, so a's next is at least as good.
    prove if last < b.size {
      last < a.size and a[last].is_as_good_as(b[last].start, b[last].end, b[last].cost)
    }

    // The same holds the other way around, so the two are the same.
    prove if last < a.size {
      last < b.size and b[last].is_as_good_as(a[last].start, a[last].end, a[last].cost)
    }
  }
}
