// Running counts at regular points in a sequence, so that a long window needn't be counted item by
// item.

// Milestone n stands at position n * spacing.
pub type Milestones {
  pub readonly kinds: [Int],
  pub readonly kind_count: Size,
  pub readonly spacing: Int,
  // For each milestone, how many items of each kind come before it.
  counts: List<List<Int>>,
}
  claim 1 <= @spacing <= Int.max_value() / 2 and @counts.size == @kinds.size / @spacing + 1
  claim every number, before in @counts {
    are_counts_before(before, @kinds, number * @spacing, @kind_count)
  }

spec fn are_counts_before(counts: [Int], kinds: [Int], end: Int, kind_count: Int) -> Bool {
  0 <= end <= kinds.size
    and counts.size == kind_count
    and every kind, count in counts { count == kinds[..end].count_of(kind) }
}

internal fn Milestones.new(kinds: [Int], kind_count: Size) -> Milestones {
  proved require every kind in kinds { 0 <= kind < kind_count }

  claim result.kinds == kinds and result.kind_count == kind_count

  // However many kinds there are, the counts then take about two bytes for each item, or less.
  spacing = 64 + 4 * kind_count
  var counts: List<List<Int>> = [List.filled(kind_count, 0)]
  for number in 0..kinds.size / spacing {
    invariant counts.size == number + 1

    var next = copy counts[number]
    for at in number * spacing..(number + 1) * spacing {
      invariant are_counts_before(next, kinds, at, kind_count)

      next[kinds[at]] += 1
    }

    counts.push(next)
  }

  Milestones { kinds, kind_count, spacing, counts }
}

// How many items of this kind lie between two milestones.
internal fn Milestones.count_between(self, first: Int, last: Int, kind: Int) -> Int {
  proved require 0 <= first <= last <= @kinds.size / @spacing and 0 <= kind < @kind_count

  claim result == @kinds[first * @spacing..last * @spacing].count_of(kind)

  @counts[last][kind] - @counts[first][kind]
}
