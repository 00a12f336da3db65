// What one kind of item costs a window, given how many of them the window holds.

pub type Count = Int where it >= 0
pub type Cost = Int where it >= 0

// An ingredient's numbers, without its symbols.
pub data Target {
  wanted: Count,
  required: Count,
  tolerated: Count,
  shortage_cost: Cost,
  surplus_cost: Cost,
}

// Whether a window is the same with any number of these items, apart from its length and duration.
// That's all that "free" means in this package: a tolerated item isn't free, since it has to be
// counted. This is asked of every item, so it makes one test and not three.
pub fn Target.is_free(self) -> Bool { max(max(@wanted, @required), @surplus_cost) == 0 }

internal fn Target.cost_of_shortage(self, count: Count) -> Int {
  proved require @exact_shortage_cost(count) <= Int.max_value()

  claim result == @exact_shortage_cost(count)

  if count < @wanted { (@wanted - count) * @shortage_cost } else { 0 }
}

internal fn Target.cost_of_surplus(self, count: Count) -> Int {
  proved require @exact_surplus_cost(count) <= Int.max_value()

  claim result == @exact_surplus_cost(count)

  surplus = count - @wanted
  if surplus > @tolerated { (surplus - @tolerated) * @surplus_cost } else { 0 }
}

// Whether an Int can hold every target's worst shortage and worst surplus together, in a window of
// up to this length, and this time cost as well.
pub fn costs_fit(targets: [Target], length: Size, time_cost: Cost) -> Bool {
  claim result == (total_ceiling(targets, length) + time_cost <= Int.max_value())

  var room = i128(Int.max_value()) - time_cost
  for at, target in targets {
    invariant room >= 0
      and room == Int.max_value() - time_cost - targets[..at].sum(each => each.cost_ceiling(length))

    room -= i128(target.wanted) * target.shortage_cost
    charged = i128(length) - target.wanted - target.tolerated
    if charged > 0 { room -= charged * target.surplus_cost }
    if room < 0 { return false }
  }

  true
}

// The claims define costs by these direct counts. An item's kind is a position in targets.

pub spec fn Target.exact_shortage_cost(self, count: Int) -> Int {
  max(@wanted - count, 0) * @shortage_cost
}

pub spec fn Target.exact_surplus_cost(self, count: Int) -> Int {
  max(count - @wanted - @tolerated, 0) * @surplus_cost
}

pub spec fn Target.cost_ceiling(self, length: Int) -> Int {
  claim result >= 0

  @exact_shortage_cost(0) + @exact_surplus_cost(length)
}

pub spec fn total_ceiling(targets: [Target], length: Int) -> Int {
  targets.sum(each => each.cost_ceiling(length))
}

pub spec fn ceiling_fits(targets: [Target], length: Int) -> Bool {
  total_ceiling(targets, length) <= Int.max_value()
}

pub spec fn are_kinds(targets: [Target], kinds: [Int]) -> Bool {
  every kind in kinds { 0 <= kind < targets.size }
}

pub spec fn counted_shortage_cost(targets: [Target], kinds: [Int]) -> Int {
  range_list(0, targets.size).sum(kind => targets[kind].exact_shortage_cost(kinds.count_of(kind)))
}

pub spec fn counted_surplus_cost(targets: [Target], kinds: [Int]) -> Int {
  range_list(0, targets.size).sum(kind => targets[kind].exact_surplus_cost(kinds.count_of(kind)))
}

pub spec fn counted_cost(targets: [Target], kinds: [Int]) -> Int {
  counted_shortage_cost(targets, kinds) + counted_surplus_cost(targets, kinds)
}

pub spec fn includes_required(targets: [Target], kinds: [Int]) -> Bool {
  every kind, target in targets { kinds.count_of(kind) >= target.required }
}

// However far a window is extended, it costs at least what its surplus does now.
pub proof fn surplus_only_grows(
  targets: [Target],
  kinds: [Int],
  start: Int,
  end: Int,
  further: Int,
) {
  require 0 <= start <= end <= further <= kinds.size

  claim counted_surplus_cost(targets, kinds[start..end])
    <= counted_cost(targets, kinds[start..further])

  short = kinds[start..end]
  long = kinds[start..further]
  prove every kind, target in targets {
    target.exact_surplus_cost(short.count_of(kind))
      <= target.exact_surplus_cost(long.count_of(kind))
  }

  // The rest of the longer window's cost can only add to that.
  prove counted_shortage_cost(targets, long) >= 0
}

pub spec fn are_free(targets: [Target], kinds: [Int], start: Int, end: Int) -> Bool {
  0 <= start <= end <= kinds.size and every at in start..end {
    0 <= kinds[at] < targets.size and targets[kinds[at]].is_free()
  }
}

// Dropping the free items at either end leaves kinds[from..to], which counts the same.
pub proof fn free_ends_change_nothing(
  targets: [Target],
  kinds: [Int],
  start: Int,
  from: Int,
  to: Int,
  end: Int,
) {
  require from <= to, are_free(targets, kinds, start, from), are_free(targets, kinds, to, end)

  (short, long) = (kinds[from..to], kinds[start..end])

  claim every kind, target in targets {
    target.is_free() or short.count_of(kind) == long.count_of(kind)
  }

  claim counted_cost(targets, short) == counted_cost(targets, long)
  claim includes_required(targets, short) == includes_required(targets, long)

  prove every kind, target in targets {
    target.is_free()
      or (kinds[start..from].count_of(kind) == 0 and kinds[to..end].count_of(kind) == 0)
  }
}
