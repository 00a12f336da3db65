// A window that slides over a sequence, and updates its cost as each item enters or leaves.

import ./milestones { Milestones }
import ./target {
  Target, are_free, are_kinds, ceiling_fits, counted_cost, counted_surplus_cost, includes_required,
  total_ceiling,
}

// What a window's items add up to.
data Totals {
  shortage_cost: Int,
  surplus_cost: Int,
  // How many targets have fewer items than they require.
  unmet: Int,
}

// The window holds kinds[start..end]. A kind is a position in targets and in counts.
pub type Window {
  pub readonly targets: [Target],
  pub readonly kinds: [Int],
  // The window never holds more items than this, so that its cost always fits an Int.
  pub readonly longest: Size,
  pub readonly start: Int,
  pub readonly end: Int,
  totals: Totals,
  // A free kind's count isn't kept up to date, so that a run of them can be crossed in one step.
  counts: List<Int>,
  // For each position, the first from there on that doesn't hold a free item.
  stops: List<Size>,
  milestones: Milestones,
}
  claim are_kinds(@targets, @kinds) and ceiling_fits(@targets, @longest)
  claim 0 <= @start <= @end <= @kinds.size and @end - @start <= @longest
  claim adds_up(@totals, @counts, @targets)
  claim every kind, count in @counts {
    0 <= count <= @longest
      and (@targets[kind].is_free() or count == @kinds[@start..@end].count_of(kind))
  }
  claim @stops.size == @kinds.size + 1
  claim every at, stop in @stops { is_stop_after(@targets, @kinds, at, stop) }
  claim @milestones.kinds == @kinds and @milestones.kind_count == @targets.size

spec fn is_stop_after(targets: [Target], kinds: [Int], at: Int, stop: Int) -> Bool {
  are_free(targets, kinds, at, stop) and not are_free(targets, kinds, stop, stop + 1)
}

spec fn adds_up(totals: Totals, counts: [Int], targets: [Target]) -> Bool {
  all = range_list(0, targets.size)
  counts.size == targets.size
    and totals.shortage_cost == all.sum(kind => targets[kind].exact_shortage_cost(counts[kind]))
    and totals.surplus_cost == all.sum(kind => targets[kind].exact_surplus_cost(counts[kind]))
    and totals.unmet == all.count(kind => counts[kind] < targets[kind].required)
}

// Returns an empty window at the start of the sequence.
internal fn Window.new(targets: [Target], kinds: [Int], longest: Size) -> Window {
  proved require are_kinds(targets, kinds) and ceiling_fits(targets, longest)

  claim result.targets == targets and result.kinds == kinds and result.longest == longest

  prove every at in 0..=targets.size {
    0 <= targets[..at].sum(target => target.exact_shortage_cost(0)) <= Int.max_value()
  } by {
    sum_le(targets, target => target.exact_shortage_cost(0), target => target.cost_ceiling(longest))
  }

  totals = Totals {
    shortage_cost: targets.sum(target => target.cost_of_shortage(0)),
    surplus_cost: 0,
    unmet: targets.count(target => target.required > 0),
  }

  counts = List.filled(targets.size, 0)
  Window {
    targets,
    kinds,
    longest,
    start: 0,
    end: 0,
    totals,
    counts,
    stops: stops_in(targets, kinds),
    milestones: Milestones.new(kinds, targets.size),
  }
}

fn stops_in(targets: [Target], kinds: [Int]) -> List<Size> {
  proved require are_kinds(targets, kinds)

  claim result.size == kinds.size + 1
  claim every at, stop in result { is_stop_after(targets, kinds, at, stop) }

  var stops: List<Size> = List.filled(kinds.size + 1, kinds.size)
  for at in reverse 0..kinds.size {
    stops[at] = if targets[kinds[at]].is_free() { stops[at + 1] } else { at }
  }

  stops
}

pub fn Window.cost(self) -> Int {
  claim result == counted_cost(@targets, @kinds[@start..@end])
  claim 0 <= result <= total_ceiling(@targets, @longest)

  proof totals_fit(@targets, @counts, @longest)
  @totals.shortage_cost + @totals.surplus_cost
}

pub fn Window.surplus_cost(self) -> Int {
  claim result == counted_surplus_cost(@targets, @kinds[@start..@end])

  @totals.surplus_cost
}

pub fn Window.has_required(self) -> Bool {
  claim result == includes_required(@targets, @kinds[@start..@end])

  @totals.unmet == 0
}

// A long window that has far to go first jumps to the milestones just inside its new edges. Each
// edge then moves the rest of the way, in one step for each item that isn't free.
pub fn Window.move_to(edit self, start: Int, end: Int) {
  require 0 <= start <= end <= @kinds.size and end - start <= @longest

  claim @start == start and @end == end
  claim @targets == old @targets and @kinds == old @kinds and @longest == old @longest

  far = 2 * @milestones.spacing
  if end - start >= far and (start - @start).abs() + (end - @end).abs() >= far {
    @jump_between(start.ceil_div(@milestones.spacing), end / @milestones.spacing)
  }

  // Items leave first, so that on the way the window is never longer than it was or will be. A
  // longer one's cost might not fit an Int.
  if @start < start { @move_edge(min(start, @end), @end) }
  if end < @end { @move_edge(@start, max(end, @start)) }

  // An empty window can jump, however far.
  if @start == @end { (@start, @end) = (start, start) }

  if start < @start { @move_edge(start, @end) }
  if @end < end { @move_edge(@start, end) }
}

// Takes in the next item that isn't free, along with any free ones before it. If that would take it
// past last_end, it stays as it is and returns false.
internal fn Window.grow(edit self, last_end: Int) -> Bool {
  proved require @end <= last_end <= @kinds.size and last_end - @start <= @longest

  claim @start == old @start
  claim @targets == old @targets and @kinds == old @kinds and @longest == old @longest
  claim if result {
    old @end < @end <= last_end and are_free(@targets, @kinds, old @end, @end - 1)
  } else {
    @end == old @end and are_free(@targets, @kinds, @end, last_end)
  }

  next = @stops[@end]
  proof target.free_ends_change_nothing(@targets, @kinds, @start, @start, @end, next)
  if next >= last_end { return false }
  recount(edit @totals, edit @counts, @targets, @kinds[next], 1, @longest)
  @end = next + 1
  true
}

// Moves to the items between two milestones, in one step for each kind.
fn Window.jump_between(edit self, first: Int, last: Int) {
  proved require 0 <= first <= last <= @kinds.size / @milestones.spacing
  proved require (last - first) * @milestones.spacing <= @longest

  for kind in 0..@targets.size {
    invariant adds_up(@totals, @counts, @targets)
    invariant every count in @counts { 0 <= count <= @longest }
    invariant every done in 0..kind {
      @counts[done]
        == @kinds[first * @milestones.spacing..last * @milestones.spacing].count_of(done)
    }

    change = @milestones.count_between(first, last, kind) - @counts[kind]
    recount(edit @totals, edit @counts, @targets, kind, change, @longest)
  }

  (@start, @end) = (first * @milestones.spacing, last * @milestones.spacing)
}

// Moves either the start or the end.
fn Window.move_edge(edit self, start: Int, end: Int) {
  proved require 0 <= start <= end <= @kinds.size and end - start <= @longest
  proved require start == @start or end == @end

  claim @start == start and @end == end

  // The items in from..to enter or leave.
  (from, to) = if start == @start {
    (min(end, @end), max(end, @end))
  } else {
    (min(start, @start), max(start, @start))
  }

  change = if end - start > @end - @start { 1 } else { -1 }
  spec before = @kinds[@start..@end]
  prove every kind in 0..@targets.size {
    moved = @kinds[from..to].count_of(kind)
    @kinds[start..end].count_of(kind)
      == before.count_of(kind) + if change > 0 { moved } else { -moved }
  }

  var at = @stops[from]
  proof target.free_ends_change_nothing(@targets, @kinds, from, from, from, min(at, to))
  while at < to {
    decreases @kinds.size - at

    invariant from <= at <= @kinds.size and not are_free(@targets, @kinds, at, at + 1)
    invariant adds_up(@totals, @counts, @targets)
    invariant every count in @counts { 0 <= count <= @longest }
    invariant every kind, count in @counts {
      moved = @kinds[from..min(at, to)].count_of(kind)
      @targets[kind].is_free()
        or count == before.count_of(kind) + if change > 0 { moved } else { -moved }
    }

    prove @kinds[from..at].count_of(@kinds[at]) < @kinds[from..to].count_of(@kinds[at])
    recount(edit @totals, edit @counts, @targets, @kinds[at], change, @longest)
    proof target.free_ends_change_nothing(
      @targets,
      @kinds,
      from,
      from,
      at + 1,
      min(@stops[at + 1], to),
    )
    at = @stops[at + 1]
  }

  (@start, @end) = (start, end)
}

// Changes one kind's count, and that kind's share of the totals.
fn recount(
  edit totals: Totals,
  edit counts: [Int],
  targets: [Target],
  kind: Int,
  change: Int,
  longest: Size,
) {
  proved require adds_up(totals, counts, targets) and ceiling_fits(targets, longest)
  proved require every count in counts { 0 <= count <= longest }
  proved require 0 <= kind < counts.size and 0 <= counts[kind] + change <= longest

  claim adds_up(totals, counts, targets)
  claim counts == (old counts).with_item_at(kind, (old counts)[kind] + change)

  target = targets[kind]
  before = counts[kind]
  after = before + change
  counts[kind] = after

  spec all = range_list(0, targets.size)
  spec previous = old counts
  proof sum_differs_at(
    all,
    kind,
    at => targets[at].exact_shortage_cost(previous[at]),
    at => targets[at].exact_shortage_cost(counts[at]),
  )
  proof sum_differs_at(
    all,
    kind,
    at => targets[at].exact_surplus_cost(previous[at]),
    at => targets[at].exact_surplus_cost(counts[at]),
  )
  proof count_differs_at(
    all,
    kind,
    at => previous[at] < targets[at].required,
    at => counts[at] < targets[at].required,
  )
  proof totals_fit(targets, counts, longest)

  totals.shortage_cost += target.cost_of_shortage(after) - target.cost_of_shortage(before)
  totals.surplus_cost += target.cost_of_surplus(after) - target.cost_of_surplus(before)
  totals.unmet += Int(after < target.required) - Int(before < target.required)
}

// No cost of a window is more than the ceiling for its length.
proof fn totals_fit(targets: [Target], counts: [Int], longest: Int) {
  require counts.size == targets.size, ceiling_fits(targets, longest)
  require every count in counts { 0 <= count <= longest }

  all = range_list(0, targets.size)
  shortage_cost = all.sum(kind => targets[kind].exact_shortage_cost(counts[kind]))
  surplus_cost = all.sum(kind => targets[kind].exact_surplus_cost(counts[kind]))

  claim shortage_cost >= 0
    and surplus_cost >= 0
    and shortage_cost + surplus_cost <= total_ceiling(targets, longest)
  claim every kind, target in targets {
    0 <= target.exact_shortage_cost(counts[kind]) <= shortage_cost
      and 0 <= target.exact_surplus_cost(counts[kind]) <= surplus_cost
  }

  prove every kind, target in targets {
    target.exact_shortage_cost(counts[kind]) + target.exact_surplus_cost(counts[kind])
      <= target.cost_ceiling(longest)
  }

  sum_le(
    all,
    kind => targets[kind].exact_shortage_cost(counts[kind])
      + targets[kind].exact_surplus_cost(counts[kind]),
    kind => targets[kind].cost_ceiling(longest),
  )
  prove all.sum(kind => targets[kind].cost_ceiling(longest))
    == targets.sum(each => each.cost_ceiling(longest))
}
