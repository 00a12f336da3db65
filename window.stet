// A window that slides over a sequence, and updates its cost as each item enters or leaves.

import ./target { Target, counted_cost, counted_surplus_cost, includes_required }

// What a window's items add up to.
data Totals {
  shortage_cost: Int,
  surplus_cost: Int,
  // How many targets have fewer items than they require.
  unmet: Int,
}

// The window holds kinds[start..end]. A kind is a position in targets and in counts.
pub type Window {
  pub readonly targets: [Target],
  pub readonly kinds: [Int],
  pub readonly start: Int,
  pub readonly end: Int,
  totals: Totals,
  counts: List<Int>,
}
  claim 0 <= @start <= @end <= @kinds.size
  claim every kind, count in @counts { count == @kinds[@start..@end].count_of(kind) }
  claim adds_up(@totals, @counts, @targets)

spec fn adds_up(totals: Totals, counts: [Int], targets: [Target]) -> Bool {
  all = range_list(0, targets.size)
  counts.size == targets.size
    and totals.shortage_cost == all.sum(kind => targets[kind].exact_shortage_cost(counts[kind]))
    and totals.surplus_cost == all.sum(kind => targets[kind].exact_surplus_cost(counts[kind]))
    and totals.unmet == all.count(kind => counts[kind] < targets[kind].required)
}

// Returns an empty window at the start of the sequence.
pub fn Window.new(targets: [Target], kinds: [Int]) -> Window {
  claim result.targets == targets and result.kinds == kinds

  totals = Totals {
    shortage_cost: targets.sum(target => target.cost_of_shortage(0)),
    surplus_cost: 0,
    unmet: targets.count(target => target.required > 0),
  }

  Window { targets, kinds, start: 0, end: 0, totals, counts: List.filled(targets.size, 0) }
}

pub fn Window.cost(self) -> Int {
  claim result == counted_cost(@targets, @kinds[@start..@end])

  @totals.shortage_cost + @totals.surplus_cost
}

pub fn Window.surplus_cost(self) -> Int {
  claim result == counted_surplus_cost(@targets, @kinds[@start..@end])

  @totals.surplus_cost
}

pub fn Window.has_required(self) -> Bool {
  claim result == includes_required(@targets, @kinds[@start..@end])

  @totals.unmet == 0
}

// Takes one step for each item that enters or leaves. Items leave first, so that on the way the
// window is never longer than it was or will be. A longer one's cost might not fit an Int.
pub fn Window.move_to(edit self, start: Int, end: Int) {
  require 0 <= start <= end <= @kinds.size

  claim @start == start and @end == end
  claim @targets == old @targets and @kinds == old @kinds

  while @start < min(start, @end) {
    decreases @end - @start

    @drop_first()
  }

  while @end > max(end, @start) {
    decreases @end - @start

    @drop_last()
  }

  // An empty window can jump, however far.
  if @start == @end { (@start, @end) = (start, start) }

  while @start > start {
    decreases @start - start

    @add_previous()
  }

  while @end < end {
    decreases end - @end

    @add_next()
  }
}

fn Window.drop_first(edit self) {
  require @start < @end

  recount(edit @totals, edit @counts, @targets, @kinds[@start], -1)
  @start += 1
}

fn Window.drop_last(edit self) {
  require @start < @end

  recount(edit @totals, edit @counts, @targets, @kinds[@end - 1], -1)
  @end -= 1
}

fn Window.add_previous(edit self) {
  recount(edit @totals, edit @counts, @targets, @kinds[@start - 1], 1)
  @start -= 1
}

fn Window.add_next(edit self) {
  recount(edit @totals, edit @counts, @targets, @kinds[@end], 1)
  @end += 1
}

// Changes one kind's count, and that kind's share of the totals.
fn recount(edit totals: Totals, edit counts: [Int], targets: [Target], kind: Int, change: Int) {
  proved require adds_up(totals, counts, targets)

  claim adds_up(totals, counts, targets)
  claim counts == (old counts).with_item_at(kind, (old counts)[kind] + change)

  target = targets[kind]
  before = counts[kind]
  after = before + change
  counts[kind] = after
  totals.shortage_cost += target.cost_of_shortage(after) - target.cost_of_shortage(before)
  totals.surplus_cost += target.cost_of_surplus(after) - target.cost_of_surplus(before)
  totals.unmet += Int(after < target.required) - Int(before < target.required)

  spec all = range_list(0, targets.size)
  spec previous = old counts
  proof sum_differs_at(
    all,
    kind,
    at => targets[at].exact_shortage_cost(previous[at]),
    at => targets[at].exact_shortage_cost(counts[at]),
  )
  proof sum_differs_at(
    all,
    kind,
    at => targets[at].exact_surplus_cost(previous[at]),
    at => targets[at].exact_surplus_cost(counts[at]),
  )
  proof count_differs_at(
    all,
    kind,
    at => previous[at] < targets[at].required,
    at => counts[at] < targets[at].required,
  )
}
