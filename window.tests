type Kind = Int where 0 <= it < 4

const four_targets: List<Target> = [
  Target { wanted: 3, required: 2, tolerated: 1, shortage_cost: 2, surplus_cost: 7 },
  Target { wanted: 1, required: 1, tolerated: 0, shortage_cost: 5, surplus_cost: 1 },
  Target { wanted: 0, required: 0, tolerated: 2, shortage_cost: 0, surplus_cost: 3 },
  Target { wanted: 0, required: 0, tolerated: 1, shortage_cost: 4, surplus_cost: 0 },
]

test "wherever a window has been, it agrees with a direct count" (
  items: List<Kind>,
  moves: List<(u16, u16)>,
) {
  // Repeating the items gives windows that are long enough to jump between milestones.
  repeats = each(1, 40)
  kinds: List<Int> = List.filled_by(items.size * repeats, at => Int(items[at / repeats]))
  var window = Window.new(four_targets, kinds, kinds.size)
  for (from, length) in moves {
    start = Int(from) % (kinds.size + 1)
    end = start + Int(length) % (kinds.size - start + 1)
    window.move_to(start, end)

    counts = List.filled_by(3, kind => kinds[start..end].count(each => each == kind))
    shortages = 2 * max(3 - counts[0], 0) + 5 * max(1 - counts[1], 0)
    surpluses = 7 * max(counts[0] - 4, 0) + max(counts[1] - 1, 0) + 3 * max(counts[2] - 2, 0)
    expect window.cost() == shortages + surpluses
    expect window.has_required() == (counts[0] >= 2 and counts[1] >= 1)
  }
}

test "a window doesn't grow on its way, where that would overflow its cost" {
  most = Int.max_value()
  targets = [Target { wanted: 0, required: 0, tolerated: 1, shortage_cost: 0, surplus_cost: most }]
  kinds = List.filled(9, 0)
  var window = Window.new(targets, kinds, 2)
  for start in [0, 1, 7, 6, 0] {
    window.move_to(start, start + 2)
    expect window.cost() == most
  }
}

test "a window grows over a run of free items, and the item after it, in one step" {
  kinds: List<Int> = [1, 3, 3, 3, 0, 0, 3]
  var window = Window.new(four_targets, kinds, kinds.size)
  window.move_to(0, 1)
  expect not window.grow(4) and window.end == 1
  expect window.grow(7) and window.end == 5 and window.cost() == 4
  expect window.grow(7) and window.end == 6 and window.cost() == 2
  expect not window.grow(7) and window.end == 6
}

test "a long window jumps to the same cost as a new one reaches item by item" {
  kinds: List<Int> = List.filled_by(1000, at => at * at / 7 % 4)
  var window = Window.new(four_targets, kinds, 400)
  for (start, end) in [(600, 1000), (0, 400), (481, 641), (79, 241), (560, 721), (161, 559)] {
    window.move_to(start, end)

    var stepped = Window.new(four_targets, kinds, 400)
    for at in start..=end { stepped.move_to(start, at) }
    expect window.cost() == stepped.cost() and window.has_required()
  }
}
