// Lemmas that connect counts of kinds, which the code keeps, to counts of symbols.

part of ingredients

spec fn Mix.is_of_kind(self, item: T, kind: Int) -> Bool {
  if kind == @ingredients.size {
    @is_other(item)
  } else {
    0 <= kind < @ingredients.size and @ingredients[kind].symbols.has(item)
  }
}

spec fn Mix.are_counts_of(self, items: [T], counts: [Int]) -> Bool {
  counts.size == @ingredients.size + 1
    and (every kind, ingredient in @ingredients { counts[kind] == ingredient.count_in(items) })
    and counts[@ingredients.size] == items.count(item => @is_other(item))
}
