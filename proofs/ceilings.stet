// A lemma that shows that a window's costs fit an Int, if its mix's ceiling does.

part of ingredients

proof fn Mix.cost_is_within_ceiling(self, items: [T]) {
  claim @cost_of(items) <= @cost_ceiling(items.size)
  claim @ingredients.sum(each => each.shortage_cost_in(items)) >= 0
  claim @ingredients.sum(each => each.surplus_cost_in(items)) >= 0
  claim every each in @ingredients {
    each.shortage_cost_in(items) + each.surplus_cost_in(items) <= @cost_of(items)
  }
}
