// Laws about more than one call. The package's users can't import this file.

import ./ingredients { Mix }

// Every result of a search is claimed to cost `cost_of` its items, so this covers searches too.
pub proof fn shuffling_never_changes_a_cost(mix: Mix<Int>, items: [Int], shuffled: [Int]) {
  require is_permutation(items, shuffled)

  claim mix.cost_of(items) == mix.cost_of(shuffled)
  claim mix.has_required_in(items) == mix.has_required_in(shuffled)

  prove every ingredient in mix.ingredients {
    ingredient.count_in(items) == ingredient.count_in(shuffled)
  }
}
