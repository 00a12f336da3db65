// Laws about more than one call. The package's users can't import this file.

// These cover all that this file imports. In ingredients.stet they'd break an importer's release,
// which checks the guards of generic code again without the claims that prove them.
must not panic
must terminate

part proofs/rankings

import ./ingredients { Cost, Count, Ingredient, Mix, Others, TimedStretch, Timing }
import ./timeline { are_in_same_period, duration_of }

// Generic code is only proved for the types that it's used with. So these use the whole package,
// and the laws below, with each kind of symbol that the README offers.
pub fn with_text(calls: Calls<Text>) { make(calls) }
pub fn with_borrowed_text(calls: Calls<Str>) { make(calls) }
pub fn with_numbers(calls: Calls<Int>) { make(calls) }
pub fn with_bytes(calls: Calls<u8>) { make(calls) }
pub fn with_variants(calls: Calls<Event>) { make(calls) }
pub fn with_records(calls: Calls<Request>) { make(calls) }

pub type Event = retry | timeout | exit(Int) | message(Text)
pub data Request { path: Text, status: u16 }

// The arguments for a mix, a search and a comparison, with and without times.
pub data Calls<T: Key + Copy> {
  ingredients: List<Ingredient<T>>,
  others: Others,
  sequence: List<T>,
  shortest: Int,
  longest: Int,
  max_cost: Cost,
  max_results: Count,
  shuffled: List<T>,
  times: List<Int>,
  timing: Timing,
  period: Count,
}

fn make<T: Key + Copy>(calls: Calls<T>) {
  Calls { ingredients, others, sequence, shortest, longest, max_cost, max_results, shuffled, .. } =
    calls
  mix = Mix<T>.new(ingredients, others)
  _ = mix.find(sequence, shortest, longest, max_cost, max_results)
  _ = mix.compare(shuffled)
  _ = mix.find_timed(
    sequence, calls.times, calls.timing, shortest, longest, max_cost, max_results, calls.period,
  )
  _ = mix.compare_timed(shuffled, calls.times, calls.timing)

  // Nothing here needs this law, but without the call it wouldn't be proved for T.
  proof shuffling_a_window_keeps_its_cost(mix, sequence, shuffled)

  // Nor would this one. `stet prove --prune` removes a step that has no comment.
  proof shuffling_a_result_keeps_its_cost(mix, calls)

  // The same goes for the law about shuffling a timed window.
  proof shuffling_a_timed_window_keeps_its_cost(mix, calls)

  // And for the one about shuffling a timed result.
  proof shuffling_a_timed_result_keeps_its_cost(mix, calls)

  // And for shifting a comparison. A law is proved for all arguments, and not just these.
  proof shifting_the_times_keeps_a_comparison(mix, calls, calls.times, 0)

  // And for shifting a search.
  proof shifting_the_times_keeps_the_results(mix, calls, calls.times, 0)

  // And for the law about periods.
  proof one_short_spell_cant_fill_the_results(mix, calls)
}

pub proof fn shuffling_a_window_keeps_its_cost<T: Key + Copy>(
  mix: Mix<T>,
  items: [T],
  shuffled: [T],
) {
  claim if is_permutation(items, shuffled) and mix.compare(items) returns before {
    mix.compare(shuffled) returns after
      and after.cost == before.cost
      and after.has_required == before.has_required
  }

  if is_permutation(items, shuffled) { order_is_ignored(mix, items, shuffled) }
}

// In any order, a result's items have the required ones, and the cost that the search reported.
pub proof fn shuffling_a_result_keeps_its_cost<T: Key + Copy>(mix: Mix<T>, calls: Calls<T>) {
  (sequence, shuffled) = (calls.sequence, calls.shuffled)

  claim if mix.find(
    sequence, calls.shortest, calls.longest, calls.max_cost, calls.max_results,
  ) returns found {
    every stretch in found {
      if is_permutation(sequence[stretch.start..stretch.end], shuffled) {
        mix.compare(shuffled) returns after and after.cost == stretch.cost and after.has_required
      }
    }
  }

  order_is_ignored_in_each_window(mix, sequence, shuffled)
  longest = min(calls.longest, sequence.size)
  prove if shuffled.size <= longest { mix.cost_ceiling(shuffled.size) <= mix.cost_ceiling(longest) }
}

// The symbols move, while the times stay put.
pub proof fn shuffling_a_timed_window_keeps_its_cost<T: Key + Copy>(mix: Mix<T>, calls: Calls<T>) {
  (items, shuffled, times, timing) = (calls.sequence, calls.shuffled, calls.times, calls.timing)

  claim if is_permutation(items, shuffled)
      and mix.compare_timed(items, times, timing) returns before {
    mix.compare_timed(shuffled, times, timing) returns after
      and after.cost == before.cost
      and after.has_required == before.has_required
  }

  if is_permutation(items, shuffled) { order_is_ignored(mix, items, shuffled) }
}

pub proof fn shuffling_a_timed_result_keeps_its_cost<T: Key + Copy>(mix: Mix<T>, calls: Calls<T>) {
  (sequence, shuffled, times, timing) = (calls.sequence, calls.shuffled, calls.times, calls.timing)

  claim if mix.find_timed(
    sequence, times, timing, calls.shortest, calls.longest, calls.max_cost, calls.max_results,
    calls.period,
  ) returns found {
    every stretch in found {
      if is_permutation(sequence[stretch.start..stretch.end], shuffled) {
        mix.compare_timed(shuffled, times[stretch.start..stretch.end], timing) returns after
          and after.cost == stretch.cost
          and after.has_required
      }
    }
  }

  order_is_ignored_in_each_window(mix, sequence, shuffled)
  longest = min(calls.longest, sequence.size)
  prove if shuffled.size <= longest { mix.cost_ceiling(shuffled.size) <= mix.cost_ceiling(longest) }
}

// Wherever the boundaries fall, any three results start more than a period apart, first to last.
pub proof fn one_short_spell_cant_fill_the_results<T: Key + Copy>(mix: Mix<T>, calls: Calls<T>) {
  (sequence, times, timing, period) = (calls.sequence, calls.times, calls.timing, calls.period)

  claim if period > 0
      and mix.find_timed(
        sequence, times, timing, calls.shortest, calls.longest, calls.max_cost, calls.max_results,
        period,
      ) returns found {
    every first in found {
      every middle in found {
        every last in found {
          if first.start < middle.start < last.start {
            times[last.start] - times[first.start] > period
          }
        }
      }
    }
  }
}

spec fn is_shifted(times: [Int], shifted: [Int], amount: Int) -> Bool {
  shifted.size == times.size and every at, time in times { shifted[at] == time + amount }
}

pub proof fn shifting_the_times_keeps_a_comparison<T: Key + Copy>(
  mix: Mix<T>,
  calls: Calls<T>,
  shifted: [Int],
  amount: Int,
) {
  (items, times, timing) = (calls.sequence, calls.times, calls.timing)

  claim if is_shifted(times, shifted, amount)
      and mix.compare_timed(items, times, timing) returns before {
    mix.compare_timed(items, shifted, timing) returns after
      and after.cost == before.cost
      and after.has_required == before.has_required
      and after.duration == before.duration
      and after.time_cost == before.time_cost
      and after.is_within_max_duration == before.is_within_max_duration
  }
}

// What a stretch lacks or adds is a direct count of its items, so that stays the same too.
pub proof fn shifting_the_times_keeps_the_results<T: Key + Copy>(
  mix: Mix<T>,
  calls: Calls<T>,
  shifted: [Int],
  amount: Int,
) {
  (sequence, times, timing) = (calls.sequence, calls.times, calls.timing)
  (shortest, longest) = (calls.shortest, calls.longest)
  (max_cost, max_results, period) = (calls.max_cost, calls.max_results, calls.period)

  claim if is_shifted(times, shifted, amount)
      and mix.find_timed(
        sequence, times, timing, shortest, longest, max_cost, max_results, period,
      ) returns before {
    mix.find_timed(
      sequence, shifted, timing, shortest, longest, max_cost, max_results, period,
    ) returns after
      and after.size == before.size
      and every at, stretch in after {
        has_same_place_and_cost(stretch, before[at])
          and stretch.duration == before[at].duration
          and stretch.time_cost == before[at].time_cost
      }
  }

  if is_shifted(times, shifted, amount)
      and mix.find_timed(
        sequence, times, timing, shortest, longest, max_cost, max_results, period,
      ) returns before {
    prove timeline.are_valid_times(shifted, sequence.size)
      and duration_of(shifted) == duration_of(times)
    if mix.find_timed(
      sequence, shifted, timing, shortest, longest, max_cost, max_results, period,
    ) returns after {
      prove every stretch in before {
        stretch.duration == duration_of(shifted[stretch.start..stretch.end])
      }

      prove every stretch in after {
        stretch.duration == duration_of(times[stretch.start..stretch.end])
      }

      prove every one: Int, other: Int {
        are_in_same_period(shifted, one, other, period)
          == are_in_same_period(times, one, other, period)
      }

      rankings_agree(before, after, times, period, max_results, max(before.size, after.size))
    }
  }
}

spec fn has_same_place_and_cost<T: Key + Copy>(a: TimedStretch<T>, b: TimedStretch<T>) -> Bool {
  a.start == b.start and a.end == b.end and a.cost == b.cost
}

proof fn order_is_ignored<T: Key + Copy>(mix: Mix<T>, items: [T], shuffled: [T]) {
  require is_permutation(items, shuffled)

  claim mix.cost_of(items) == mix.cost_of(shuffled)
  claim mix.has_required_in(items) == mix.has_required_in(shuffled)

  prove every ingredient in mix.ingredients {
    ingredient.count_in(items) == ingredient.count_in(shuffled)
  }
}

proof fn order_is_ignored_in_each_window<T: Key + Copy>(mix: Mix<T>, sequence: [T], shuffled: [T]) {
  claim every start in 0..sequence.size {
    every end in start..=sequence.size {
      if is_permutation(sequence[start..end], shuffled) {
        mix.cost_of(sequence[start..end]) == mix.cost_of(shuffled)
          and mix.has_required_in(sequence[start..end]) == mix.has_required_in(shuffled)
      }
    }
  } by {
    order_is_ignored(mix, sequence[start..end], shuffled)
  }
}
