#!/bin/sh
# Adds the package to a new program that has its own type of symbol, and releases and runs that.
# A `must` line or a proof that passes in this project can still fail in an importer's.
set -eu

package=$PWD
scratch=$(mktemp -d)
trap 'rm -rf "$scratch"' EXIT

stet new "$scratch/importer" tool empty
cd "$scratch/importer"
stet add "$package" local/ingredients
rm -f src/*.tests
cat > src/main.stet <<'END'
import local/ingredients { Ingredient, Mix, Timing }

type Color = red | green | gray(u8)

fn first_cost(colors: [Color]) -> Int? {
  claim never panics
  claim terminates

  mix = Mix<Color>.new([Ingredient { symbols: [:red], wanted: 3, required: 1 }])
  mix.find(colors, 2, 3).first()?.cost
}

fn first_timed_cost(colors: [Color], times: [Int]) -> Int? {
  claim never panics
  claim terminates

  mix = Mix<Color>.new([Ingredient { symbols: [:red], wanted: 2, required: 2 }])
  timing = Timing { max_duration: 9, rate: 2 }
  if not mix.compare_timed(colors, times, timing).has_required { return none }
  mix.find_timed(colors, times, timing, period: 60).first()?.cost
}

fn main() {
  Console.print("costs {first_cost([:green, :red, :red, :gray(1)]) else -1}")
  Console.print("timed, costs {first_timed_cost([:red, :red, :red], [0, 50, 53]) else -1}")
}
END

stet release
test "$(out/main)" = "costs 1
timed, costs 6"
