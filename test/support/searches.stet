// Runs and checks the scripts' searches, and stops any that takes 10 seconds of processor time.

import ingredients { Ingredient, Mix, Others, Timing }
import tasks
import unix

pub const most = Int.max_value()

pub const incident: List<Ingredient<u8>> = [
  Ingredient { symbols: ['r'], wanted: 2, shortage_cost: 3 },
  Ingredient { symbols: ['x'], required: 1 },
]

pub data Search {
  name: Text,
  ingredients: List<Ingredient<u8>> = incident,
  others: Others = Others { surplus_cost: 0 },
  log: List<u8>,
  // Without any, it's a search without times.
  times: List<Int>? = none,
  timing: Timing = Timing { max_duration: 30 },
  shortest: Int = 1,
  longest: Int = most,
  max_cost: Int = most,
  max_results: Int = most,
  period: Int = 0,
}

// Each place is a result's start, end and cost.
pub data Outcome { search: Text, places: List<(Int, Int, Int)>, took: Duration }

data WrongAnswer { search: Text }
data TooSlow { search: Text, allowed: Duration }

// The scripts run side by side, so only processor time says how much work a search did.
fn processor_time() -> Duration {
  Duration.from_ms(unix.Process.read_clock(:thread) / 1_000_000)
}

fn Search.places(self) -> List<(Int, Int, Int)> {
  mix = Mix<u8>.new(@ingredients, @others)
  if @times is some(times) {
    mix.find_timed(@log, times, @timing, @shortest, @longest, @max_cost, @max_results, @period)
      .map(each => (each.start, each.end, each.cost))
  } else {
    mix.find(@log, @shortest, @longest, @max_cost, @max_results)
      .map(each => (each.start, each.end, each.cost))
  }
}

pub fn Search.run(self) -> Outcome {
  began = processor_time()
  places = tasks.isolated(
    limits: tasks.Limits { cpu: :total(10s) },
    () => @places(),
  ) catch tasks.StopReport(_) {
    fail TooSlow { search: @name, allowed: 10s }
  }

  took = processor_time() - began
  Console.print("{@name}: {places.size} results in {took}")
  Outcome { search: @name, places, took }
}

pub fn Outcome.check_places(self, expected: [(Int, Int, Int)]) {
  if @places != expected { fail WrongAnswer { search: @search } }
}

pub fn Search.check_finds(self, expected: [(Int, Int, Int)]) { @run().check_places(expected) }

// A busy machine can double one run's processor time, so the best of three counts.
pub fn Search.check_keeps_up_with(self, quick: Outcome) -> Outcome {
  allowed = quick.took * 3 + 50ms
  for _ in 0..3 {
    outcome = @run()
    if outcome.took <= allowed { return outcome }
  }

  fail TooSlow { search: @name, allowed }
}
