// The backward trace: imaginary drifters that start where the debris was found, and are carried
// back through each time step's currents.
import bytes { Bytes }
import random
import ./binomial { Step, StepCount }
import ./chart { Point }
import ./ocean { Ocean }

pub const max_drifters = 10_000_000

pub type DrifterCount = Int where 1 <= it <= max_drifters

const moves_per_step = 2
const move_seconds = F64(ocean.step_seconds / moves_per_step)

// Swirls too small for the grid nudge a drifter by up to this much each way, in each move. That's a
// diffusivity of about 60 m²/s.
const nudge_km = 2.0

pub type Trace {
  pub readonly remaining: Step,  // The steps from this one on have been consumed.
  pub readonly drifters: List<Point>,
  seed: u64,
}
  claim every drifter in @drifters { chart.is_sea(drifter) }

pub Trace is Bytes

pub fn Trace.new(found: Point, count: DrifterCount, steps: StepCount, seed: u64) -> Trace {
  require chart.is_sea(found)
  claim result.remaining == steps and result.drifters.size == count

  Trace { remaining: steps, drifters: List.filled(count, found), seed }
}

// Carries the drifters from the end of the ocean's time step back to its start.
pub fn Trace.consume(edit self, state: Ocean) {
  proved require state.step == @remaining - 1
  claim @remaining == state.step
  claim @drifters.size == old @drifters.size

  // Each step has its own random numbers, so they don't depend on where a run resumed.
  var rng = random.stream(@seed, state.step)
  @drifters = @drifters.map(drifter => drift_back(state, drifter, edit rng))
  @remaining = state.step
}

// A move that would leave the sea isn't made.
fn drift_back(state: Ocean, from: Point, edit rng: random.Rng) -> Point {
  claim if chart.is_sea(from) { chart.is_sea(result) }

  var place = from
  for _ in 0..moves_per_step {
    halfway = upstream(place, state.current_at(place), move_seconds / 2.0)
    current = state.current_at(if chart.is_sea(halfway) { halfway } else { place })
    carried = upstream(place, current, move_seconds)
    nudged = Point { x: carried.x + nudge(edit rng), y: carried.y + nudge(edit rng) }
    if chart.is_sea(nudged) { place = nudged }
  }

  place
}

fn upstream(from: Point, current: ocean.Current, seconds: F64) -> Point {
  Point {
    x: from.x - current.east * seconds / 1000.0,
    y: from.y - current.north * seconds / 1000.0,
  }
}

fn nudge(edit rng: random.Rng) -> F64 { nudge_km * (2.0 * rng.float() - 1.0) }
