// Traces several finds in one pass. Each has a trace of its own, and a tally of where its drifters
// were at each age in its range.
import bytes { Bytes }
import ./binomial { Step, StepCount }
import ./finds { Find, Finds }
import ./ocean { Ocean }
import ./tally { Tally }
import ./trace { DrifterCount, Trace }

pub type Batch {
  pub readonly remaining: Step,  // The steps from this one on have been consumed.
  pub readonly tracks: List<Track>,
}

pub Batch is Bytes

pub type Track { pub readonly find: Find, pub readonly trace: Trace, pub readonly tally: Tally }

pub Track is Bytes

// The pass consumes the steps before this one.
pub fn end_step(finds: Finds) -> StepCount {
  claim finds.all(find => find.step <= result) and finds.any(find => find.step == result)

  finds.max_by(find => find.step)?.step else panic("there's a find")
}

// The pass stops once it has consumed this step.
pub fn first_step(finds: Finds) -> Step {
  claim finds.all(find => find.step - find.oldest >= result)
  claim finds.any(find => find.step - find.oldest == result)

  finds.map(find => find.first_step()).min() else panic("there's a find")
}

pub fn Batch.new(finds: Finds, drifters: DrifterCount, seed: u64) -> Batch {
  Batch { remaining: end_step(finds), tracks: finds.map(find => Track(find, drifters, seed)) }
}

pub fn Batch.consume(edit self, state: Ocean) {
  proved require state.step == @remaining - 1
  claim @remaining == state.step

  for edit track in @tracks { track.consume(state) }
  @remaining = state.step
}

fn Track.new(find: Find, drifters: DrifterCount, seed: u64) -> Track {
  Track { find, trace: Trace(find.found, drifters, find.step, seed), tally: Tally() }
}

// The drifters wait until the pass gets back to their find, and stop at its oldest age.
fn Track.consume(edit self, state: Ocean) {
  age = @find.step - state.step
  if state.step != @trace.remaining - 1 or age > @find.oldest { return }

  @trace.consume(state)
  if age >= @find.youngest { @tally.add(@trace.drifters) }
}
