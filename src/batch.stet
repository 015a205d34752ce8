// Traces several finds in one pass. Each has a trace of its own, and a tally of where its drifters
// were at each age in its range.
import bytes { Bytes }
import ./answer { Setup, is_right_track }
import ./binomial { Step, StepCount }
import ./finds { Find, Finds }
import ./ocean { Model, Ocean }
import ./tally { Tally }
import ./trace { DrifterCount, Trace }

pub type Batch {
  pub readonly remaining: Step,  // The steps from this one on have been consumed.
  pub readonly tracks: List<Track>,
}

pub Batch is Bytes

pub type Track { pub readonly find: Find, pub readonly trace: Trace, pub readonly tally: Tally }
  claim @find.step - @find.oldest <= @trace.remaining <= @find.step
  // Each age in the range that the drifters have reached has added one count for each of them.
  claim @tally.counts.sum()
    == @trace.drifters.size * max(@find.step - @trace.remaining - @find.youngest + 1, 0)

pub Track is Bytes

// The pass consumes the steps before this one.
pub fn end_step(finds: Finds) -> StepCount {
  claim finds.all(find => find.step <= result) and finds.any(find => find.step == result)

  finds.max_by(find => find.step)?.step else panic("there's a find")
}

// The pass stops once it has consumed this step.
pub fn first_step(finds: Finds) -> Step {
  claim finds.all(find => find.step - find.oldest >= result)
  claim finds.any(find => find.step - find.oldest == result)

  finds.map(find => find.first_step()).min() else panic("there's a find")
}

pub fn Batch.new(finds: Finds, drifters: DrifterCount, seed: u64) -> Batch {
  Batch { remaining: end_step(finds), tracks: finds.map(find => Track(find, drifters, seed)) }
}

pub fn Batch.consume(edit self, state: Ocean) {
  proved require state.step == @remaining - 1
  claim @remaining == state.step and @tracks.size == old @tracks.size
  claim every setup: Setup {
    if identical(some(state), Model(setup.grid).state_at(setup.seed, state.step)) {
      every index, track in @tracks {
        identical(track.find, (old @tracks)[index].find)
          and if is_right_track(setup, (old @tracks)[index], old @remaining) {
            is_right_track(setup, track, @remaining)
          }
      }
    }
  }

  for edit track in @tracks { track.consume(state) }
  @remaining = state.step
}

fn Track.new(find: Find, drifters: DrifterCount, seed: u64) -> Track {
  claim identical(result.find, find)
  claim every grid: ocean.Grid {
    every remaining in find.step..=binomial.max_steps {
      is_right_track(Setup { grid, drifters, seed }, result, remaining)
    }
  }

  Track { find, trace: Trace(find.found, drifters, find.step, seed), tally: Tally() }
}

// The drifters wait until the pass gets back to their find, and stop at its oldest age.
fn Track.consume(edit self, state: Ocean) {
  claim identical(@find, old @find)

  // Given the right state, it stays what a trace of this find alone would be.
  claim every setup: Setup {
    if identical(some(state), Model(setup.grid).state_at(setup.seed, state.step))
        and is_right_track(setup, old self, state.step + 1) {
      is_right_track(setup, self, state.step)
    }
  }

  age = @find.step - state.step
  if state.step != @trace.remaining - 1 or age > @find.oldest { return }

  @trace.consume(state)
  if age >= @find.youngest { @tally.add(@trace.drifters) }
}
