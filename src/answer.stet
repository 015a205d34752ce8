// What a job's answer is, for the claims. It's defined by one unbroken run with every state at
// hand, so it doesn't depend on the plan, the limit on snapshots, the disk or any kill.
import ./batch { Track }
import ./binomial { Step, StepCount }
import ./chart { Point }
import ./finds { Find }
import ./job { Job }
import ./ocean { Grid, Model, Ocean }
import ./origins { Origins }
import ./progress { Progress }
import ./tally { Tally }
import ./trace { DrifterCount, Trace }

// All that a find's answer is given of its job. So it can't depend on the other finds.
pub data Setup { grid: Grid, drifters: DrifterCount, seed: u64 }

pub spec fn setup_of(job: Job) -> Setup {
  Setup { grid: job.grid, drifters: job.drifters, seed: job.seed }
}

pub spec fn is_right_state(job: Job, state: Ocean) -> Bool {
  identical(some(state), Model(job.grid).state_at(job.seed, state.step))
}

pub spec fn is_right_trace(job: Job, progress: Progress) -> Bool {
  match progress {
    :lone(traced) => job.debris is :lone(lone)
      and identical(some(traced), trace_at(setup_of(job), lone.found, lone.steps, traced.remaining))
    :finds(batch) => job.debris is :finds(finds)
      and batch.tracks.size == finds.size
      and every index, track in batch.tracks {
        identical(track.find, finds[index])
          and is_right_track(setup_of(job), track, batch.remaining)
      }
  }
}

// A find's drifters are those of a lone job with its place and step, until they reach its oldest
// age.
pub spec fn is_right_track(setup: Setup, track: Track, remaining: Int) -> Bool {
  find = track.find
  step = min(max(remaining, find.step - find.oldest), find.step)
  identical(some(track.trace), trace_at(setup, find.found, find.step, step))
    and identical(some(track.tally), tally_at(setup, find, step))
}

// These are the maps once every step has been consumed.
pub spec fn are_right_maps(job: Job, maps: [Origins]) -> Bool {
  match job.debris {
    :lone(lone) => maps.size == 1
      and trace_at(setup_of(job), lone.found, lone.steps, 0) is some(traced)
      and identical(maps[0], Origins.of_drifters(lone.found, lone.steps, traced.drifters))
    :finds(finds) => maps.size == finds.size and every index, find in finds {
      tally_at(setup_of(job), find, find.step - find.oldest) is some(counted)
        and identical(maps[index], Origins.of_find(find, counted))
    }
  }
}

// The trace that has consumed each step before `end`, down to this one, once each.
spec fn trace_at(setup: Setup, found: Point, end: StepCount, step: Step) -> Trace? {
  decreases end - step

  if step >= end { return try_new(setup, found, end) }
  state = try Model(setup.grid).state_at(setup.seed, step)
  try_consume(try trace_at(setup, found, end, step + 1), state)
}

// The tally of a find's drifters at each age from its youngest to the one at this step, once each.
spec fn tally_at(setup: Setup, find: Find, step: Step) -> Tally? {
  decreases find.step - step

  if find.step - step < find.youngest { return try_empty() }
  try_add(try tally_at(setup, find, step + 1), try trace_at(setup, find.found, find.step, step))
}

// A recursive spec can only call code that may panic through a function with an optional result.
fn try_new(setup: Setup, found: Point, end: StepCount) -> Trace? {
  Trace(found, setup.drifters, end, setup.seed)
}

fn try_consume(take traced: Trace, state: Ocean) -> Trace? {
  if state.step != traced.remaining - 1 { return none }
  traced.consume(state)
  traced
}

fn try_empty() -> Tally? { Tally() }

fn try_add(take counted: Tally, traced: Trace) -> Tally? {
  counted.add(traced.drifters)
  counted
}
