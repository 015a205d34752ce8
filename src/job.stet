// The question that a run answers. It decides the maps, and never changes once a run has begun.
// The limit on snapshots is no part of it, since that only decides the cost.
import ./batch
import ./binomial { Step, StepCount }
import ./chart { Point }
import ./finds { Finds }
import ./ocean { Grid }
import ./trace { DrifterCount }

pub data Job {
  debris: Debris,
  grid: Grid,
  drifters: DrifterCount,  // for each find
  seed: u64,
} where debris.can_have(drifters)

pub type Debris = lone(Lone) | finds(Finds)

// Debris that's traced all the way back to the starting state, and mapped there alone.
pub data Lone { found: Point, steps: StepCount } where chart.is_sea(found)

// The limit on drifters is for all the finds together.
pub fn Debris.can_have(self, drifters: DrifterCount) -> Bool {
  match self {
    :lone(_) => true
    :finds(finds) => finds.size * drifters <= trace.max_drifters
  }
}

// The job consumes the steps before this one.
pub fn Job.end_step(self) -> StepCount {
  match @debris {
    :lone(lone) => lone.steps
    :finds(finds) => batch.end_step(finds)
  }
}

// The job is finished once it has consumed this step.
pub fn Job.first_step(self) -> Step {
  match @debris {
    :lone(_) => 0
    :finds(finds) => batch.first_step(finds)
  }
}
