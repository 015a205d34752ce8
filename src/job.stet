// The question that a run answers. It decides the map, and never changes once a run has begun.
import ./binomial { SlotCount, StepCount }
import ./chart { Point }
import ./ocean { Grid }
import ./trace { DrifterCount }

pub data Job {
  found: Point,
  steps: StepCount,
  snapshots: SlotCount,
  grid: Grid,
  drifters: DrifterCount,
  seed: u64,
} where chart.is_sea(found)
