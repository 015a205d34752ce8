// The jobs, states and logs that the tests of several modules share.
import ./binomial { Step, StepCount }
import ./chart { Point }
import ./finds { Finds }
import ./job { Debris, Job, Lone }
import ./ocean { Grid, Model, Ocean }

pub const drifters = 20
pub const seed: u64 = 7

fn job_for(debris: Debris) -> Job { Job { debris, grid: :coarse, drifters, seed } }

pub fn lone_job(steps: StepCount, east: F64 = 300.0, north: F64 = 480.0) -> Job {
  job_for(:lone(Lone { found: Point { x: east, y: north }, steps }))
}

pub fn finds_in(file: Str) -> Finds {
  finds.parse(file) catch _ { panic("they're valid") }
}

pub fn finds_job(file: Str) -> Job { job_for(:finds(finds_in(file))) }

// The defaults give a state of the jobs above.
pub fn state_at(step: Step, start_seed: u64 = seed, grid: Grid = :coarse) -> Ocean {
  model = Model(grid)
  var state = model.start(start_seed)
  state.advance_to(model, step)
  state
}

// Returns the state of each step before this one.
pub fn states_before(end: StepCount, start_seed: u64 = seed, grid: Grid = :coarse) -> List<Ocean> {
  model = Model(grid)
  var state = model.start(start_seed)
  List.filled_by(end, step => {
    state.advance_to(model, step)
    state
  })
}

pub fn consumed_steps(log: Str) -> List<Int> {
  log.lines().filter_map(line => (try line.strip_prefix("consumed step ")).to_int())
}
