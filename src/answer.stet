// What a job's answer is, for the claims. It's defined by one unbroken run with every state at
// hand, so it doesn't depend on the plan, the number of snapshots, the disk or any kill.
import ./binomial { Step }
import ./job { Job }
import ./ocean { Model, Ocean }
import ./origins { Origins }
import ./trace { Trace }

pub spec fn is_right_state(job: Job, state: Ocean) -> Bool {
  identical(some(state), Model(job.grid).state_at(job.seed, state.step))
}

pub spec fn is_right_trace(job: Job, traced: Trace) -> Bool {
  identical(some(traced), trace_at(job, Model(job.grid), traced.remaining))
}

// This is the map of the drifters once every step has been consumed.
pub spec fn is_right_map(job: Job, map: Origins) -> Bool {
  trace_at(job, Model(job.grid), 0) is some(traced)
    and identical(map, Origins.of_drifters(job.found, job.steps, traced.drifters))
}

// The trace that has consumed each step from the job's last down to this one, once each.
spec fn trace_at(job: Job, model: Model, step: Step) -> Trace? {
  decreases job.steps - step

  if step >= job.steps { return try_new(job) }
  try_consume(try trace_at(job, model, step + 1), try model.state_at(job.seed, step))
}

// A recursive spec can only call code that may panic through a function with an optional result.
fn try_new(job: Job) -> Trace? { Trace(job.found, job.drifters, job.steps, job.seed) }

fn try_consume(take traced: Trace, state: Ocean) -> Trace? {
  if state.step != traced.remaining - 1 { return none }
  traced.consume(state)
  traced
}
