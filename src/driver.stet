// Carries out the plan: recomputes each state from the latest snapshot, and hands it to the trace.
import ./ocean { Model, Ocean }
import ./plan { Plan }
import ./trace { Trace }
import ./workspace { Problem, Workspace }

// Begins the job in this folder, or resumes it, and returns the finished trace.
pub fn run(folder: Workspace, model: Model, is_verbose: Bool) -> Trace {
  job = folder.job
  var traced = folder.load_trace() else Trace(job.found, job.drifters, job.steps, job.seed)
  var schedule = Plan(job.snapshots, traced.remaining)
  for slot in folder.later_slots() { folder.discard(slot) }

  var forward_steps = 0
  while schedule.remaining > 0 {
    var state = folder.load(schedule.latest().slot) else fail Problem.damaged_start
    forward_steps += schedule.remaining - 1 - state.step
    while schedule.next_snapshot() is some(snapshot) {
      state.advance_to(model, snapshot.step)
      folder.store(snapshot.slot, state)
      if is_verbose {
        Log.line("kept step {snapshot.step} in slot {snapshot.slot}")
      }
    }

    state.advance_to(model, schedule.remaining - 1)
    traced.consume(state)
    folder.save_trace(traced)
    if is_verbose { Log.line("consumed step {state.step}") }

    // Until the trace was saved, a kill would have left this step's snapshot still needed.
    if schedule.finish_step() is some(slot) { folder.discard(slot) }
  }

  Log.line("finished; forward steps in this run: {forward_steps}")
  traced
}
