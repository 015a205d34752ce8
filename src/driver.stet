// Carries out the plan: recomputes each state from the latest snapshot, and hands it to the trace.
import io
import ./answer { is_right_state, is_right_trace }
import ./binomial { Step }
import ./job { Job }
import ./ocean { Model, Ocean }
import ./plan { Placement, Plan }
import ./progress { Progress }
import ./trace { Trace }
import ./workspace { Problem, Workspace, is_job_slot, is_within_limit }
import ./contents

// Each state and trace that has been read from the folder so far was right for its step. A run only
// saves right ones, so this holds as long as a file that passes its checksum is one that a run
// saved.
pub spec fn has_read_right(job: Job) -> Bool {
  (every Workspace.load(_, _) returned loaded {
    if loaded is some(state) { is_right_state(job, state) }
  })
    and every Workspace.load_trace(_) returned loaded {
      if loaded is some(traced) { is_right_trace(job, traced) }
    }
}

spec fn is_just_saved(step: Int) -> Bool {
  last Workspace.store(_, _, stored) returned _ and stored.step == step
}

spec fn is_just_loaded(step: Int) -> Bool {
  last Workspace.load(_, _) returned loaded and loaded?.step == step
}

// Begins the job in this folder, or resumes it, and returns the finished trace.
pub fn run(folder: Workspace, model: Model, is_verbose: Bool) -> Progress {
  proved require identical(model, Model(folder.job.grid))

  // Whatever survived, all that it saves and returns is what an unbroken run would have.
  claim before Workspace.store(_, _, state) {
    if has_read_right(folder.job) { is_right_state(folder.job, state) }
  }

  claim before Workspace.save_trace(_, trace) {
    if has_read_right(folder.job) { is_right_trace(folder.job, trace) }
  }

  claim if succeeds and has_read_right(folder.job) { is_right_trace(folder.job, result) }

  // The steps are consumed one by one, downward from where the saved trace had got to.
  claim before Progress.consume(_, state) {
    any Workspace.load_trace(_) returned saved {
      state.step
        == (saved?.remaining() else folder.job.end_step()) - 1 - Progress.consume.calls.size
    }
  }

  // Each one is saved before the next, and none is left out.
  claim before Progress.consume(_, _) {
    Workspace.save_trace.calls.size == Progress.consume.calls.size
  }

  claim before Workspace.save_trace(_, trace) {
    last Progress.consume(_, state) returned _ and trace.remaining() == state.step
  }

  claim if succeeds {
    result.remaining() == folder.job.first_step()
      and Workspace.save_trace.calls.size == Progress.consume.calls.size
      and any Workspace.load_trace(_) returned saved {
        result.remaining() + Progress.consume.calls.size
          == (saved?.remaining() else folder.job.end_step())
      }
  }

  // The limit is only remembered once the folder keeps to it. That comes before any
  // snapshot is taken, and before any forecast.
  claim before Workspace.save_limit(_) { plan_from_survivors returned _ }
  claim before Workspace.store(_, _, _) { Workspace.save_limit returned _ }
  claim before log_forecast(schedule) {
    Workspace.save_limit returned _ and schedule.limit == folder.limit
  }

  // With three snapshots or more, the model is never over 500 steps past a saved state while it's
  // on its way to the first step.
  claim never uses Model.state_after except [Ocean.advance_to]
  claim before Ocean.advance_to(state, _, target) {
    if folder.limit >= 3 and state.step < folder.job.first_step() {
      (is_just_saved(state.step) or is_just_loaded(state.step))
        and min(target, folder.job.first_step()) - state.step <= 500
    }
  }

  // These are all the files that it touches. The proofs of main's rules about files rest on them,
  // and so needn't read the whole driver again.
  claim before io.Folder.create_new(_, name, _, _, _) {
    is_job_slot(name, folder.job) and is_within_limit(name, folder.limit)
  }

  claim before io.Folder.remove(_, name, _) { is_job_slot(name, folder.job) }
  claim before io.Folder.rename(_, from, to, _, _) {
    is_job_slot(from, folder.job)
      and is_job_slot(to, folder.job)
      and is_within_limit(to, folder.limit)
  }

  claim before io.Folder.read(_, name, _) {
    name == workspace.start_name or name == workspace.trace_name or is_job_slot(name, folder.job)
  }

  claim before io.Folder.save(_, name, file, _, _) {
    name == workspace.trace_name
      or (name == workspace.limit_name
        and folder.remembered != folder.limit
        and file == contents.limit_file(folder.job, folder.limit))
  }

  // No drifter is moved by a sea that has blown up.
  claim before Trace.consume(_, state) { state.is_stable() }

  // The cost that it logs, which the tests compare with the binomial minimum, is the real one.
  claim before log_finish(cost) { cost == Model.state_after.calls.size }

  job = folder.job
  var traced = folder.load_trace() else Progress(job)
  var schedule = plan_from_survivors(folder, traced.remaining()), forward_steps = 0

  // The folder now keeps to both the old limit and the new, so a kill may leave either.
  folder.save_limit()
  log_forecast(schedule)
  while schedule.remaining > schedule.first {
    invariant schedule.limit == folder.limit and schedule.remaining == traced.remaining()
    invariant schedule.first == job.first_step() and schedule.remaining <= job.end_step()
    invariant forward_steps == Model.state_after.calls.size
    invariant if has_read_right(job) { is_right_trace(job, traced) }
    invariant any Workspace.load_trace(_) returned saved {
      traced.remaining() + Progress.consume.calls.size == (saved?.remaining() else job.end_step())
    }

    latest = schedule.latest()
    var state = load_expected(folder, latest) else {
      if latest.slot == 0 { fail Problem.damaged_start }
      Log.line("the snapshot of step {latest.step} has been lost")
      folder.discard(latest.slot)
      schedule = plan_from_survivors(folder, traced.remaining())
      log_forecast(schedule)
      continue
    }

    advance(folder, model, edit schedule, edit state, is_verbose)
    forward_steps += state.step - latest.step
    traced.consume(state)
    folder.save_trace(traced)
    if is_verbose { Log.line("consumed step {state.step}") }

    // Until the trace was saved, a kill would have left this step's snapshot still needed.
    if schedule.finish_step() is some(slot) { folder.discard(slot) }
  }

  folder.sync()
  log_finish(forward_steps)
  traced
}

// Runs the model from the plan's latest snapshot to the step that's due, and takes the plan's
// snapshots on the way.
fn advance(
  folder: Workspace,
  model: Model,
  edit schedule: Plan,
  edit state: Ocean,
  is_verbose: Bool,
) {
  proved require identical(model, Model(folder.job.grid))
  proved require schedule.limit == folder.limit and schedule.remaining <= folder.job.end_step()
  proved require state.step == schedule.latest().step

  claim (schedule.limit, schedule.first, schedule.remaining)
    == (old schedule.limit, old schedule.first, old schedule.remaining)

  claim before Workspace.store(_, _, stored) {
    if is_right_state(folder.job, old state) { is_right_state(folder.job, stored) }
  }

  claim before Ocean.advance_to(from, _, target) {
    (from.step == old state.step or is_just_saved(from.step))
      and if folder.limit >= 3 { min(target, old schedule.first) - from.step <= 500 }
  }

  claim if succeeds {
    state.step == schedule.remaining - 1
      and state.is_stable()
      and Model.state_after.calls.size == state.step - old state.step
      and if is_right_state(folder.job, old state) { is_right_state(folder.job, state) }
  }

  loop {
    invariant state.step == schedule.latest().step
    invariant state.step == old state.step or is_just_saved(state.step)
    invariant Model.state_after.calls.size == state.step - old state.step
    invariant if is_right_state(folder.job, old state) { is_right_state(folder.job, state) }

    placement = schedule.next_snapshot() else break
    state.advance_to(model, placement.step)
    folder.store(placement.free_slot, state)
    move_into_place(folder, placement.free_slot, placement)
    if is_verbose {
      Log.line("kept step {placement.step} in slot {placement.final_slot}")
    }
  }

  state.advance_to(model, schedule.remaining - 1)
}

// Moves a whole snapshot, whether it's new or a survivor, from this slot to its final one.
fn move_into_place(folder: Workspace, from: Int, placement: Placement) {
  proved require 0 < from < folder.job.end_step()
  proved require 0 < placement.final_slot < min(folder.limit, folder.job.end_step())

  // Moving it straight over the waypoint would make ext4 write each one out, which is slower.
  if placement.replaces_waypoint() { folder.discard(placement.final_slot) }
  if from != placement.final_slot { folder.move_down(from, placement.final_slot) }
}

fn log_forecast(schedule: Plan) {
  Log.line(
    "steps to trace: {schedule.remaining - schedule.first}; snapshots at {schedule.kept()}; forward steps needed: {schedule.forward_steps()}"
  )
}

fn log_finish(forward_steps: Int) {
  Log.line("finished; forward steps in this run: {forward_steps}")
}

fn load_expected(folder: Workspace, expected: plan.Snapshot) -> Ocean? {
  proved require 0 <= expected.slot < folder.job.end_step()

  state = try folder.load(expected.slot)
  if state.step == expected.step { state } else { none }
}

spec fn is_dealt_with(folder: Workspace, slot: Int) -> Bool {
  slot < folder.limit
    or Workspace.discard(_, slot) returned _
    or Workspace.move_down(_, slot) returned _
}

// Keeps the snapshots that are whole, still of use and within the limit, and closes the gaps
// between their slots. Afterward the folder has just the snapshots that the plan does.
fn plan_from_survivors(folder: Workspace, remaining: Step) -> Plan {
  proved require remaining <= folder.job.end_step()
  claim if succeeds {
    result.limit == folder.limit
      and result.first == folder.job.first_step()
      and result.remaining == remaining
  }

  // It leaves no snapshot that it finds in a slot beyond the limit.
  claim if succeeds {
    any Workspace.later_slots(_) returned found {
      every slot in found { is_dealt_with(folder, slot) }
    }
  }

  // No survivor makes the plan cost more than one from the starting state alone.
  claim if succeeds {
    result.forward_steps()
      <= binomial.forward_steps_down_to(folder.job.first_step(), remaining, folder.limit)
  }

  var schedule = Plan(folder.limit, remaining, folder.job.first_step())
  survivors = folder.later_slots()
  for index, found in survivors {
    invariant every slot in survivors[..index] { is_dealt_with(folder, slot) }

    if folder.load(found) is some(state) and schedule.adopt(state.step) is some(placement) {
      move_into_place(folder, found, placement)
    } else {
      Log.line("discarding slot {found}, which is damaged or no longer needed")
      folder.discard(found)
    }
  }

  adopted = schedule.kept().size
  schedule.make_room()
  for slot in reverse schedule.kept().size..adopted {
    Log.line("discarding slot {slot}, which is of more use for a later step")
    folder.discard(slot)
  }

  schedule
}
