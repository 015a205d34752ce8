// These tests watch the disk after every operation, while the driver is killed and restarted.
import io
import sim
import system { FakeDisk }
import ./binomial { SlotCount }
import ./contents
import ./job { Job }
import ./samples { consumed_steps, finds_job, lone_job, state_at }

with Fs, Disk, FileInfo, FileControl = FakeDisk.new(), Log = system.FakeLog.new()

// It consumes steps 7 down to 2, and neither find drifts through step 4.
const two_finds = finds_job("net 300 480 4 1 2\nraft 620 380 8 2 3")

// It takes a waypoint at step 500, and then a snapshot of step 501 in its place.
const late_find = finds_job("net 300 480 503 1 2")

fn open_job(path: Path, job: Job, limit: SlotCount?) -> Workspace {
  Workspace.open(path, job, limit, () => Model(job.grid).start(job.seed))
}

fn run_job(path: Path, job: Job, limit: SlotCount?) -> Progress {
  run(open_job(path, job, limit), Model(job.grid), true)
}

// Each kind gets a simulation of its own, since one for them all only tries a sample of its faults.
// These are all the kinds that apply here. main.tests mixes them.
fn run_with_faults(job: Job, limit: SlotCount) {
  kind: sim.FaultKind =
    each(:crash, :error, :cut_short, :lost_request, :lost_reply, :late_request, :slow, :outage)
  simulate(only: [kind], () => sim.with_crashes(() => {
    _ = run_job("sea", job, limit) catch e {
      // A disk that says it's busy while the folder is being locked looks like another run.
      expect e is io.Error(_) | Problem(:in_use)
      return
    }
  }))
}

// Any file that isn't the trace or a draft of it counts, whatever its name.
fn snapshots_on_disk() -> Int {
  Fs.files.count((path, _) => path.starts_with("sea/") and not path.contains("trace"))
}

fn expect_limit_kept_under_faults(job: Job, limit: SlotCount) {
  always(
    () => snapshots_on_disk() <= limit,
    () => {
      run_with_faults(job, limit)

      expect run_job("sea", job, limit) == run_job("unbroken", job, limit)
    },
  )
}

test "whatever fails, there are never too many snapshots" {
  set_time_limit(120s)
  (job, limit) = each((lone_job(6), 1), (lone_job(6), 3), (two_finds, 3))
  expect_limit_kept_under_faults(job, limit)
}

test "whatever fails, there are never too many snapshots with waypoints either" {
  set_time_limit(120s)
  expect_limit_kept_under_faults(late_find, 3)
}

test "whatever fails, the starting state stays as it is" {
  set_time_limit(120s)
  (job, limit) = each((lone_job(5), 2), (two_finds, 2))
  _ = open_job("sea", job, limit)
  start = io.read("sea/snapshot-0")
  always(
    () => Fs.files.get("sea/snapshot-0") == start,
    () => {
      run_with_faults(job, limit)

      expect run_job("sea", job, limit).remaining() == job.first_step()
    },
  )
}

fn whole_log() -> Text { Log.lines.join("\n") }

const most_changes = 60

// `simulate` only cuts the power in a scene, where the disk can't be watched.
test "a power cut at any change loses no consumed step, and keeps the limit and the start" {
  set_time_limit(120s)
  (job, limit) = each((lone_job(6), 1), (lone_job(6), 3), (two_finds, 3), (late_find, 3))
  expected = run_job("unbroken", job, limit)
  expect Disk.changes_tried <= most_changes
  Log.lines.clear()

  Disk.garbles_torn_writes = true
  Disk.power_loss_after = each(0..=most_changes)
  always(
    () => snapshots_on_disk() <= limit,
    () => {
      _ = run_job("sea", job, limit) catch io.Error(_) { expected }
      consumed = consumed_steps(whole_log()).size
      Disk.restart(each(0..4))
      if consumed > 0 {
        expect Fs.files.get("sea/snapshot-0") == Fs.files.get("unbroken/snapshot-0")
      }

      // The cut may have come between saving a step and logging it.
      remaining = open_job("sea", job, limit).load_trace()?.remaining() else job.end_step()
      expect job.end_step() - remaining - consumed is 0 | 1

      Log.lines.clear()
      expect run_job("sea", job, limit) == expected
      expect consumed_steps(whole_log())
        == List.filled_by(remaining, step => step)[job.first_step()..].reversed()
    },
  )

  expect io.list_names("sea") == ["snapshot-0", "trace"]
}

fn logged_cost() -> Int {
  Log.lines.last()?.words().last()?.to_int() else panic("the log ends with the cost")
}

// The forward steps that an unbroken run has yet to take, just after it has consumed this step.
fn cost_left_after(job: Job, limit: SlotCount, step: Step) -> Int {
  var schedule = Plan(limit, job.end_step(), job.first_step())
  while schedule.remaining > step {
    while schedule.next_snapshot() is not none {}
    _ = schedule.finish_step()
  }

  schedule.forward_steps()
}

// The failed change ends the run, and leaves the earlier ones as a kill would.
test "a run that's stopped at any change loses none of the work behind its saved trace" {
  (job, limit) = each((lone_job(6), 3), (two_finds, 3))
  Fs.failing_changes = [each(0..=most_changes)]
  _ = run_job("sea", job, limit) catch io.Error(_) {
    remaining = open_job("sea", job, limit).load_trace()?.remaining() else job.end_step()
    resumed = run_job("sea", job, limit)
    expect logged_cost() <= cost_left_after(job, limit, remaining)
    resumed
  }
}

// What may be in a slot when a run begins.
type Survivor = missing | torn | of_step(SmallStep)
type SmallStep = Int where 0 <= it <= 9

test "any survivors lead to the same trace" (survivors: [Survivor; 3]) {
  (job, limit) = each((lone_job(8), 4), (two_finds, 4))
  folder = open_job("sea", job, limit)
  for index, survivor in survivors {
    match survivor {
      :missing => {}
      :torn => io.save("sea/snapshot-{index + 1}", io.read("sea/snapshot-0")[..100])
      :of_step(step) => folder.store(index + 1, state_at(step))
    }
  }

  expect always(() => snapshots_on_disk() <= 4, () => run(folder, Model(job.grid), false))
    == run_job("unbroken", job, limit)
  expect io.list_names("sea") == ["snapshot-0", "trace"]
}

// The trace may have been removed or put back from a copy, so it needn't go with the snapshots.
test "wherever the trace has got to, survivors never make a run cost more" {
  set_time_limit(120s)
  (job, limit) = each((lone_job(9), 3), (two_finds, 3))
  folder = open_job("sea", job, limit)
  for slot in 1..limit { folder.store(slot, state_at(each(0..job.end_step()))) }
  remaining = each(job.first_step()..=job.end_step())
  var traced = Progress(job)
  for step in reverse remaining..job.end_step() { traced.consume(state_at(step)) }
  if remaining < job.end_step() { folder.save_trace(traced) }

  resumed = always(() => snapshots_on_disk() <= 3, () => run(folder, Model(job.grid), false))
  expect logged_cost() <= binomial.forward_steps_down_to(job.first_step(), remaining, limit)
  expect resumed == run_job("unbroken", job, limit)
  expect io.list_names("sea") == ["snapshot-0", "trace"]
}

test "a survivor above a gap moves down, and is used" {
  (job, limit) = (lone_job(8), 4)
  folder = open_job("sea", job, limit)
  state = state_at(6)
  folder.store(3, state)
  expect plan_from_survivors(folder, 8).kept() == [0, 6]
  expect folder.later_slots() == [1] and folder.load(1) == state
}

test "a survivor replaces the waypoint below it" {
  job = finds_job("net 300 480 9 1 3")
  folder = open_job("sea", job, 3)
  later = state_at(each(4, 6))
  folder.store(1, state_at(2))
  folder.store(2, later)
  expect plan_from_survivors(folder, 9).kept() == [0, later.step]
  expect folder.later_slots() == [1] and folder.load(1) == later
}

test "a spent snapshot that a finished job discards doesn't come back after a power cut" {
  (job, limit) = (lone_job(3), 2)
  _ = run_job("sea", job, limit)
  io.copy_file("sea/snapshot-0", "sea/snapshot-1")
  _ = run_job("sea", job, limit)
  Disk.restart(0)
  expect io.list_names("sea") == ["snapshot-0", "trace"]
}

test "a snapshot that can't be read is reported, and kept" {
  (job, limit) = (lone_job(8), 4)
  _ = open_job("sea", job, limit)
  io.save("sea/snapshot-1", "maybe fine")
  Fs.denied = ["sea/snapshot-1"]
  expect run_job("sea", job, limit) fails io.Error { reason: :denied, .. }
  expect Fs.files.has("sea/snapshot-1")
}

test "a disk with no room for a snapshot stops the run, which resumes once there's room" {
  (job, limit) = (lone_job(8), 4)
  expected = run_job("unbroken", job, limit)
  _ = open_job("sea", job, limit)
  Fs.free_bytes = 5000  // That's enough for the trace.
  expect run_job("sea", job, limit) fails io.Error { reason: :full, .. }
  expect not io.exists("sea/trace")
  Fs.free_bytes = 1_000_000
  expect run_job("sea", job, limit) == expected
}

// Leaves the folder as a run would that was killed just before it consumed its first step.
fn fill_slots(job: Job, limit: SlotCount) {
  folder = open_job("sea", job, limit)
  var schedule = Plan(limit, job.end_step(), job.first_step())
  while schedule.next_snapshot() is some(placement) {
    folder.store(placement.final_slot, state_at(placement.step))
    io.sync("sea/snapshot-{placement.final_slot}")
  }

  folder.sync()
}

fn has_logged_forecast() -> Bool { Log.lines.any(line => line.starts_with("steps to trace")) }

// The folder has the first number, or else the second, which it must once a forecast has been
// logged. Whichever it has, it keeps to.
fn keeps_its_limit(job: Job, first: SlotCount, second: SlotCount) -> Bool {
  on_disk = snapshots_on_disk() - Fs.files.count((path, _) => path.contains("limit"))
  file = Fs.files.get("sea/limit") else return on_disk <= first and not has_logged_forecast()
  contents.limit_in(file, job) == second and on_disk <= second
}

test "whatever fails while the number changes, the folder keeps to the one that it remembers" {
  set_time_limit(120s)
  (job, first, second) = each((lone_job(5), 4, 2), (lone_job(5), 2, 4), (two_finds, 3, 1))
  expected = run_job("unbroken", job, first)
  fill_slots(job, first)
  Log.lines.clear()
  always(
    () => keeps_its_limit(job, first, second),
    () => {
      run_with_faults(job, second)

      // A run without a number may now log the first number's forecast.
      if not has_logged_forecast() { _ = run_job("sea", job, second) }
      expect run_job("sea", job, none) == expected
    },
  )
}

test "a power cut at any change leaves a number that the folder keeps to" {
  set_time_limit(120s)
  (job, first, second) = each((lone_job(6), 4, 2), (lone_job(6), 2, 4), (two_finds, 3, 1))
  expected = run_job("unbroken", job, first)
  fill_slots(job, first)
  Log.lines.clear()

  Disk.garbles_torn_writes = true
  Disk.power_loss_after = each(0..=most_changes)
  _ = run_job("sea", job, second) catch io.Error(_) { expected }
  Disk.restart(each(0..8))
  expect keeps_its_limit(job, first, second)
  expect open_job("sea", job, none).limit == if io.exists("sea/limit") { second } else { first }
  expect run_job("sea", job, none) == expected
}

test "a lower number makes room for itself on a disk that's full" {
  job = lone_job(8)
  expected = run_job("unbroken", job, 4)
  fill_slots(job, 4)
  Fs.free_bytes = 0
  expect run_job("sea", job, 2) == expected
}

// Stops a new run at this change to the disk, and returns what the next run costs. Returns none if
// the first got as far as consuming a step.
fn cost_after_stop(job: Job, limit: SlotCount, change: Int) -> Int? {
  io.remove_tree("sea")
  _ = open_job("sea", job, limit)
  Fs.failing_changes = [change]
  _ = run_job("sea", job, limit) catch io.Error(_) { Progress(job) }
  Fs.failing_changes = []
  if io.exists("sea/trace") { return none }
  _ = run_job("sea", job, limit)
  logged_cost()
}

// What one more change saves is what a kill just before that change would repeat.
test "a kill on the way to a late find repeats at most 500 forward steps" {
  set_time_limit(120s)
  (job, limit) = (finds_job("net 300 480 1104 1 3"), each(3, 50))
  var costs: List<Int> = [1103]
  while cost_after_stop(job, limit, costs.size - 1) is some(cost) { costs.push(cost) }
  for change in 1..costs.size { expect costs[change - 1] - costs[change] <= 500 }
  expect costs[costs.size - 1] <= 2
}

fn logged_forecast() -> Int? {
  line = try Log.lines.last_where(line => line.starts_with("steps to trace"))
  (try line.words().last()).to_int()
}

// The first job needs only step 1001, so it never takes a snapshot but its waypoints.
test "a run that's stopped on its way resumes with any number, and costs its forecast" {
  set_time_limit(120s)
  job = finds_job(each("net 300 480 1002 1 1", "net 300 480 1004 1 3"))
  limit = each(1, 2, 3, 4)
  expected = run_job("unbroken", job, 50)
  _ = open_job("sea", job, 50)
  Fs.failing_changes = [each(0..16)]
  _ = run_job("sea", job, 50) catch io.Error(_) { expected }
  Fs.failing_changes = []

  folder = open_job("sea", job, limit)
  furthest = folder.later_slots().filter_map(slot => folder.load(slot)?.step).max() else 0
  expect run(folder, Model(job.grid), false) == expected
  expect logged_cost() == logged_forecast()
  if limit >= 3 { expect logged_cost() <= job.end_step() - furthest }
  expect io.list_names("sea") == ["limit", "snapshot-0", "trace"]
}
