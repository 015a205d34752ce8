// The folder that holds a job's files, and the only code that touches the disk.
//
// The limit is the number of snapshots that --snapshots allows. Each snapshot is written straight
// into a numbered slot, with no temporary copy. So the limit is one on slot numbers, and holds
// wherever a kill falls. A job has no use for more slots than it has steps, so any further slot's
// name is the user's.
//
// The starting state's file has the limit that the job began with, and is never written again. So a
// later limit gets a file of its own.
import file_changes
import file_trees
import io
import ./binomial { SlotCount }
import ./contents
import ./finds { Name }
import ./job { Job }
import ./ocean { Ocean }
import ./progress { Progress }

const snapshot_prefix = "snapshot-"
pub const start_name = "snapshot-0"
pub const trace_name = "trace"
pub const limit_name = "limit"

const default_limit = 6

// A run that has just been killed may take a moment to let go of the folder.
const lock_wait = 2s

pub type Problem =
  | not_folder
  | in_use
  | not_ours
  | other_job(Job, remembered: SlotCount?)
  | damaged_start
  | damaged_trace
  | damaged_limit

pub type Workspace {
  pub readonly job: Job,
  pub readonly limit: SlotCount,        // The most that this run may have on disk.
  pub readonly remembered: SlotCount?,  // The folder's limit as it was opened, unless damaged.
  folder: io.Folder,
  lock: io.Lock,
}

fn slot_name(slot: Int) -> Text { "{snapshot_prefix}{slot}" }

pub fn picture_name(find: Name?) -> Text {
  claim result.starts_with("origins")

  if find is some(name) { "origins-{name}.svg" } else { "origins.svg" }
}

expect slot_name(0) == start_name
expect not file_trees.is_unfinished(start_name)  // So removing leftover drafts never removes it.
expect not file_trees.is_unfinished(limit_name)

// These two are about the slots after the starting state's. A run may read, move or remove any
// that's the job's own, but may only fill one if it's within the limit too.
pub spec fn is_job_slot(name: [u8], job: Job) -> Bool {
  any slot in 1..job.end_step() { name == "{snapshot_prefix}{slot}" }
}

pub spec fn is_within_limit(name: [u8], limit: SlotCount) -> Bool {
  any slot in 1..limit { name == "{snapshot_prefix}{slot}" }
}

pub proof fn job_slots_spare_other_files(name: [u8], job: Job) {
  require is_job_slot(name, job)
  claim name != start_name and name != limit_name and name != trace_name
}

// A folder can't have a name twice. So whichever of the files that runs have made are in it, after
// any kills and power cuts, the limit on their names is a limit on their number.
pub proof fn slots_within_limit_are_few(names: [List<u8>], limit: SlotCount) {
  require every name in names { name == start_name or is_within_limit(name, limit) }
  require names.all_distinct(name => name)
  claim names.size <= limit

  pigeonhole_in_range(names, name => parsed_int(name[snapshot_prefix.size..]) else 0, 0, limit)
}

// Reads a file that the command line names, which may be a pipe.
pub fn read_input(path: Path) -> List<u8> {
  var input = io.reader(path)
  input.read_all()
}

// Takes the folder for this run alone, and saves the starting state there if the job is new. An
// older job doesn't remember the given limit until `save_limit`.
pub fn Workspace.open(
  path: Path,
  job: Job,
  given: SlotCount?,
  make_start: fn() -> Ocean,
) -> Workspace {
  claim if succeeds {
    identical(result.job, job) and result.limit == (given else result.remembered)
  }

  // A new job remembers the limit in its starting state, and an older one's is read from its files.
  claim before save_start(_, _, limit, _) { limit == (given else 6) }
  claim if succeeds {
    (any save_start(_, _, limit, _) returned _ { result.remembered == limit })
      or was_read_from_files(job, result.remembered)
  }

  // The starting state is first written as a draft, which counts as a snapshot. That's only done in
  // a folder that has no snapshots, once any earlier draft is gone.
  claim before save_start(_, _, _, _) {
    not save_start called
      and last file_changes.remove_temps(path) returned _
      and any io.Folder.list_names(_, _) returned names { names.all(name => is_clutter(name)) }
  }

  claim if succeeds { file_changes.remove_temps returned _ }

  // The starting state and the folder itself are on the disk before anything is built on them.
  claim if succeeds {
    io.Folder.sync returned _ and io.sync_parent(path) returned _
  }

  // Nothing is changed until the folder is this run's alone.
  claim before file_changes.remove_temps(_) { io.Folder.lock returned _ }

  (folder, lock) = open_and_lock(path)
  (limit, remembered) = if folder.exists(start_name) {
    resume_job(path, folder, job, given)
  } else {
    first_limit = given else default_limit
    begin_job(path, folder, job, first_limit, make_start)
    (first_limit, some(first_limit))
  }

  // An earlier run may have been killed before it synced what this one is about to build on.
  folder.sync()
  io.sync_parent(path)
  Workspace { job, limit, remembered, folder, lock }
}

spec fn was_read_from_files(job: Job, remembered: SlotCount?) -> Bool {
  any read_limit(_, saved, began_with) returned limit {
    saved == job and remembered == limit and any io.Folder.read(_, name, _) returned file {
      name == start_name and contents.job_in(file) is some((_, first)) and first == began_with
    }
  }
}

fn open_and_lock(path: Path) -> (io.Folder, io.Lock) {
  folder = io.Folder.open_or_create(path) catch io.Error { reason: :not_folder, .. } {
    fail Problem.not_folder
  }

  lock = folder.lock(lock_wait) catch io.Error { reason: :busy, .. } { fail Problem.in_use }
  (folder, lock)
}

// Returns this run's limit, and the one that the folder remembers. A run that's refused leaves even
// the drafts as they were.
fn resume_job(
  path: Path,
  folder: io.Folder,
  job: Job,
  given: SlotCount?,
) -> (SlotCount, SlotCount?) {
  (saved, began_with) = read_job(folder)
  remembered = read_limit(folder, saved, began_with)
  if saved != job { fail Problem.other_job(saved, remembered) }
  limit = given else remembered else fail Problem.damaged_limit
  clear_drafts(path)
  (limit, remembered)
}

fn begin_job(path: Path, folder: io.Folder, job: Job, limit: SlotCount, make_start: fn() -> Ocean) {
  if not folder.list_names().all(name => is_clutter(name)) { fail Problem.not_ours }

  // This comes before the save, because a half-written starting state counts as a snapshot too.
  clear_drafts(path)
  save_start(folder, job, limit, make_start())
}

fn clear_drafts(path: Path) { _ = file_changes.remove_temps(path) }

fn save_start(folder: io.Folder, job: Job, limit: SlotCount, state: Ocean) {
  claim before io.Folder.save_new(_, name, file, _, durable) {
    name == start_name and durable and file == contents.state_file(job, limit, state)
  }

  folder.save_new(start_name, contents.state_file(job, limit, state))
}

fn is_clutter(name: Str) -> Bool { name == "lost+found" or file_trees.is_unfinished(name) }

fn read_job(folder: io.Folder) -> (Job, SlotCount) {
  contents.job_in(folder.read(start_name)) else fail Problem.damaged_start
}

// Returns the limit that was given last, or none if its file is damaged.
fn read_limit(folder: io.Folder, job: Job, began_with: SlotCount) -> SlotCount? {
  claim before io.Folder.read(_, name, _) { name == limit_name }
  claim if succeeds {
    (any io.Folder.read(_, _, _) returned file { result == contents.limit_in(file, job) })
      or (io.Folder.read failed io.Error { reason: :missing, .. } and result == began_with)
  }

  file = read_if_there(folder, limit_name) else return began_with
  contents.limit_in(file, job)
}

// Makes this run's limit the folder's. Any snapshots beyond it have to have been
// discarded, and a power cut can't bring them back once it's saved.
pub fn Workspace.save_limit(self) {
  claim before io.Folder.save(_, name, file, _, durable) {
    name == limit_name
      and durable
      and file == contents.limit_file(@job, @limit)
      and io.Folder.sync returned _
  }

  claim if succeeds { @remembered == @limit or io.Folder.save returned _ }

  if @remembered == @limit { return }
  @folder.sync()
  @folder.save(limit_name, contents.limit_file(@job, @limit))
}

// A file that can't be read may be fine, so only a missing one gives none.
fn read_if_there(folder: io.Folder, name: Str) -> List<u8>? {
  folder.read(name) catch io.Error { reason: :missing, .. } { none }
}

// Returns none if the snapshot is missing, damaged or another job's.
pub fn Workspace.load(self, slot: Int) -> Ocean? {
  proved require 0 <= slot < @job.end_step()
  claim if succeeds and result is some(state) {
    any io.Folder.read(_, name, _) returned file {
      name == slot_name(slot) and identical(contents.state_in(file, @job), some(state))
    }
  }

  state = try contents.state_in(try read_if_there(@folder, slot_name(slot)), @job)
  if state.grid == @job.grid { state } else { none }
}

// Writes into an empty slot. It doesn't sync, since a snapshot that a power cut spoils is
// recomputed, and most are discarded before the kernel would have written them out.
pub fn Workspace.store(self, slot: Int, state: Ocean) {
  proved require 0 < slot < min(@limit, @job.end_step())
  claim before io.Folder.create_new(_, name, _, _, _) { name == slot_name(slot) }
  claim before io.File.add(_, file) { file == contents.state_file(@job, @limit, state) }
  claim io.File.add.calls.size <= 1

  // A write that fails is reported. On a full disk, the run would otherwise crawl on without it.
  claim if succeeds { io.File.add returned _ and io.File.close returned _ }

  file = @folder.create_new(slot_name(slot), replacing: none)
  file.add(contents.state_file(@job, @limit, state))
  file.close()
}

pub fn Workspace.discard(self, slot: Int) {
  proved require 0 < slot < @job.end_step()
  claim before io.Folder.remove(_, name, _) { name == slot_name(slot) }

  @folder.remove(slot_name(slot), durable: false)
}

// A snapshot that has gone missing is noticed when it's next loaded.
pub fn Workspace.move_down(self, from: Int, to: Int) {
  proved require 0 < from < @job.end_step() and 0 < to < min(@limit, @job.end_step())
  claim before io.Folder.rename(_, old_name, name, _, _) {
    old_name == slot_name(from) and name == slot_name(to)
  }

  @folder.rename(
    slot_name(from),
    slot_name(to),
    durable: false,
  ) catch io.Error { reason: :missing, .. } {}
}

// Makes the discards so far survive a power cut. Saving the trace does that too.
pub fn Workspace.sync(self) { @folder.sync() }

// Lists the job's slots after the starting state's that have a file, in order.
pub fn Workspace.later_slots(self) -> List<LaterSlot> {
  claim if succeeds { result.all(slot => slot < @job.end_step()) }

  named = @folder.list_names().filter_map(name => later_slot_named(name))
  named.filter(slot => slot < @job.end_step()).sorted()
}

pub type LaterSlot = Int where it > 0

fn later_slot_named(name: Str) -> LaterSlot? {
  slot = try (try name.strip_prefix(snapshot_prefix)).to_int()
  if slot_name(slot) == name { LaterSlot.of(slot) } else { none }
}

// Returns none if no step has been consumed yet.
pub fn Workspace.load_trace(self) -> Progress? {
  claim before io.Folder.read(_, name, _) { name == trace_name }
  claim if succeeds {
    if result is some(trace) {
      trace.remaining() <= @job.end_step() and any io.Folder.read(_, _, _) returned file {
        identical(contents.trace_in(file, @job), some(trace))
      }
    } else {
      io.Folder.read failed io.Error { reason: :missing, .. }
    }
  }

  file = try read_if_there(@folder, trace_name)
  traced = contents.trace_in(file, @job) else fail Problem.damaged_trace
  if traced.remaining() > @job.end_step() { fail Problem.damaged_trace }
  traced
}

// This is the moment that a step is consumed: the drifters, any tallies and the count of remaining
// steps are replaced together, and have reached the disk when it returns.
pub fn Workspace.save_trace(self, trace: Progress) {
  claim before io.Folder.save(_, name, file, _, durable) {
    name == trace_name and durable and file == contents.trace_file(@job, @limit, trace)
  }

  claim if succeeds { io.Folder.save returned _ }

  @folder.save(trace_name, contents.trace_file(@job, @limit, trace))
}

pub fn Workspace.save_picture(self, find: Name?, svg: Str) {
  claim before io.Folder.save(_, name, file, _, _) {
    name == picture_name(find) and file == svg.bytes
  }

  claim if succeeds { io.Folder.save returned _ }

  @folder.save(picture_name(find), svg)
}
