// What the files of a snapshot, the trace and the limit hold. Each names its job, so that another
// job's is never used. Beside the job is its writer's limit, in a field that's called `snapshots`
// on disk.
//
// There are two layouts. The lone one is from before there were finds, and a job without finds
// still has it for its snapshots and its trace, so older folders resume. The general one can name
// any job. It's for a job of finds, and for every job's limit.
import bytes { Anywhere, Bytes }
import ./batch { Batch }
import ./binomial { SlotCount, StepCount }
import ./chart { Point }
import ./job { Debris, Job, Lone }
import ./ocean { Grid, Ocean }
import ./progress { Progress }
import ./sealed
import ./trace { DrifterCount, Trace }

data LoneJob {
  found: Point,
  steps: StepCount,
  snapshots: SlotCount,
  grid: Grid,
  drifters: DrifterCount,
  seed: u64,
} where chart.is_sea(found)

data LoneOceanFile { job: LoneJob, state: Ocean }
data LoneTraceFile { job: LoneJob, trace: Trace }

data GeneralJob {
  debris: Debris,
  snapshots: SlotCount,
  grid: Grid,
  drifters: DrifterCount,
  seed: u64,
} where debris.can_have(drifters)

data GeneralOceanFile { job: GeneralJob, state: Ocean }
data GeneralTraceFile { job: GeneralJob, batch: Batch }
data GeneralLimitFile { job: GeneralJob }

LoneOceanFile is Bytes { is_saved = true }
LoneTraceFile is Bytes { is_saved = true }
GeneralOceanFile is Bytes { is_saved = true }
GeneralTraceFile is Bytes { is_saved = true }
GeneralLimitFile is Bytes { is_saved = true }

// What's saved reads back bit for bit, so a resumed run has just what the killed one had.
pub proof fn states_read_back(job: Job, limit: SlotCount, state: Ocean) {
  claim identical(state_in(state_file(job, limit, state), job), some(state))

  job_equals_itself(job)
}

pub proof fn lone_traces_read_back(job: Job, limit: SlotCount, trace: Trace) {
  require job.debris is :lone(_)
  claim if trace_file(job, limit, :lone(trace)) returns file {
    trace_in(file, job) is some(:lone(back)) and identical(back, trace)
  }

  job_equals_itself(job)
}

pub proof fn batches_read_back(job: Job, limit: SlotCount, batch: Batch) {
  require job.debris is :finds(_)
  claim if trace_file(job, limit, :finds(batch)) returns file {
    trace_in(file, job) is some(:finds(back)) and identical(back, batch)
  }

  job_equals_itself(job)
}

// The limit reads back too, whether it's the first or a later one. That a file
// of finds is never taken for a lone job's is only tested.
pub proof fn first_limits_read_back(job: Job, limit: SlotCount, state: Ocean) {
  claim if state_file(job, limit, state) returns file
      and (job.debris is :lone(_) or sealed.decode<LoneOceanFile>(file) is none) {
    job_in(file) is some((_, back)) and back == limit
  }
}

pub proof fn limits_read_back(job: Job, limit: SlotCount) {
  claim limit_in(limit_file(job, limit), job) == limit

  job_equals_itself(job)
}

// Its places are at sea, so none of their numbers is a NaN.
proof fn job_equals_itself(job: Job) { claim job == job }

fn lone_job(job: Job, limit: SlotCount) -> LoneJob? {
  :lone(Lone { found, steps }) = job.debris else return none
  LoneJob { found, steps, snapshots: limit, grid: job.grid, drifters: job.drifters, seed: job.seed }
}

fn LoneJob.job(self) -> Job {
  debris = Debris.lone(Lone { found: @found, steps: @steps })
  Job { debris, grid: @grid, drifters: @drifters, seed: @seed }
}

fn general_job(job: Job, limit: SlotCount) -> GeneralJob {
  GeneralJob {
    debris: job.debris,
    snapshots: limit,
    grid: job.grid,
    drifters: job.drifters,
    seed: job.seed,
  }
}

fn GeneralJob.job(self) -> Job {
  Job { debris: @debris, grid: @grid, drifters: @drifters, seed: @seed }
}

pub fn state_file(job: Job, limit: SlotCount, state: Ocean) -> List<u8> {
  lone = lone_job(job, limit)
    else return sealed.encode(GeneralOceanFile { job: general_job(job, limit), state })
  sealed.encode(LoneOceanFile { job: lone, state })
}

// Returns the job that a snapshot belongs to, and the limit that it was written under.
// Returns none if the file is damaged.
pub fn job_in(file: [u8]) -> (Job, SlotCount)? {
  if sealed.decode<LoneOceanFile>(file) is some(saved) {
    return (saved.job.job(), saved.job.snapshots)
  }

  saved = try sealed.decode<GeneralOceanFile>(file)
  (saved.job.job(), saved.job.snapshots)
}

// Returns none if the file is damaged or another job's. `owner` gives the job that a file names.
fn decode_for<T: Bytes<Anywhere>>(file: [u8], job: Job, owner: fn(T) -> Job) -> T? {
  saved = try sealed.decode<T>(file)
  if owner(saved) == job { saved } else { none }
}

// Returns none if the file is damaged or another job's.
pub fn state_in(file: [u8], job: Job) -> Ocean? {
  claim if result is some(state) {
    (sealed.decode<LoneOceanFile>(file) is some(saved)
        and saved.job.job() == job
        and identical(saved.state, state))
      or (sealed.decode<GeneralOceanFile>(file) is some(saved)
        and saved.job.job() == job
        and identical(saved.state, state))
  }

  if job.debris is :lone(_) {
    (try decode_for<LoneOceanFile>(file, job, saved => saved.job.job())).state
  } else {
    (try decode_for<GeneralOceanFile>(file, job, saved => saved.job.job())).state
  }
}

pub fn trace_file(job: Job, limit: SlotCount, traced: Progress) -> List<u8> {
  match traced {
    :lone(trace) => {
      lone = lone_job(job, limit) else panic("the trace is this job's")
      sealed.encode(LoneTraceFile { job: lone, trace })
    }
    :finds(batch) => sealed.encode(GeneralTraceFile { job: general_job(job, limit), batch })
  }
}

// Returns none if the file is damaged or another job's.
pub fn trace_in(file: [u8], job: Job) -> Progress? {
  claim match result {
    some(:lone(trace)) => sealed.decode<LoneTraceFile>(file) is some(saved)
      and saved.job.job() == job
      and identical(saved.trace, trace)
    some(:finds(batch)) => sealed.decode<GeneralTraceFile>(file) is some(saved)
      and saved.job.job() == job
      and identical(saved.batch, batch)
    none => true
  }

  if job.debris is :lone(_) {
    :lone((try decode_for<LoneTraceFile>(file, job, saved => saved.job.job())).trace)
  } else {
    :finds((try decode_for<GeneralTraceFile>(file, job, saved => saved.job.job())).batch)
  }
}

pub fn limit_file(job: Job, limit: SlotCount) -> List<u8> {
  sealed.encode(GeneralLimitFile { job: general_job(job, limit) })
}

// Returns none if the file is damaged or another job's.
pub fn limit_in(file: [u8], job: Job) -> SlotCount? {
  claim if result is some(limit) {
    sealed.decode<GeneralLimitFile>(file) is some(saved)
      and saved.job.job() == job
      and saved.job.snapshots == limit
  }

  (try decode_for<GeneralLimitFile>(file, job, saved => saved.job.job())).job.snapshots
}
